// Proves that a slice doesn't depend on a value that's dropped or unclassified, given which rows
// were chosen and the grant's secrets, and that no condition does. Nothing calls this code.
import ./conditions { Condition, reached }
import ./disguise { Disguise }
import ./faithful { is_slice_of, is_table_of, shows_row }
import ./records { Records, Row, RowId }
import ./schema { ColumnId, Schema }
import ./slice { MaskedTable }

// This reads the marks itself, or a mistake in `schema.treatment` would change the rule too.
pub spec fn differ_only_in_secret(
  visible: Schema,
  first: Records,
  second: Records,
  id: RowId,
) -> Bool {
  visible.get(id.table) is some(table)
    and first.loaded(id) is some(one)
    and second.loaded(id) is some(other)
    and every position in 0..table.columns.size {
      table.columns[position].mark is :unclassified | :drop
        or one.holds(position) == other.holds(position)
    }
}

// `one` has the same columns as `other` and as many rows, and each of its rows is in `other`.
pub spec fn is_alike(one: MaskedTable, other: MaskedTable) -> Bool {
  one.columns == other.columns
    and one.key == other.key
    and one.rows.size == other.rows.size
    and every cells in one.rows { other.rows.has(cells) }
}

// The two may be swapped, so neither slice has a table or a row that the other lacks.
pub proof fn hidden_values_change_no_slice(
  visible: Schema,
  ids: Set<RowId>,
  secrets: Disguise,
  first: Records,
  first_slice: Map<Text, MaskedTable>,
  second: Records,
  second_slice: Map<Text, MaskedTable>,
) {
  require every id in ids { differ_only_in_secret(visible, first, second, id) }
  require is_slice_of(first_slice, visible, first, ids, secrets)
  require is_slice_of(second_slice, visible, second, ids, secrets)

  claim every name, one in first_slice {
    second_slice.get(name) is some(other) and is_alike(one, other)
  } by {
    prove is_table_of(one, name, visible, first, ids, secrets)
    prove faithful.releases_a_column(visible, name)
    prove any id in ids { id.table == name }
    if second_slice.get(name) is some(other) {
      tables_are_alike(visible, name, ids, secrets, first, one, second, other)
    }
  }
}

proof fn tables_are_alike(
  visible: Schema,
  name: Str,
  ids: Set<RowId>,
  secrets: Disguise,
  first: Records,
  one: MaskedTable,
  second: Records,
  other: MaskedTable,
) {
  require every id in ids { differ_only_in_secret(visible, first, second, id) }
  require is_table_of(one, name, visible, first, ids, secrets)
  require is_table_of(other, name, visible, second, ids, secrets)

  claim is_alike(one, other)

  prove one.columns == other.columns
  prove every id in ids {
    every cells in one.rows {
      every twin in other.rows {
        if id.table == name
            and shows_row(cells, one.columns, first, id, secrets)
            and shows_row(twin, other.columns, second, id, secrets) {
          cells == twin
        }
      }
    }
  }
}

// The two have the same rows, which differ only in columns that slices withhold.
pub spec fn differ_only_in_withheld(declared: Schema, first: Records, second: Records) -> Bool {
  every id: RowId {
    match (first.loaded(id), second.loaded(id)) {
      (some(one), some(other)) => rows_agree(declared, id.table, one, other)
      (none, none) => true
      else => false
    }
  }
}

pub spec fn rows_agree(declared: Schema, table: Str, one: Row, other: Row) -> Bool {
  every column: ColumnId {
    column.table != table
      or schema.withholds(declared, column)
      or one.holds(column.position) == other.holds(column.position)
  }
}

pub proof fn withheld_values_change_no_match(
  declared: Schema,
  condition: Condition,
  first: Records,
  one: Row,
  second: Records,
  other: Row,
) {
  require every need in condition.needs() { need.is_met(declared) }
  require differ_only_in_withheld(declared, first, second)
  require rows_agree(declared, condition.path[0].table, one, other)

  claim if condition.is_met_by(first, one) returns is_met {
    if condition.is_met_by(second, other) returns is_also_met { is_met == is_also_met }
  }

  same_value_is_reached(declared, condition.path, first, one, second, other)
}

proof fn same_value_is_reached(
  declared: Schema,
  path: [ColumnId],
  first: Records,
  one: Row,
  second: Records,
  other: Row,
) {
  require path.size > 0, every column in path { not schema.withholds(declared, column) }
  require differ_only_in_withheld(declared, first, second)
  require rows_agree(declared, path[0].table, one, other)

  claim reached(first, one, path) == reached(second, other, path)

  if path.size > 1 {
    same_value_is_reached(declared, path[..path.size - 1], first, one, second, other)
  }
}
