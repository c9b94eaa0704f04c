// What a slice has to be, given the records, the chosen rows and a grant's secrets. Only claims use
// this, and `slice.build` is proved to meet it. `visible` is the tables as the grant sees them.
import time { Date }
import ./disguise { Disguise, fingerprint, shifted }
import ./marks { Treatment }
import ./records { Records, Row, RowId }
import ./schema { Schema, Table }
import ./slice { MaskedTable, Released, date_text, written }
import ./value { Value }

// Whether `cell` is what this treatment makes of `real`.
pub spec fn is_masked(cell: Value, real: Value, treatment: Treatment, secrets: Disguise) -> Bool {
  if real is :null { return cell is :null }
  match treatment {
    :kept => cell == real
    :replaced => match real {
      :date(day, time_of_day) => secrets.day_stand_ins.get(day.day_number()) is some(drawn)
        and cell == date_text(Date.from_day_number(drawn), time_of_day)
      else => secrets.stand_ins.get(fingerprint(real)) == cell
    }
    :shifted => real is :date(day, time_of_day)
      and cell == date_text(shifted(day, secrets.weeks_back), time_of_day)
  }
}

// Each cell comes from its own column of `row`, under that column's treatment.
pub spec fn is_masked_row(
  cells: [Value],
  row: Row,
  columns: [Released],
  secrets: Disguise,
) -> Bool {
  cells.size == columns.size and every at in 0..columns.size {
    is_masked(cells[at], row.holds(columns[at].position), columns[at].treatment, secrets)
  }
}

pub spec fn shows_row(
  cells: [Value],
  columns: [Released],
  records: Records,
  id: RowId,
  secrets: Disguise,
) -> Bool {
  opaque
  records.loaded(id) is some(row) and is_masked_row(cells, row, columns, secrets)
}

// There's a masked row for each of `ids` that's in the table `name`, and no other.
pub spec fn has_rows(
  masked: MaskedTable,
  name: Str,
  records: Records,
  ids: Set<RowId>,
  secrets: Disguise,
) -> Bool {
  every cells in masked.rows {
    any id in ids {
      id.table == name and shows_row(cells, masked.columns, records, id, secrets)
    }
  }
    and every id in ids {
      if id.table == name {
        any cells in masked.rows { shows_row(cells, masked.columns, records, id, secrets) }
      }
    }
}

// The order comes from what's shown, so it says nothing about the real keys.
pub spec fn is_in_order(rows: [List<Value>]) -> Bool {
  every at in 1..rows.size { written(rows[at - 1]) <= written(rows[at]) }
}

// These are just the table's columns that aren't withheld, in order, each with its treatment.
pub spec fn lists_columns(columns: [Released], visible: Schema, table: Table) -> Bool {
  every released in columns {
    table.columns.get(released.position) == released.column
      and schema.treatment(visible, released.column) == released.treatment
      and marks.allows(released.column.mark, released.treatment)
  }
    and columns.map(released => released.position)
      == released_positions(visible, table, table.columns.size)
}

pub spec fn released_positions(visible: Schema, table: Table, end: Int) -> [Int] {
  range_list(0, end).filter(
    position => table.columns.get(position) is some(column)
      and schema.treatment(visible, column) is not none
  )
}

pub spec fn has_columns(masked: MaskedTable, name: Str, visible: Schema) -> Bool {
  visible.get(name) is some(table)
    and lists_columns(masked.columns, visible, table)
    and masked.key == masked.columns.find_where(released => released.position == table.key_position)
}

pub spec fn releases_a_column(visible: Schema, name: Str) -> Bool {
  visible.get(name) is some(table)
    and any column in table.columns { schema.treatment(visible, column) is not none }
}

pub spec fn is_table_of(
  masked: MaskedTable,
  name: Str,
  visible: Schema,
  records: Records,
  ids: Set<RowId>,
  secrets: Disguise,
) -> Bool {
  opaque
  has_columns(masked, name, visible)
    and has_rows(masked, name, records, ids, secrets)
    and masked.rows.size == ids.keys().count(id => id.table == name)
    and masked.rows.size > 0
    and masked.columns.size > 0
    and is_in_order(masked.rows)
}

pub spec fn is_slice_of(
  tables: Map<Text, MaskedTable>,
  visible: Schema,
  records: Records,
  ids: Set<RowId>,
  secrets: Disguise,
) -> Bool {
  every name, masked in tables { is_table_of(masked, name, visible, records, ids, secrets) }
    and every id in ids {
      if releases_a_column(visible, id.table) { tables.has(id.table) }
    }
}

pub proof fn more_stand_ins(
  masked: MaskedTable,
  name: Str,
  visible: Schema,
  records: Records,
  ids: Set<RowId>,
  earlier: Disguise,
  later: Disguise,
) {
  require later.extends(earlier), is_table_of(masked, name, visible, records, ids, earlier)

  claim is_table_of(masked, name, visible, records, ids, later)

  prove every cells in masked.rows {
    every id in ids {
      if shows_row(cells, masked.columns, records, id, earlier) {
        shows_row(cells, masked.columns, records, id, later)
      }
    }
  }
}
