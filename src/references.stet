// Proves that masking rows which are closed under their released references leaves no reference
// loose. So the check that ends `slice.build` never has to refuse a slice.
import ./disguise { Disguise }
import ./faithful { is_slice_of, is_table_of, shows_row }
import ./marks
import ./narrowing
import ./records { Records, RowId, links_of, row_id }
import ./schema { ColumnId, Schema, Table }
import ./slice { MaskedTable }
import ./value { Value }

pub spec fn has_key(tables: Map<Text, MaskedTable>, name: Str, key: Value) -> Bool {
  tables.get(name) is some(table)
    and table.key is some(at)
    and any cells in table.rows { cells.get(at) == key }
}

pub spec fn resolves(
  tables: Map<Text, MaskedTable>,
  table: MaskedTable,
  cells: [Value],
  at: Int,
) -> Bool {
  target = table.columns.get(at)?.column.references else return true
  cell = cells.get(at) else return true
  cell is :null or has_key(tables, target, cell)
}

// Every reference that isn't null is the key of a row in the slice.
pub spec fn all_resolve(tables: Map<Text, MaskedTable>) -> Bool {
  every _, table in tables {
    every at in 0..table.columns.size {
      every cells in table.rows { resolves(tables, table, cells, at) }
    }
  }
}

// Each of these rows' references leads to another of them, unless slices withhold it.
pub spec fn are_closed(marked: Schema, records: Records, ids: Set<RowId>) -> Bool {
  every id in ids {
    every link in links_of(records, id) {
      ids.has(link.to)
        or schema.withholds(marked, ColumnId { table: id.table, position: link.position })
    }
  }
}

// The rows are chosen by the tables as they're `marked`, and masked by those `visible` to a grant.
pub proof fn masking_keeps_them(
  tables: Map<Text, MaskedTable>,
  visible: Schema,
  marked: Schema,
  records: Records,
  ids: Set<RowId>,
  secrets: Disguise,
) {
  require records.is_valid(), records.declares(marked), are_closed(marked, records, ids)
  require narrowing.narrows(visible, marked)
  require is_slice_of(tables, visible, records, ids, secrets)

  claim all_resolve(tables)

  prove every name, masked in tables {
    every at in 0..masked.columns.size {
      every cells in masked.rows { resolves(tables, masked, cells, at) }
    }
  } by {
    one_resolves(tables, visible, marked, records, ids, secrets, name, masked, cells, at)
  }
}

// A masked reference comes from a real one, whose link leads to another of the chosen rows.
proof fn one_resolves(
  tables: Map<Text, MaskedTable>,
  visible: Schema,
  marked: Schema,
  records: Records,
  ids: Set<RowId>,
  secrets: Disguise,
  name: Str,
  masked: MaskedTable,
  cells: List<Value>,
  at: Int,
) {
  require records.is_valid(), records.declares(marked), are_closed(marked, records, ids)
  require narrowing.narrows(visible, marked)
  require is_slice_of(tables, visible, records, ids, secrets)
  require is_table_of(masked, name, visible, records, ids, secrets)
  require masked.rows.has(cells), 0 <= at < masked.columns.size

  claim resolves(tables, masked, cells, at)

  target = masked.columns[at].column.references else return
  if at >= cells.size or cells[at] is :null { return }
  prove faithful.has_columns(masked, name, visible)
    and faithful.has_rows(masked, name, records, ids, secrets)
  id = ids.keys().first_where(
    it => it.table == name and shows_row(cells, masked.columns, records, it, secrets)
  ) else return
  released = masked.columns[at]
  row = records.loaded(id) else return
  table = visible.get(id.table) else return
  real = row.holds(released.position)
  prove faithful.is_masked(cells[at], real, released.treatment, secrets)
  prove table.columns.get(released.position) == released.column
  whole = marked.get(id.table) else return
  prove row.fits(whole, id)
  prove real.is_of(released.column.kind) and row.has_link(released.position, target)
  link = row.links.first_where(
    it => it.position == released.position and row_id(target, real) == it.to
  ) else return
  if not ids.has(link.to) {
    column = ColumnId { table: id.table, position: released.position }
    prove link.position == released.position and links_of(records, id).has(link)
    prove schema.withholds(marked, column)
    marked_column = whole.columns[released.position]
    prove whole.columns.get(released.position) == marked_column
    narrowing.dropping_shows_no_more(
      visible, released.column, released.treatment, marked, marked_column, none,
    )
  }

  prove ids.has(link.to) and link.to.table == target
  pointed_to = visible.get(target) else return
  prove pointed_to.key().kind == released.column.kind
  prove schema.treatment(visible, pointed_to.key()) == released.treatment
  prove faithful.releases_a_column(visible, target)
  key_is_shown(
    tables,
    visible,
    marked,
    records,
    ids,
    secrets,
    link.to,
    real,
    released.treatment,
    cells[at],
  )
}

// That row's key is the same value under the same treatment, so it's masked to the same cell.
proof fn key_is_shown(
  tables: Map<Text, MaskedTable>,
  visible: Schema,
  marked: Schema,
  records: Records,
  ids: Set<RowId>,
  secrets: Disguise,
  id: RowId,
  key: Value,
  treatment: marks.Treatment,
  cell: Value,
) {
  require records.is_valid(),
    records.declares(marked),
    narrowing.narrows(visible, marked),
    is_slice_of(tables, visible, records, ids, secrets)
  require ids.has(id),
    row_id(id.table, key) == id,
    faithful.is_masked(cell, key, treatment, secrets)
  require visible.get(id.table) is some(table)
    and key.is_of(table.key().kind)
    and schema.treatment(visible, table.key()) == treatment

  claim has_key(tables, id.table, cell)

  table = visible.get(id.table) else return
  prove faithful.releases_a_column(visible, id.table)
  masked = tables.get(id.table) else return
  prove is_table_of(masked, id.table, visible, records, ids, secrets)
  prove faithful.has_columns(masked, id.table, visible)
    and faithful.has_rows(masked, id.table, records, ids, secrets)
  key_is_listed(masked, id.table, visible, table)
  at = masked.key else return
  prove masked.columns[at].position == table.key_position
    and masked.columns[at].treatment == treatment
  cells =
    masked.rows.first_where(it => shows_row(it, masked.columns, records, id, secrets)) else return
  row = records.loaded(id) else return
  prove marked.get(id.table) is some(whole) and row.fits(whole, id)
  prove row.holds(table.key_position) == key
  prove cells.get(at) == cell
}

proof fn key_is_listed(masked: MaskedTable, name: Str, visible: Schema, table: Table) {
  require faithful.has_columns(masked, name, visible), visible.get(name) == table
  require schema.treatment(visible, table.key()) is not none

  claim masked.key is some(at)
    and at < masked.columns.size
    and masked.columns[at].position == table.key_position

  prove range_list(0, table.columns.size)[table.key_position] == table.key_position
}
