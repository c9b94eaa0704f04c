// Masks chosen rows. This is the only way by which a record reaches a volunteer.
import json
import time
import ./disguise { Disguise, fingerprint, shifted }
import ./faithful
import ./marks { Treatment }
import ./records { Records, Row, RowId }
import ./references
import ./schema { Column, ColumnId, Schema, Table }
import ./value { Kind, Value }

pub data Released { position: Size, column: Column, treatment: Treatment }

// Each row has one value for each of `columns`. `key` is the key's place among them, if it's there.
pub data MaskedTable { columns: List<Released>, key: Size?, rows: List<List<Value>> }

pub type Slice { pub readonly tables: Map<Text, MaskedTable> }
  // Every column in a slice has been classified, and shows no more than its mark allows.
  claim every _, table in @tables {
    every released in table.columns { marks.allows(released.column.mark, released.treatment) }
  }

pub spec fn Slice.leaves_out(self, columns: [ColumnId]) -> Bool {
  every table, masked in @tables {
    every released in masked.columns {
      not columns.has(ColumnId { table, position: released.position })
    }
  }
}

pub fn released_columns(tables: Schema, table: Table) -> List<Released> {
  claim faithful.lists_columns(result, tables, table) and result.size <= table.columns.size
  claim every released in result { released.column.mark is not :unclassified | :drop }

  var columns = List<Released>()
  for position, column in table.columns {
    invariant columns.map(released => released.position)
      == faithful.released_positions(tables, table, position)

    treatment = schema.treatment(tables, column) else continue
    columns.push(Released { position, column, treatment })
  }

  columns
}

fn mask(real: Value, treatment: Treatment, edit secrets: Disguise) -> Value {
  claim secrets.grew_from(old secrets)
  claim secrets.stand_in_count() <= (old secrets).stand_in_count() + 1
  claim if real is :null or treatment is :kept { result == real }
  claim if real is not :null | :date(_, _) and treatment is :replaced {
    secrets.stand_ins.get(fingerprint(real)) == result
  }

  claim if real is :date(day, time_of_day) and treatment is :replaced {
    secrets.day_stand_ins.get(day.day_number()) is some(drawn)
      and result == date_text(time.Date.from_day_number(drawn), time_of_day)
  }

  claim if real is :date(day, time_of_day) and treatment is :shifted {
    result == date_text(shifted(day, secrets.weeks_back), time_of_day)
  }

  if real is :null { return :null }
  match treatment {
    :kept => real
    :replaced => match real {
      :date(day, time_of_day) => date_text(secrets.day_stand_in(day), time_of_day)
      else => secrets.stand_in(real)
    }
    :shifted => {
      :date(day, time_of_day) = real else panic("only a date column is shifted")
      date_text(shifted(day, secrets.weeks_back), time_of_day)
    }
  }
}

pub fn date_text(day: time.Date, time_of_day: Str) -> Value { :text("{day}{time_of_day}") }

// Masks these rows, which have to include all that their released references point to. The columns
// that are `left_out` count as dropped.
pub fn build(
  records: Records,
  ids: Set<RowId>,
  left_out: [ColumnId],
  edit secrets: Disguise,
) -> Slice {
  claim faithful.is_slice_of(result.tables, records.visible_tables(left_out), records, ids, secrets)
  claim result.leaves_out(left_out)
  claim if records.is_valid() {
    secrets.stand_in_count() <= (old secrets).stand_in_count() + schema.max_columns * ids.size
  }

  claim references.all_resolve(result.tables)
  claim if records.is_valid() and references.are_closed(records.schema(), records, ids) {
    refuse_loose_reference never called
  }

  claim secrets.grew_from(old secrets)

  spec marked = records.schema()
  visible = records.visible_tables(left_out)
  var tables = Map<Text, MaskedTable>()
  for name, table in visible {
    invariant secrets.grew_from(old secrets)
    invariant if records.is_valid() {
      secrets.stand_in_count()
        <= (old secrets).stand_in_count()
          + schema.max_columns * ids.keys()
            .count(id => visible.has(id.table) and not _rest.has(id.table))
    }

    invariant every done, masked in tables {
      faithful.is_table_of(masked, done, visible, records, ids, secrets)
    }

    invariant every id in ids {
      if faithful.releases_a_column(visible, id.table) {
        tables.has(id.table) or _rest.has(id.table)
      }
    }

    spec earlier = secrets
    found = mask_table(visible, name, table, records, ids, edit secrets)
    prove every done, masked in tables {
      faithful.is_table_of(masked, done, visible, records, ids, secrets)
    } by {
      faithful.more_stand_ins(masked, done, visible, records, ids, earlier, secrets)
    }

    if take found is some(masked) { tables[name] = masked }
  }

  prove if records.is_valid() and references.are_closed(marked, records, ids) {
    references.all_resolve(tables)
  } by {
    references.masking_keeps_them(tables, visible, marked, records, ids, secrets)
  }

  if not has_no_loose_reference(tables) { refuse_loose_reference() }
  Slice { tables }
}

pub fn refuse_loose_reference() -> never { panic("a reference points outside the slice") }

// Returns none if the table has none of these rows, or releases no column.
fn mask_table(
  visible: Schema,
  name: Str,
  table: Table,
  records: Records,
  ids: Set<RowId>,
  edit secrets: Disguise,
) -> MaskedTable? {
  proved require visible.get(name) == table
  claim if table.columns.size <= schema.max_columns {
    secrets.stand_in_count()
      <= (old secrets).stand_in_count()
        + schema.max_columns * ids.keys().count(id => id.table == name)
  }

  claim secrets.grew_from(old secrets)
  claim if result is some(masked) {
    faithful.is_table_of(masked, name, visible, records, ids, secrets)
  }

  claim if result is some(masked) {
    every released in masked.columns { marks.allows(released.column.mark, released.treatment) }
  }

  claim every id in ids {
    if id.table == name and faithful.releases_a_column(visible, name) { result is not none }
  }

  var own_ids = ids.filter(id => id.table == name).keys()
  if own_ids.is_empty() { return none }
  columns = released_columns(visible, table)
  if columns.is_empty() { return none }

  // Short codes run out, so a later row may get a longer stand-in. That mustn't follow its key.
  shuffle(edit own_ids)
  rows = mask_rows(records, own_ids, columns, edit secrets)
  prove every id in ids {
    if id.table == name { own_ids.has(id) }
  }

  key = columns.find_where(released => released.position == table.key_position)
  prove every id in own_ids { ids.has(id) and id.table == name }
  prove faithful.has_rows(MaskedTable { columns, key, rows }, name, records, ids, secrets)
  MaskedTable { columns, key, rows }
}

fn shuffle(edit ids: List<RowId>) {
  claim is_permutation(ids, old ids)

  for at in 1..ids.size { ids.swap(at, Random.below(at + 1)) }
}

fn mask_rows(
  records: Records,
  ids: [RowId],
  columns: [Released],
  edit secrets: Disguise,
) -> List<List<Value>> {
  claim secrets.grew_from(old secrets)
  claim secrets.stand_in_count() <= (old secrets).stand_in_count() + ids.size * columns.size
  claim result.size == ids.size and faithful.is_in_order(result)
  claim every cells in result {
    any id in ids { faithful.shows_row(cells, columns, records, id, secrets) }
  }

  claim every id in ids {
    any cells in result { faithful.shows_row(cells, columns, records, id, secrets) }
  }

  var rows = List<List<Value>>()
  for done, id in ids {
    invariant rows.size == done and secrets.grew_from(old secrets)
    invariant every at in 0..done {
      faithful.shows_row(rows[at], columns, records, ids[at], secrets)
    }

    rows.push(mask_row(records.row(id), columns, edit secrets))
  }

  put_in_order(edit rows)
  rows
}

fn put_in_order(edit rows: List<List<Value>>) {
  claim is_permutation(rows, old rows) and faithful.is_in_order(rows)

  rows.sort_by(row => written(row))
}

pub fn written(cells: [Value]) -> List<Text> { cells.map(cell => cell.json()) }

fn mask_row(row: Row, columns: [Released], edit secrets: Disguise) -> List<Value> {
  claim secrets.grew_from(old secrets)
  claim secrets.stand_in_count() <= (old secrets).stand_in_count() + columns.size
  claim faithful.is_masked_row(result, row, columns, secrets)

  var cells = List<Value>()
  for done, released in columns {
    invariant cells.size == done and secrets.grew_from(old secrets)
    invariant every at in 0..done {
      faithful.is_masked(cells[at], row.holds(columns[at].position), columns[at].treatment, secrets)
    }

    cells.push(mask(row.cell(released.position), released.treatment, edit secrets))
  }

  cells
}

// This looks only at the masked values, as a volunteer would.
pub fn has_no_loose_reference(tables: Map<Text, MaskedTable>) -> Bool {
  claim result == references.all_resolve(tables)

  keys = masked_keys(tables)
  for _, table in tables {
    for at, released in table.columns {
      target = released.column.references else continue
      for row in table.rows {
        if row[at] is not :null and keys.get(target)?.has(row[at]) != true { return false }
      }
    }
  }

  true
}

fn masked_keys(tables: Map<Text, MaskedTable>) -> Map<Text, Set<Value>> {
  claim every name: Text {
    every key: Value {
      (result.get(name) is some(found) and found.has(key)) == references.has_key(tables, name, key)
    }
  }

  var keys = Map<Text, Set<Value>>()
  for name, table in tables {
    invariant every done: Text {
      every key: Value {
        (keys.get(done) is some(found) and found.has(key))
          == (not _rest.has(done) and references.has_key(tables, done, key))
      }
    }

    if table.key is some(key) { keys[name] = column_values(table.rows, key) }
  }

  keys
}

fn column_values(rows: [List<Value>], at: Size) -> Set<Value> {
  claim every cell: Value {
    result.has(cell) == any cells in rows { cells.get(at) == cell }
  }

  var values = Set<Value>()
  for row in rows { _ = values.add(row[at]) }
  values
}

data ColumnView { name: Text, kind: Kind, references: Text?, released_as: Treatment }
ColumnView is json.Json { kind as "type" }

data TableView is json.Json { key: Text?, columns: List<ColumnView>, rows: List<json.RawJson> }

// Returns an object with a member for each table.
pub fn Slice.json(self) -> Text {
  json.encode(Map.of(@tables.entry_list(), entry => (entry.key, entry.value.view())))
}

fn MaskedTable.view(self) -> TableView {
  columns = @columns.map(Released { column, treatment, .. } => ColumnView {
    name: column.name,
    kind: column.kind,
    references: column.references,
    released_as: treatment,
  })

  rows = @rows.map(row => {
    members = List.filled_by(row.size, at => "{json.quote(columns[at].name)}:{row[at].json()}")
    json.RawJson.read_json("\{{members.join(",")}}") else panic("a row is valid JSON")
  })

  TableView { key: @key.map(at => columns[at].name), columns, rows }
}
