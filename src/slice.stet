// Masks chosen rows. This is the only way by which a record reaches a volunteer.
import json
import time
import ./disguise { Disguise, fingerprint, shifted }
import ./marks { Treatment }
import ./records { Records, Row, RowId }
import ./schema { Column, Schema, Table }
import ./value { Kind, Value }

pub data Released { position: Size, column: Column, treatment: Treatment }

// Each row has one value for each of `columns`. `key` is the key's place among them, if it's there.
pub data MaskedTable { columns: List<Released>, key: Size?, rows: List<List<Value>> }

pub type Slice { pub readonly tables: Map<Text, MaskedTable> }
  // Every column in a slice has been classified, and shows no more than its mark allows.
  claim every _, table in @tables {
    every released in table.columns { marks.allows(released.column.mark, released.treatment) }
  }

pub fn released_columns(tables: Schema, table: Table) -> List<Released> {
  claim every released in result {
    table.columns.get(released.position) == released.column
      and marks.allows(released.column.mark, released.treatment)
  }

  claim every released in result { released.column.mark is not :unclassified | :drop }

  var columns = List<Released>()
  for position, column in table.columns {
    treatment = schema.treatment(tables, column) else continue
    columns.push(Released { position, column, treatment })
  }

  columns
}

fn mask(real: Value, treatment: Treatment, edit secrets: Disguise) -> Value {
  claim secrets.extends(old secrets)
  claim if real is :null or treatment is :kept { result == real }
  claim if real is not :null and treatment is :replaced {
    secrets.stand_ins.get(fingerprint(real)) == result
  }

  claim if real is :date(day, time_of_day) and treatment is :shifted {
    result == date_text(shifted(day, secrets.weeks_back), time_of_day)
  }

  if real is :null { return :null }
  match treatment {
    :kept => real
    :replaced => secrets.stand_in(real)
    :shifted => {
      :date(day, time_of_day) = real else panic("only a date column is shifted")
      date_text(shifted(day, secrets.weeks_back), time_of_day)
    }
  }
}

fn date_text(day: time.Date, time_of_day: Str) -> Value { :text("{day}{time_of_day}") }

// Masks these rows, which have to include all that their released references point to.
pub fn build(records: Records, ids: Set<RowId>, edit secrets: Disguise) -> Slice {
  claim has_no_loose_reference(result.tables)
  claim secrets.extends(old secrets)

  declared = records.schema()
  var tables = Map<Text, MaskedTable>()
  for name, table in declared {
    own_ids = ids.filter(id => id.table == name)
    if own_ids.is_empty() { continue }
    columns = released_columns(declared, table)
    if columns.is_empty() { continue }

    var rows = List<List<Value>>()
    for id in own_ids { rows.push(mask_row(records.row(id), columns, edit secrets)) }

    // The order comes from what's shown, so it says nothing about the real keys.
    rows.sort_by(row => row.map(cell => cell.json()))
    key = columns.find_where(released => released.position == table.key_position)
    tables[name] = MaskedTable { columns, key, rows }
  }

  if not has_no_loose_reference(tables) { panic("a reference points outside the slice") }
  Slice { tables }
}

fn mask_row(row: Row, columns: [Released], edit secrets: Disguise) -> List<Value> {
  claim secrets.extends(old secrets)
  claim result.size == columns.size

  var cells = List<Value>()
  for released in columns {
    cells.push(mask(row.cell(released.position), released.treatment, edit secrets))
  }

  cells
}

// This looks only at the masked values, as a volunteer would.
pub fn has_no_loose_reference(tables: Map<Text, MaskedTable>) -> Bool {
  var keys = Map<Text, Set<Value>>()
  for name, table in tables {
    if table.key is some(key) { keys[name] = Set.of(table.rows.map(row => row[key])) }
  }

  for _, table in tables {
    for at, released in table.columns {
      target = released.column.references else continue
      for row in table.rows {
        if row[at] is not :null and keys.get(target)?.has(row[at]) != true { return false }
      }
    }
  }

  true
}

data ColumnView { name: Text, kind: Kind, references: Text?, released_as: Treatment }
ColumnView is json.Json { kind as "type" }

data TableView is json.Json { key: Text?, columns: List<ColumnView>, rows: List<json.RawJson> }

// Returns an object with a member for each table.
pub fn Slice.json(self) -> Text {
  json.encode(Map.of(@tables.entry_list(), entry => (entry.key, entry.value.view())))
}

fn MaskedTable.view(self) -> TableView {
  columns = @columns.map(Released { column, treatment, .. } => ColumnView {
    name: column.name,
    kind: column.kind,
    references: column.references,
    released_as: treatment,
  })

  rows = @rows.map(row => {
    members = List.filled_by(row.size, at => "{json.quote(columns[at].name)}:{row[at].json()}")
    json.RawJson.read_json("\{{members.join(",")}}") else panic("a row is valid JSON")
  })

  TableView { key: @key.map(at => columns[at].name), columns, rows }
}
