// Picks the starting rows for a volunteer's task, and finds its slice's rows again at each rebuild.
import json
import random { Rng }
import ./records { Records, Row, RowId }
import ./references
import ./schema { Name, Schema, Table, invalid }
import ./selection { MaxRows, Paths, Selection }
import ./value { Value }

// Picking stops once this many rows have found no room beside the others, since the slice is then
// about full.
const max_misfits = 100

// It also stops after this many that are too large by themselves, since each may take a long walk.
const max_oversized = 10_000

// What the steward asks for. `matching` has a value for some columns of `table`.
pub data Wanted is json.Json {
  table: Name,
  starting_rows: MaxRows = 10,
  matching: Map<Text, json.RawJson> = Map(),
  including: List<Name> = [],
  max_rows: MaxRows = 200,
}

pub data Task {
  table: Text,
  start_keys: List<Text>,
  matched_positions: List<Size>,
  including: List<Text>,
  max_rows: MaxRows,
}

data Condition { position: Size, value: Value }

// Picks starting rows at random from those that match, as many as are wanted and fit.
pub fn pick(records: Records, wanted: Wanted, edit rng: Rng) -> Task {
  tables = records.schema()
  table = tables.get(wanted.table) else fail invalid("slice.table", "isn't a declared table")
  including = wanted.including.map(name => Text(name))
  if not including.all(name => tables.has(name)) {
    fail invalid("slice.including", "must name declared tables")
  }

  conditions = read_conditions(tables, table, wanted.matching)
  var candidates = List<Text>()
  for entry in records.rows.all().under(wanted.table) {
    if conditions.is_empty() or matches(entry.value(), conditions) {
      candidates.push(entry.key().1)
    }
  }

  rng.shuffle(edit candidates)

  paths = Paths(tables, including)
  var selection = Selection(), start_keys = List<Text>(), misfits = 0, oversized = 0
  for key in candidates {
    if start_keys.size == wanted.starting_rows or misfits == max_misfits { break }
    if oversized == max_oversized { break }

    start = RowId { table: wanted.table, key }
    var alone = Selection()
    match alone.add_start(records, paths, start, wanted.max_rows) {
      some(:opted_out) => {}
      some(:too_large) => oversized += 1
      none => match selection.add_start(records, paths, start, wanted.max_rows) {
        none => start_keys.push(key)
        some(_) => misfits += 1
      }
    }
  }

  matched_positions = conditions.map(condition => condition.position)
  Task { table: wanted.table, start_keys, matched_positions, including, max_rows: wanted.max_rows }
}

fn matches(row: Row, conditions: [Condition]) -> Bool {
  conditions.all(condition => row.cell(condition.position).is_same(condition.value))
}

// Picking rows by a column tells whoever knows the task what that column holds in each of them.
fn may_match_on(tables: Schema, table: Table, position: Size) -> Bool {
  schema.treatment(tables, table.columns[position]) == :kept
}

fn read_conditions(
  tables: Schema,
  table: Table,
  matching: Map<Text, json.RawJson>,
) -> List<Condition> {
  var conditions = List<Condition>()
  for name, raw in matching {
    field = "slice.matching.{name}"
    position = table.position_of(name) else fail invalid(field, "isn't a column of this table")
    if not may_match_on(tables, table, position) {
      fail invalid(field, "must be a column that's kept")
    }

    wanted = value.read_field(field, raw, table.columns[position].kind)
    conditions.push(Condition { position, value: wanted })
  }

  conditions
}

// `shown` is the rows of the slice, and `concerns` also has those behind withheld references.
pub data Gathered { shown: Set<RowId>, concerns: Set<RowId> }

// Finds the task's rows as the records are now. A starting row that no longer may be shown, or no
// longer fits, is left out, and no other takes its place.
pub fn Task.gather(self, records: Records) -> Gathered {
  claim selection.is_closed(records, result.concerns, Set())
  claim every id in result.shown { result.concerns.has(id) }
  claim references.are_closed(records.schema(), records, result.shown)
  claim result.shown.size <= @max_rows

  tables = records.schema()
  table = tables.get(@table) else panic("a table is never removed")
  paths = Paths(tables, @including)
  var chosen = Selection()
  if @matched_positions.all(position => may_match_on(tables, table, position)) {
    for key in @start_keys {
      _ = chosen.add_start(records, paths, RowId { table: @table, key }, @max_rows)
    }
  }

  shown = chosen.shown(records, paths)
  proof selection.subset_size(shown, chosen.concerns)
  Gathered { shown, concerns: chosen.concerns }
}
