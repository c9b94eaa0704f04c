// Picks the starting rows for a volunteer's task, and finds its slice's rows again at each rebuild.
import json
import random { Rng }
import ./conditions { Condition, Need }
import ./records { Records, Row, RowId }
import ./references
import ./schema { ColumnId, Name, Schema, invalid }
import ./selection { MaxRows, Paths, Selection }

// Picking stops once this many rows have found no room beside the others, since the slice is then
// about full.
const max_misfits = 100

// It also stops after this many that are too large by themselves, since each may take a long walk.
const max_oversized = 10_000

// What the steward asks for. `matching` has the conditions for a row of `table` to be picked.
pub data Wanted is json.Json {
  table: Name,
  starting_rows: MaxRows = 10,
  matching: Map<Text, json.RawJson> = Map(),
  including: List<Name> = [],
  max_rows: MaxRows = 200,
}

pub data Task {
  table: Text,
  start_keys: List<Text>,
  matched_positions: List<Size>,  // only in a grant from before `needs`, where each must be kept
  including: List<Text>,
  max_rows: MaxRows,
  needs: List<Need> = [],
}

// Whether the marks still allow the way in which the starting rows were chosen.
fn Task.is_allowed(self, tables: Schema) -> Bool {
  @needs.all(need => need.is_met(tables)) and @matched_positions.all(position => {
    Need { column: ColumnId { table: @table, position }, treatment: :kept }.is_met(tables)
  })
}

// What's wanted, once it's been checked against the tables and their marks.
data Terms { matching: List<Condition>, including: List<Text> }

fn Wanted.terms(self, tables: Schema) -> Terms {
  if not tables.has(@table) { fail invalid("slice.table", "isn't a declared table") }
  including = @including.map(name => Text(name))
  if not including.all(name => tables.has(name)) {
    fail invalid("slice.including", "must name declared tables")
  }

  matching = @matching.map((name, raw) => conditions.read(tables, @table, name, raw))
  Terms { matching, including }
}

fn Terms.matches(self, records: Records, row: Row) -> Bool {
  @matching.all(condition => condition.is_met_by(records, row))
}

// Picks starting rows at random from those that match, as many as are wanted and fit.
pub fn pick(records: Records, wanted: Wanted, edit rng: Rng) -> List<Text> {
  tables = records.schema()
  terms = wanted.terms(tables)
  var candidates = List<Text>()
  for entry in records.rows.all().under(wanted.table) {
    if terms.matching.is_empty() or terms.matches(records, entry.value()) {
      candidates.push(entry.key().1)
    }
  }

  rng.shuffle(edit candidates)

  paths = Paths(tables, terms.including)
  var selection = Selection(), start_keys = List<Text>(), misfits = 0, oversized = 0
  for key in candidates {
    if start_keys.size == wanted.starting_rows or misfits == max_misfits { break }
    if oversized == max_oversized { break }

    start = RowId { table: wanted.table, key }
    var alone = Selection()
    match alone.add_start(records, paths, start, wanted.max_rows) {
      some(:opted_out) => {}
      some(:too_large) => oversized += 1
      none => match selection.add_start(records, paths, start, wanted.max_rows) {
        none => start_keys.push(key)
        some(_) => misfits += 1
      }
    }
  }

  start_keys
}

// The records and marks may have changed since `pick` made its `picks`, so this checks them again.
pub fn Task.new(records: Records, wanted: Wanted, picks: [Text]) -> Task {
  terms = wanted.terms(records.schema())
  start_keys =
    picks.filter(key => terms.matches(records, records.row(RowId { table: wanted.table, key })))
  Task {
    table: wanted.table,
    start_keys,
    matched_positions: [],
    including: terms.including,
    max_rows: wanted.max_rows,
    needs: terms.matching.flat_map(condition => condition.needs()),
  }
}

// `shown` is the rows of the slice, and `concerns` also has those behind withheld references.
pub data Gathered { shown: Set<RowId>, concerns: Set<RowId> }

// Finds the task's rows as the records are now. A starting row that no longer may be shown, or no
// longer fits, is left out, and no other takes its place.
pub fn Task.gather(self, records: Records) -> Gathered {
  claim selection.is_closed(records, result.concerns, Set())
  claim every id in result.shown { result.concerns.has(id) }
  claim references.are_closed(records.schema(), records, result.shown)
  claim result.shown.size <= @max_rows

  tables = records.schema()
  paths = Paths(tables, @including)
  var chosen = Selection()
  if @is_allowed(tables) {
    for key in @start_keys {
      _ = chosen.add_start(records, paths, RowId { table: @table, key }, @max_rows)
    }
  }

  shown = chosen.shown(records, paths)
  proof selection.subset_size(shown, chosen.concerns)
  Gathered { shown, concerns: chosen.concerns }
}
