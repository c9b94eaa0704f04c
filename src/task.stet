// Picks the starting rows for a volunteer's task, and finds its slice's rows again at each rebuild.
import error
import json
import random { Rng }
import server/store
import ./cell
import ./conditions { Condition, Need }
import ./old_data
import ./opt_outs
import ./records { Records, Row, RowId, row_id }
import ./references
import ./schema { ColumnId, Name, Schema, Table, invalid }
import ./selection { MaxRows, Paths, Selection }
import ./value { Value }

const max_named = 1_000
const default_starting_rows = 10

// Picking stops once this many rows have found no room beside the others, since the slice is then
// about full.
const max_misfits = 100

// It also stops after this many that are too large by themselves, since each may take a long walk.
const max_oversized = 10_000

// What the steward asks for. `keys` names rows of `table`, and `matching` has the conditions for
// another to be picked. `without` names columns to leave out, each as "table.column".
pub data Wanted {
  table: Name,
  keys: List<json.RawJson>? = none,
  starting_rows: MaxRows? = none,
  matching: Map<Text, json.RawJson> = Map(),
  including: List<Name> = [],
  max_rows: MaxRows = 200,
  without: List<Text> = [],
}

pub Wanted is json.Json { null_is_none = false }

pub data Task {
  table: Text,
  start_keys: List<Text>,
  including: List<Text>,
  max_rows: MaxRows,
  needs: List<Need> = [],
  left_out: List<ColumnId> = [],  // These aren't shown, but that doesn't change the choice of rows.
}

pub Task is store.Row {
  version = 2
  fn upgrade(take old: old_data.TaskV1) -> Task { old.upgraded() }
}

// Whether the marks still allow the way in which the starting rows were chosen.
pub fn Task.is_allowed(self, tables: Schema) -> Bool {
  claim result == every need in @needs { need.is_met(tables) }

  @refused_columns(tables).is_empty()
}

pub fn Task.refused_columns(self, tables: Schema) -> List<ColumnId> {
  claim every column: ColumnId { result.has(column) == @is_refused_for(tables, column) }

  @needs.filter(need => not need.is_met(tables)).map(need => need.column)
}

// The marks would refuse the use that the keys or the conditions made of this column.
pub spec fn Task.is_refused_for(self, tables: Schema, column: ColumnId) -> Bool {
  any need in @needs { need.column == column and not need.is_met(tables) }
}

// What's wanted, once it's been checked against the tables and their marks.
data Terms {
  table: Text,
  named: Map<Value, Size>,  // each key, with its first place in `keys`
  picks_wanted: Int,
  matching: List<Condition>,
  including: List<Text>,
  max_rows: MaxRows,
  needs: List<Need>,
  left_out: List<ColumnId>,
}

// Each column that's used to choose rows is among `needs`, and the marks meet those.
spec fn Terms.are_allowed(self, tables: Schema) -> Bool {
  every need in @needs { need.is_met(tables) }
    and every condition in @matching {
      condition.path[0].table == @table and every need in condition.needs() { @needs.has(need) }
    }
    and (@named.is_empty()
      or (tables.get(@table) is some(table)
        and @needs.has(Need { column: ColumnId { table: @table, position: table.key_position } })))
}

fn Wanted.terms(self, tables: Schema) -> Terms {
  claim if succeeds { result.table == @table and result.are_allowed(tables) }
  claim if succeeds { lists_just(result.left_out, tables, @without) }

  if not tables.has(@table) { fail invalid("slice.table", "isn't a declared table") }
  including = @including.map(name => Text(name))
  if not including.all(name => tables.has(name)) {
    fail invalid("slice.including", "must name declared tables")
  }

  var matching = List<Condition>(), needs = List<Need>(), named = Map<Value, Size>()
  for name, raw in @matching {
    condition = conditions.read(tables, @table, name, raw)
    needs.append(condition.needs())
    matching.push(condition)
  }

  if @keys is some(sent) {
    key = Need { column: ColumnId { table: @table, position: tables[@table].key_position } }
    if not key.is_met(tables) {
      fail invalid("slice.keys", "needs the table's key to be released")
    }

    needs.push(key)
    named = read_keys(sent, tables[@table])
  }

  starting_rows = @starting_rows else if @keys is none { default_starting_rows } else { named.size }
  if starting_rows < named.size {
    fail invalid("slice.starting_rows", "can't be less than the number of keys")
  }

  Terms {
    table: @table,
    named,
    picks_wanted: starting_rows - named.size,
    matching,
    including,
    max_rows: @max_rows,
    needs,
    left_out: read_left_out(tables, @without),
  }
}

// Each name is a declared column, and these are just those columns.
spec fn lists_just(columns: [ColumnId], tables: Schema, names: [Text]) -> Bool {
  every name in names {
    schema.find_column(tables, name) is some(id) and columns.has(id)
  }
    and every id in columns {
      any name in names { schema.find_column(tables, name) == id }
    }
}

fn read_left_out(tables: Schema, names: [Text]) -> List<ColumnId> {
  claim if succeeds { lists_just(result, tables, names) }

  var columns = Set<ColumnId>()
  for at, name in names {
    column = schema.find_column(tables, name)
      else fail invalid("slice.without[{at}]", "must be a declared column, written TABLE.COLUMN")
    _ = columns.add(column)
  }

  columns.keys()
}

fn read_keys(sent: [json.RawJson], table: Table) -> Map<Value, Size> {
  var named = Map<Value, Size>()
  for at, raw in sent {
    _ = named.get_or_insert(cell.read_key("slice.keys[{at}]", raw, table), at)
  }

  if not (1 <= named.size <= max_named) {
    fail invalid("slice.keys", "must list 1 to {max_named} keys")
  }

  named
}

spec fn Terms.names(self, key: Text) -> Bool {
  any sent, _ in @named { row_id(@table, sent) == RowId { table: @table, key } }
}

// The named rows' keys, and all that comes with those rows.
data Named { keys: List<Text> = [], selection: Selection = Selection() }

// What a slice holds once each of these starting rows has been offered in turn.
spec fn selected(
  records: Records,
  paths: Paths,
  table: Str,
  keys: [Text],
  max_rows: MaxRows,
) -> Selection {
  last = keys.last() else return Selection()
  earlier = selected(records, paths, table, keys[..keys.size - 1], max_rows)
  offered(earlier, records, paths, RowId { table, key: last }, max_rows)
}

fn offered(
  take chosen: Selection,
  records: Records,
  paths: Paths,
  start: RowId,
  max_rows: MaxRows,
) -> Selection {
  _ = chosen.add_start(records, paths, start, max_rows)
  chosen
}

// Fails for the first named row that can't come.
fn Terms.select_named(self, records: Records, paths: Paths) -> Named {
  claim if succeeds {
    identical(result.selection, selected(records, paths, @table, result.keys, @max_rows))
      and every key in result.keys { result.selection.members.has(RowId { table: @table, key }) }
  }

  claim if succeeds {
    every key, _ in @named { row_id(@table, key) is some(id) and result.keys.has(id.key) }
      and every key in result.keys { @names(key) }
  }

  var named = Named {}
  for key, at in @named {
    invariant identical(named.selection, selected(records, paths, @table, named.keys, @max_rows))

    field = "slice.keys[{at}]"
    id = records.find(@table, key)
      else fail error.with_field(error.not_found("no row has that key"), field)
    if named.selection.add_start(records, paths, id, @max_rows) is some(obstacle) {
      fail error.with_field(refusal(obstacle), field)
    }

    named.keys.push(id.key)
  }

  named
}

fn refusal(obstacle: selection.Obstacle) -> error.Error {
  match obstacle {
    :opted_out => error.conflict("an opt-out keeps this row out", code: "opted_out")
    :too_large => error.conflict("this row doesn't fit beside those before it", code: "too_large")
  }
}

fn Terms.matches(self, records: Records, row: Row) -> Bool {
  claim result == every condition in @matching { condition.is_met_by(records, row) }

  @matching.all(condition => condition.is_met_by(records, row))
}

// Picks starting rows at random from those that match, as many as are wanted and fit beside the
// named ones.
pub fn pick(records: Records, wanted: Wanted, edit rng: Rng) -> List<Text> {
  tables = records.schema()
  terms = wanted.terms(tables)
  if terms.picks_wanted == 0 { return [] }

  var candidates = List<Text>()
  for entry in records.rows.all().under(wanted.table) {
    if terms.matching.is_empty() or terms.matches(records, entry.value()) {
      candidates.push(entry.key().1)
    }
  }

  rng.shuffle(edit candidates)

  paths = Paths(tables, terms.including)

  // Refusing a named row is left to `Task.new`, which isn't run for a request that's a repeat.
  named = terms.select_named(records, paths) catch _ { Named {} }
  named_keys = Set.of(named.keys)
  var selection = named.selection, picks = List<Text>(), misfits = 0, oversized = 0
  for key in candidates {
    if picks.size == terms.picks_wanted or misfits == max_misfits { break }
    if oversized == max_oversized { break }
    if named_keys.has(key) { continue }

    start = RowId { table: wanted.table, key }
    var alone = Selection()
    match alone.add_start(records, paths, start, wanted.max_rows) {
      some(:opted_out) => {}
      some(:too_large) => oversized += 1
      none => match selection.add_start(records, paths, start, wanted.max_rows) {
        none => picks.push(key)
        some(_) => misfits += 1
      }
    }
  }

  picks
}

// Starts with every named row, or fails. The records and marks may have changed since `pick` made
// its `picks`, so those are checked again.
pub fn Task.new(records: Records, wanted: Wanted, picks: [Text]) -> Task {
  // Each named row is in the slice.
  claim if succeeds {
    if wanted.terms(records.schema()) returns asked {
      if result.gather(records) returns gathered {
        every key, _ in asked.named {
          row_id(wanted.table, key) is some(id) and gathered.shown.has(id)
        }
      }
    }
  }

  // Any other starting row meets every condition.
  claim if succeeds {
    if wanted.terms(records.schema()) returns asked {
      result.table == wanted.table
        and result.needs == asked.needs
        and every key in result.start_keys {
          asked.names(key)
            or asked.matches(records, records.row(RowId { table: wanted.table, key }))
        }
    }
  }

  claim if succeeds {
    lists_just(result.left_out, records.schema(), wanted.without)
  }

  tables = records.schema()
  terms = wanted.terms(tables)
  named = terms.select_named(records, Paths(tables, terms.including)).keys
  matching = picks.filter(key => {
    not named.has(key) and terms.matches(records, records.row(RowId { table: terms.table, key }))
  })

  made = Task {
    table: terms.table,
    start_keys: named + matching,
    including: terms.including,
    max_rows: terms.max_rows,
    needs: terms.needs,
    left_out: terms.left_out,
  }

  // Gathering the slice begins by offering the named rows again, with the same outcome.
  prove made.start_keys[..named.size] == named
  prove every need in made.needs { need.is_met(tables) }
  prove every key in named {
    selected(
      records,
      Paths(tables, made.including),
      made.table,
      made.start_keys[..named.size],
      made.max_rows,
    ).members.has(RowId { table: made.table, key })
  }

  made
}

// `shown` is the rows of the slice, and `concerns` also has those behind withheld references.
pub data Gathered { shown: Set<RowId>, concerns: Set<RowId> }

// Finds the task's rows as the records are now. A starting row that no longer may be shown, or no
// longer fits, is left out, and no other takes its place.
pub fn Task.gather(self, records: Records) -> Gathered {
  claim opt_outs.is_closed(records, result.concerns, Set())
  claim every id in result.shown { result.concerns.has(id) }
  claim references.are_closed(records.schema(), records, result.shown)
  claim result.shown.size <= @max_rows
  claim every need in @needs { need.is_met(records.schema()) or result.shown.is_empty() }
  claim if every need in @needs { need.is_met(records.schema()) } {
    spec walk = Paths(records.schema(), @including)
    every end in 0..@start_keys.size + 1 {
      every id in selected(records, walk, @table, @start_keys[..end], @max_rows).members {
        result.shown.has(id)
      }
    }
  }

  tables = records.schema()
  paths = Paths(tables, @including)
  var chosen = Selection()
  if @is_allowed(tables) {
    for done, key in @start_keys {
      invariant identical(chosen, selected(records, paths, @table, @start_keys[..done], @max_rows))
      invariant every end in 0..done + 1 {
        every id in selected(records, paths, @table, @start_keys[..end], @max_rows).members {
          chosen.members.has(id)
        }
      }

      _ = chosen.add_start(records, paths, RowId { table: @table, key }, @max_rows)
    }
  }

  shown = chosen.shown(records, paths)
  proof selection.subset_size(shown, chosen.concerns)
  Gathered { shown, concerns: chosen.concerns }
}
