// The conditions that a picked row has to meet, and what they need of the marks.
import error
import json
import ./cell { parse_values, read_field }
import ./marks { Treatment }
import ./records { Records, Row, row_id }
import ./schema { ColumnId, Schema, Table, invalid }
import ./value { Value }

const max_values = 100
const max_references = 3

// Choosing rows by a column tells whoever knows the task something of what it holds in each of
// them. So the column has to be released, and with this treatment if there is one.
pub data Need { column: ColumnId, treatment: Treatment? = none }

pub fn Need.is_met(self, tables: Schema) -> Bool {
  claim if result { not schema.withholds(tables, @column) }
  claim if result {
    spec mark = schema.column(tables, @column).mark
    mark is not :unclassified | :drop
      and (@treatment is not some(:kept) or mark is :keep)
      and (@treatment is not some(:shifted) or mark is :shift)
  }

  shown = schema.treatment(tables, schema.column(tables, @column))
  shown is not none and (@treatment is none or shown == @treatment)
}

pub type Test = one_of(List<Value>) | none_of(List<Value>) | from(Value) | to(Value)

fn Test.passes(self, cell: Value) -> Bool {
  match self {
    :one_of(values) => values.any(it => cell.is_same(it))
    :none_of(values) => not values.any(it => cell.is_same(it))
    :from(bound) => bound.is_at_most(cell)
    :to(bound) => cell.is_at_most(bound)
  }
}

// How a column has to be shown for this test. Any way will do for nulls, which are always shown.
fn Test.treatment(self) -> Treatment? {
  match self {
    :one_of(values) | :none_of(values) => if values.all(it => it is :null) { none } else { :kept }
    :from(bound) | :to(bound) => if bound is :date(_, _) { :shifted } else { :kept }
  }
}

// The columns that a name such as `client.region` goes through. All but the last are references.
pub type Path = List<ColumnId> where it.size > 0

pub data Condition { path: Path, tests: List<Test> }

pub fn Condition.needs(self) -> List<Need> {
  claim every column in @path { result.has(Need { column }) }
  claim every test in @tests {
    result.has(Need { column: @path[@path.size - 1], treatment: test.treatment() })
  }

  tested = @path[@path.size - 1]
  @path.map(column => Need { column })
    + @tests.map(test => Need { column: tested, treatment: test.treatment() })
}

// The value at the end of `path`, or none if there's a null reference on the way.
pub spec fn reached(records: Records, row: Row, path: [ColumnId]) -> Value? {
  last = try path.last()
  if path.size == 1 { return row.holds(last.position) }
  id = try row_id(last.table, try reached(records, row, path[..path.size - 1]))
  (try records.loaded(id)).holds(last.position)
}

pub fn Condition.is_met_by(self, records: Records, row: Row) -> Bool {
  claim result
    == (reached(records, row, @path) is some(found) and every test in @tests { test.passes(found) })

  var cell = row.cell(@path[0].position)
  for at in 1..@path.size {
    invariant reached(records, row, @path[..at]) == cell

    column = @path[at]
    id = row_id(column.table, cell) else {
      proof null_stops_the_path(records, row, @path, at + 1)
      return false
    }

    cell = records.cell(id, column.position)
  }

  @tests.all(test => test.passes(cell))
}

proof fn null_stops_the_path(records: Records, row: Row, path: [ColumnId], end: Int) {
  require 1 <= end <= path.size, reached(records, row, path[..end]) is none

  claim reached(records, row, path) is none

  if end < path.size {
    null_stops_the_path(records, row, path[..path.size - 1], end)
  }
}

// A test that's allowed of a replaced column can't tell any two of its values apart.
pub proof fn only_null_is_told_apart(test: Test, one: Value, other: Value) {
  require test.treatment() is none, one is not :null, other is not :null

  claim if test.passes(one) returns first {
    if test.passes(other) returns second { first == second }
  }
}

// Reads one member of `matching`, for rows of `table`. Fails unless the marks allow it.
pub fn read(tables: Schema, table: Str, name: Str, raw: json.RawJson) -> Condition {
  claim if succeeds {
    result.path[0].table == table and every need in result.needs() { need.is_met(tables) }
  }

  field = "slice.matching.{name}"
  path = read_path(field, tables, table, name)
  tested = path[path.size - 1]
  tests = read_tests(field, raw, tables[tested.table], tested.position)
  condition = Condition { path, tests }

  if condition.needs().first_where(need => not need.is_met(tables)) is some(unmet) {
    treatment = unmet.treatment else fail invalid(field, "must name only released columns")
    fail invalid(field, "must be a column that's {treatment}")
  }

  condition
}

fn read_path(field: Str, tables: Schema, start: Str, name: Str) -> Path {
  claim if succeeds { result[0].table == start }

  if name.count(".") > max_references {
    fail invalid(field, "can follow at most {max_references} references")
  }

  var path = List<ColumnId>(), next: Text? = start
  for part in name.split('.') {
    table = next else fail invalid(field, "can only follow a reference")
    position =
      tables[table].position_of(part) else fail invalid(field, "isn't a column of this table")
    path.push(ColumnId { table, position })
    next = tables[table].columns[position].references
  }

  path
}

fn read_tests(field: Str, raw: json.RawJson, table: Table, position: Size) -> List<Test> {
  document = parse_values(field, raw, table, position)
  members = document.root().as_object()
    else return [:one_of([read_field(field, document.root(), table, position)])]

  var tests = List<Test>(), from: Value? = none, to: Value? = none
  for member in members {
    match member.name {
      "in" => tests.push(:one_of(read_values(field, member.value, table, position)))
      "not_in" => tests.push(:none_of(read_values(field, member.value, table, position)))
      "from" => from = read_bound(field, member.value, table, position)
      "to" => to = read_bound(field, member.value, table, position)
      else => fail invalid(field, "can only have the tests in, not_in, from and to")
    }
  }

  if from is some(low) and to is some(high) and not low.is_at_most(high) {
    fail invalid(field, "has a `from` that's above its `to`")
  }

  if from is some(low) { tests.push(:from(low)) }
  if to is some(high) { tests.push(:to(high)) }
  if tests.is_empty() { fail invalid(field, "needs at least one test") }
  tests
}

fn read_values(field: Str, list: json.Node, table: Table, position: Size) -> List<Value> {
  items = list.as_list() else fail invalid(field, "needs a list for `in` or `not_in`")
  var values = List<Value>()
  for item in items { values.push(read_field(field, item, table, position)) }

  if not (1 <= values.size <= max_values) {
    fail invalid(field, "must list 1 to {max_values} values")
  }

  values
}

fn read_bound(field: Str, node: json.Node, table: Table, position: Size) -> Value {
  bound = read_field(field, node, table, position) catch _ { fail bad_bound(field) }
  has_time = bound is :date(_, time_of_day) and not time_of_day.is_empty()
  if has_time or not bound.has_order() { fail bad_bound(field) }
  bound
}

fn bad_bound(field: Str) -> error.Error {
  invalid(
    field,
    "a bound must be an integer, a number or a plain day in 1901 to 2199, as its column is",
  )
}
