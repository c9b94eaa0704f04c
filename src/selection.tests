import ./sample { charity, mark, opt_out, row }

// Returns the rows that a slice from this case shows, or what's in the way.
fn slice_from(records: Records, case: Int, including: [Text] = [], max_rows: MaxRows = 9) -> Text {
  paths = Paths(records.schema(), including)
  var selection = Selection()
  if selection.add_start(records, paths, row("cases", case), max_rows) is some(obstacle) {
    expect selection == Selection()
    return obstacle.name
  }

  selection.shown(records, paths).map(id => "{id.table}/{id.key}").sorted().join(" ")
}

test "references are followed, even in a circle" {
  expect slice_from(charity(), 1) == "cases/1 cases/2 clients/1"
  expect slice_from(charity(), 3) == "cases/3 clients/2"
}

test "an included table's rows come along, with what they refer to" {
  expect slice_from(charity(), 3, ["notes"]) == "cases/3 clients/1 clients/2 notes/1 notes/2"
  expect slice_from(charity(), 1, ["notes"]) == "cases/1 cases/2 clients/1"
}

test "a starting row comes whole or not at all" {
  expect slice_from(charity(), 3, ["notes"], max_rows: 5) != "too_large"
  expect slice_from(charity(), 3, ["notes"], max_rows: 4) == "too_large"
}

test "a withheld reference brings no rows, but an opt-out still reaches through it" {
  var records = charity()
  mark(edit records, "cases", "client", each(:drop, :unclassified))
  mark(edit records, "notes", "case", :drop)
  expect slice_from(records, 3, ["notes"]) == "cases/3"

  opt_out(edit records, 2)
  expect slice_from(records, 3) == "opted_out"
}

test "a note about someone who has opted out is left out of another client's case" {
  var records = charity()
  opt_out(edit records, 1)
  expect slice_from(records, 3, ["notes"]) == "cases/3 clients/2 notes/1"
}

test "a note that's left out for an opt-out takes no room, even in a slice that's full" {
  var records = charity()
  opt_out(edit records, 1)
  expect slice_from(records, 3, ["notes"], max_rows: 3) == "cases/3 clients/2 notes/1"
  expect slice_from(records, 1, max_rows: 1) == "opted_out"
}
