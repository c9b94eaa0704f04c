import error
import ./marks { Mark }
import ./sample { charity, mark, opt_out, row }

fn picked(records: Records, wanted: Str, seed: Int = 0) -> Task {
  var rng = random.new(seed)
  asked = json.decode<Wanted>(wanted)
  Task(records, asked, pick(records, asked, edit rng))
}

fn clients_matching(values: Str) -> Text { "\{\"table\":\"clients\",\"matching\":{values}}" }

test "as many starting rows are picked as are wanted, match and fit" (seed: Int) {
  records = charity()
  expect picked(records, `{"table":"cases","starting_rows":2}`, seed).start_keys.size == 2
  expect picked(records, `{"table":"cases"}`, seed).start_keys.sorted() == ["1", "2", "3"]
  expect picked(records, `{"table":"cases","max_rows":2}`, seed).start_keys == ["3"]
  expect picked(records, `{"table":"clients","matching":{"town":"Hull"}}`, seed).start_keys == ["1"]
  expect picked(records, `{"table":"clients","matching":{"town":null}}`, seed).start_keys == ["2"]
}

test "any row may be picked" {
  records = charity()
  firsts = List.filled_by(40, seed => picked(records, `{"table":"cases"}`, seed).start_keys[0])
  expect Set.of(firsts).size == 3
}

test "a client who has opted out is neither picked nor gathered again" {
  var records = charity()
  task = picked(records, `{"table":"cases"}`)
  opt_out(edit records, 1)
  expect picked(records, `{"table":"cases"}`).start_keys == ["3"]
  expect task.gather(records).shown == Set.of([row("cases", 3), row("clients", 2)])
}

test "rows are matched only on a kept column, and only for as long as it's kept" {
  var records = charity()
  hidden = each(`{"health":"asthma"}`, `{"name":"Ann"}`)
  expect picked(records, clients_matching(hidden)) fails error.Error { status: 400, .. }

  task = picked(records, `{"table":"clients","matching":{"town":"Hull"}}`)
  expect task.gather(records).shown.size == 1
  mark(edit records, "clients", "town", :replace)
  expect task.gather(records).shown.is_empty()
}

test "a starting row has to match in every column that's named" {
  var records = charity()
  mark(edit records, "clients", "name", :keep)
  sample.load(
    edit records,
    "clients",
    `[{"id":3,"name":"Ann","town":"York"},{"id":4,"name":"Ann"}]`,
  )
  sample.load(edit records, "clients", `[{"id":5,"name":"Bo","town":"Hull"}]`)

  (matching, keys): (Str, List<Text>) = each(
    (`{"name":"Ann"}`, ["1", "3", "4"]),
    (`{"town":"Hull"}`, ["1", "5"]),
    (`{"name":"Ann","town":"Hull"}`, ["1"]),
    (`{"town":"Hull","name":"Ann"}`, ["1"]),
    (`{"name":"Ann","town":null}`, ["4"]),
    (`{"name":"Bo","town":"York"}`, []),
  )

  expect picked(records, clients_matching(matching)).start_keys.sorted() == keys
}

test "each of two matching columns has to be kept, and to stay kept" {
  var records = charity()
  mark(edit records, "clients", "name", :keep)
  wanted = clients_matching(`{"name":"Ann","town":"Hull"}`)
  task = picked(records, wanted)

  column = each("name", "town")
  mark(edit records, "clients", column, each(:replace, :drop, :unclassified))
  expect picked(records, wanted) fails error.Error { status: 400, .. }
  expect task.gather(records).shown.is_empty()

  mark(edit records, "clients", column, :keep)
  expect task.gather(records).shown == Set.of([row("clients", 1)])
}

// The charity, with a client from 100 on for each of `case_counts`, who has that many cases.
fn with_clients(case_counts: [Int]) -> Records {
  var records = charity(), clients = List<Text>(), cases = List<Text>()
  for at, count in case_counts {
    clients.push(json.object().put("id", 100 + at).put("town", "York").finish())
    for _ in 0..count {
      cases.push(json.object().put("id", 100 + cases.size).put("client", 100 + at).finish())
    }
  }

  sample.load(edit records, "clients", "[{clients.join(",")}]")
  sample.load(edit records, "cases", "[{cases.join(",")}]")
  records
}

fn from_york(starting_rows: Int, max_rows: Int) -> Text {
  json.object()
    .put("table", "clients")
    .put("starting_rows", starting_rows)
    .put("max_rows", max_rows)
    .put("including", ["cases"])
    .object("matching", json.object().put("town", "York"))
    .finish()
}

test "the one row that fits is found among hundreds that are too large" {
  records = with_clients([1] + List.filled(500, 3))
  expect picked(records, from_york(10, 3), each(0..5)).start_keys == ["100"]
}

type Few = Int where 1 <= it <= 6

test "picking stops short only for want of room, even if most rows are too large" (
  sizes: [Few; 8],
  starting_rows: Few,
  max_rows: Few,
  seed: Int,
) {
  set_time_limit(120s)
  too_large = List.filled(each(0, 150), Int(max_rows))
  records = with_clients(sizes.map(size => size - 1) + too_large)
  keys = picked(records, from_york(starting_rows, max_rows), seed).start_keys

  var room: Int = max_rows, passed_over = List<Int>()
  for at, size in sizes {
    if keys.has("{100 + at}") { room -= size } else { passed_over.push(size) }
  }

  expect room >= 0 and keys.size == sizes.size - passed_over.size
  expect keys.size == starting_rows or passed_over.all(size => size > room)
}

test "a number matches by its value, however it's written" {
  var records = charity()
  records.add_column("clients", schema.Column { name: "fee", kind: :number, mark: :keep })
  sample.load(edit records, "clients", `[{"id":3,"fee":10.50},{"id":4,"fee":10.5}]`)
  sample.load(edit records, "clients", `[{"id":5,"fee":10.500000000000000001}]`)

  wanted = clients_matching(each(`{"fee":10.5}`, `{"fee":10.500}`, `{"fee":105e-1}`))
  expect picked(records, wanted).start_keys.sorted() == ["3", "4"]
}

fn notes_matching(values: Str) -> Text { "\{\"table\":\"notes\",\"matching\":{values}}" }

test "a condition follows up to three references, and fails at a null one" {
  var records = charity()
  sample.load(edit records, "notes", `[{"id":3,"case":1},{"id":4}]`)
  (matching, keys): (Str, List<Text>) = each(
    (`{"case.client.town":"Hull"}`, ["3"]),
    (`{"case.client.town":null}`, ["1", "2"]),
    (`{"case.twin.client.town":"Hull"}`, ["3"]),
    (`{"case.twin.client.town":{"not_in":["Hull"]}}`, []),
    (`{"case.twin.twin":null}`, []),
    (`{"case.opened":{"to":"2026-03-02"},"about.town":"Hull"}`, ["2"]),
  )

  expect picked(records, notes_matching(matching)).start_keys.sorted() == keys
  expect picked(
    records,
    notes_matching(`{"case.twin.twin.client.town":"Hull"}`),
  ) fails error.Error { status: 400, .. }
}

test "each reference on the way has to be released, and to stay released" {
  var records = charity()
  sample.load(edit records, "notes", `[{"id":3,"case":1}]`)
  wanted = notes_matching(`{"case.twin.client.town":"Hull"}`)
  task = picked(records, wanted)
  expect task.gather(records).shown.has(row("notes", 3))

  // A reference that's marked `replace` is withheld while its key is kept.
  (table, column, new) = each(
    ("notes", "case", Mark.drop),
    ("cases", "twin", Mark.unclassified),
    ("cases", "client", Mark.drop),
    ("cases", "id", Mark.drop),
    ("clients", "id", Mark.keep),
    ("clients", "town", Mark.replace),
  )

  mark(edit records, table, column, new)
  expect picked(records, wanted) fails error.Error { status: 400, .. }
  expect task.gather(records).shown.is_empty()
}

test "a row that's been picked stays when it no longer matches" {
  var records = charity()
  task = picked(records, `{"table":"cases","matching":{"client.town":"Hull"}}`)
  before = task.gather(records).shown
  sample.load(edit records, "clients", `[{"id":1,"town":"York"},{"id":2,"town":"Hull"}]`)
  expect task.gather(records).shown == before and before.size == 3
}

test "a pick is dropped if it stops matching before the grant is made, and refused if the marks change" {
  var records = charity(), rng = random.new(0)
  wanted = json.decode<Wanted>(`{"table":"cases","matching":{"client.town":"Hull"}}`)
  picks = pick(records, wanted, edit rng)
  expect picks.sorted() == ["1", "2"]

  sample.load(edit records, "cases", `[{"id":1,"client":2}]`)
  expect Task(records, wanted, picks).start_keys == ["2"]
  mark(edit records, "clients", "town", :replace)
  expect Task(records, wanted, picks) fails error.Error { status: 400, .. }
}

test "a named row isn't picked again, and the picks make up the number" (seed: Int) {
  keys = picked(charity(), `{"table":"cases","keys":[3,2,3],"starting_rows":9}`, seed).start_keys
  expect keys == ["3", "2", "1"]
}

test "a named row that's kept out before the grant is made stops it" {
  var records = charity(), rng = random.new(0)
  wanted = json.decode<Wanted>(`{"table":"cases","keys":[3],"starting_rows":2}`)
  picks = pick(records, wanted, edit rng)
  opt_out(edit records, 2)
  expect Task(records, wanted, picks) fails error.Error { status: 409, .. }
}

test "a named row needs room for what's included with it, even if an earlier one refers to it" {
  var records = charity()
  sample.load(edit records, "notes", `[{"id":3,"case":2}]`)
  sample.load(edit records, "cases", `[{"id":2,"client":1}]`)
  wanted = `{"table":"cases","keys":[1,2],"including":["notes"],"max_rows":4}`
  expect picked(records, wanted).gather(records).shown.has(row("notes", 3))
  expect picked(records, wanted.replace("4", "3")) fails error.Error { status: 409, .. }
}
