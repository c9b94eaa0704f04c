// Runs the largest slice that the limits allow through the built server: 1,000 rows of 100 columns
// and nearly 32 KB each, and then one as full of replaced dates. It also names the most rows,
// picks among 100,000, and leaves out nearly every column of 200 tables. URL has the server's
// address.
import exec
import json
import settings
import time { Date }
import web
import ./driver { Exposure, Recall, client, grant, load_many, send, start, steward_token }

const row_count = 1_000
const value_columns = 99

// One JSON fragment for each column but the key, with commas between them.
fn each_column(fragment: fn(Int) -> Text) -> Text {
  List.filled_by(value_columns, fragment).join(",")
}

fn mark_all(steward: web.Client, mark: Str) {
  marks = each_column(column => "\"c{column}\":\"{mark}\"")
  _ = send(steward, "PATCH", "/tables/notes/marks", "\{\"marks\":\{\"id\":\"replace\",{marks}}}")
}

fn declare(steward: web.Client, table: Str, kind: Str) {
  columns = each_column(column => "\{\"name\":\"c{column}\",\"type\":\"{kind}\"}")
  key = `{"name":"id","type":"integer"}`
  _ = send(
    steward,
    "POST",
    "/tables",
    "\{\"name\":\"{table}\",\"key\":\"id\",\"columns\":[{key},{columns}]}",
  )
}

// Each `round` gives every cell a new value.
fn load(steward: web.Client, round: Int) {
  for first in 0..row_count by 50 {
    rows = List.filled_by(50, offset => {
      id = first + offset
      cells =
        each_column(column => "\"c{column}\":\"{"secret {round} {id} {column}".pad_end(320)}\"")
      "\{\"id\":{id},{cells}}"
    })

    _ = send(steward, "POST", "/tables/notes/rows", "\{\"rows\":[{rows.join(",")}]}")
  }
}

fn rows_in(slice: [u8]) -> Int {
  json.parse(slice).at("tables").at("notes").at("rows").items().count()
}

// Returns a volunteer whose slice has every row.
fn granted(url: Url, steward: web.Client, table: Str = "notes") -> web.Client {
  wanted = "\{\"table\":\"{table}\",\"starting_rows\":1000,\"max_rows\":1000}"
  client(url, grant(steward, wanted).token)
}

fn naming(table: Str, keys: Str) -> Text {
  "\{\"table\":\"{table}\",\"keys\":{keys},\"max_rows\":1000}"
}

fn expect_largest_slice_previewed(url: Url, steward: web.Client) {
  named = grant(steward, naming("notes", json.encode(List.filled_by(row_count, id => id))))
  preview = send(steward, "POST", "/grants/{named.id}/preview", "")
  if rows_in(preview) != row_count { panic("a named row is missing") }
  if send(client(url, named.token), "POST", "/slice", "") != preview {
    panic("the preview isn't what's served")
  }

  found = send(steward, "POST", "/grants/{named.id}/look-up", `{"table":"notes","real":999}`)
  if not preview.contains("\"id\":{json.parse(found).at("shown").int()},") {
    panic("the key isn't in the slice")
  }
}

// Each key has 200 bytes, and JSON spends six on all but four of them.
fn expect_longest_keys_named(steward: web.Client) {
  table = `{"name":"files","key":"id","columns":[{"name":"id","type":"text"}]}`
  _ = send(steward, "POST", "/tables", table)
  _ = send(steward, "PATCH", "/tables/files/marks", `{"marks":{"id":"replace"}}`)
  keys = List.filled_by(row_count, id => "\"{`\u0041`.repeat(196)}{id.zero_pad(4)}\"")
  load_many(steward, "files", row_count, id => "\{\"id\":{keys[id]}}")
  if grant(steward, naming("files", "[{keys.join(",")}]")).starting_rows != row_count {
    panic("a named row is missing")
  }
}

const clients_table = `
  {"name":"clients","key":"id","columns":[
    {"name":"id","type":"integer"},{"name":"region","type":"text"}]}
  `

const cases_table = `
  {"name":"cases","key":"ref","columns":[{"name":"ref","type":"text"},
    {"name":"client","type":"integer","references":"clients"},{"name":"opened","type":"date"}]}
  `

fn within_five_seconds<T, E>(request: fn() -> T fails E) -> T {
  started = Clock.monotonic()
  reply = request()
  if Clock.monotonic() - started >= 5s { panic("a request took 5 seconds") }
  reply
}

// Half of the clients are in the north, and a fifth of their cases were opened in March.
fn expect_picked_among_many(steward: web.Client) {
  for table in [clients_table, cases_table] { _ = send(steward, "POST", "/tables", table) }
  _ = send(steward, "PATCH", "/tables/clients/marks", `{"marks":{"id":"replace","region":"keep"}}`)
  marks = `{"marks":{"ref":"replace","client":"replace","opened":"shift"}}`
  _ = send(steward, "PATCH", "/tables/cases/marks", marks)
  load_many(steward, "clients", 50_000, id => {
    json.object().put("id", id).put("region", if id % 2 == 0 { "north" } else { "south" }).finish()
  })

  load_many(steward, "cases", 100_000, number => {
    json.object()
      .put("ref", "H-{number}")
      .put("client", number % 50_000)
      .put("opened", "2026-0{1 + number % 5}-15")
      .finish()
  })

  keys = json.encode(List.filled_by(400, number => "H-{number}"))
  matching = `{"client.region":"north","opened":{"from":"2026-03-01","to":"2026-03-31"}}`
  wanted = naming("cases", "{keys},\"starting_rows\":500,\"matching\":{matching}")
  made = within_five_seconds(() => grant(steward, wanted))
  if made.starting_rows != 500 { panic("starting rows are missing") }

  preview = within_five_seconds(() => send(steward, "POST", "/grants/{made.id}/preview", ""))
  sought = `{"table":"cases","real":"H-399"}`
  found = within_five_seconds(() => send(steward, "POST", "/grants/{made.id}/look-up", sought))
  if not preview.contains(json.parse(found).at("shown").json()) {
    panic("the key isn't in the slice")
  }
}

// One volunteer asks for more slices than fit in the server's memory, and reads none of them.
fn expect_served_beside_a_stalled_reader(stalled: web.Client, other: web.Client) {
  var unread = List<web.Call>()
  for _ in 0..40 {
    unread.push(stalled.open("/slice", web.Request { method: "POST" }) catch _ { continue })
  }

  if unread.is_empty() { panic("no fetch was served") }
  _ = send(other, "POST", "/slice", "")
}

fn real_day(id: Int, column: Int) -> Date {
  Date.of(1901, 1, 1)?.plus_days(id * value_columns + column) else panic("it's a date")
}

// The cells have 99,000 days in a row, which leaves their stand-ins the least room.
fn expect_crowded_days_replaced(url: Url, steward: web.Client) {
  declare(steward, "visits", "date")
  for first in 0..row_count by 500 {
    rows = List.filled_by(500, offset => {
      id = first + offset
      "\{\"id\":{id},{each_column(column => "\"c{column}\":\"{real_day(id, column)}\"")}}"
    })

    _ = send(steward, "POST", "/tables/visits/rows", "\{\"rows\":[{rows.join(",")}]}")
  }

  marks = each_column(column => "\"c{column}\":\"replace\"")
  _ = send(steward, "PATCH", "/tables/visits/marks", "\{\"marks\":\{\"id\":\"keep\",{marks}}}")

  slice = json.parse(send(granted(url, steward, "visits"), "POST", "/slice", ""))
  var shown = Set<Date>()
  for row in slice.at("tables").at("visits").at("rows").items() {
    for column in 0..value_columns {
      day = Date.parse(row.at("c{column}").text()) else panic("a stand-in isn't a date")
      if day == real_day(row.at("id").int(), column) { panic("a real day was served") }
      _ = shown.add(day)
    }
  }

  if shown.size != 99_000 { panic("days are missing, or share a stand-in") }
}

// Fills the schema up, and leaves out all of the new tables and half of the largest slice. The
// tables' names are long enough to nearly fill the request.
fn expect_most_columns_left_out(url: Url, steward: web.Client) {
  var names = List.filled_by(50, column => "notes.c{column}")
  for number in 5..200 {
    table = "t{number}".pad_end(64, '_')
    declare(steward, table, "text")
    names.push("{table}.id")
    for column in 0..value_columns { names.push("{table}.c{column}") }
  }

  without = json.encode(names + names[..7_500])
  wanted = "\{\"table\":\"notes\",\"starting_rows\":1000,\"max_rows\":1000,\"without\":{without}}"
  made = within_five_seconds(() => grant(steward, wanted))
  slice = within_five_seconds(() => send(client(url, made.token), "POST", "/slice", ""))
  if rows_in(slice) != row_count - 1 { panic("rows are missing") }
  if slice.contains(`"c49"`) or not slice.contains(`"c50"`) { panic("the wrong columns are out") }
  if send(steward, "POST", "/grants/{made.id}/preview", "") != slice {
    panic("the preview isn't what's served")
  }

  sought = `{"table":"notes","real":999}`
  _ = within_five_seconds(() => send(steward, "POST", "/grants/{made.id}/look-up", sought))
}

fn main() {
  url = settings.url("URL") else panic("URL isn't set")
  var server = start()
  steward = client(url, steward_token)
  declare(steward, "notes", "text")
  load(steward, 0)
  mark_all(steward, "keep")

  volunteer = granted(url, steward)
  if rows_in(send(volunteer, "POST", "/slice", "")) != row_count { panic("rows are missing") }

  mark_all(steward, "replace")
  masked = send(volunteer, "POST", "/slice", "")
  if masked.contains("secret") { panic("a real value was served") }
  expect_largest_slice_previewed(url, steward)

  // The stand-ins and the log are really on the disk.
  _ = exec.stop(server, :kill, 0s)
  server = start()
  if send(volunteer, "POST", "/slice", "") != masked { panic("the stand-ins changed") }

  recall = json.decode<Recall>(send(steward, "POST", "/opt-outs", `{"table":"notes","key":7}`))
  if recall.fetched_by
      != [Exposure { volunteer: "vi", fetches: 3 }, Exposure { volunteer: "vi", fetches: 1 }] {
    panic("a fetch isn't listed")
  }

  if rows_in(send(volunteer, "POST", "/slice", "")) != row_count - 1 {
    panic("the opt-out was missed")
  }

  // The grant has room for one more set of values, and says so when that's used up.
  load(steward, 1)
  _ = send(volunteer, "POST", "/slice", "")
  load(steward, 2)
  if volunteer.send("/slice", web.Request { method: "POST" }).status() != 409 {
    panic("a full grant wasn't refused")
  }

  expect_crowded_days_replaced(url, steward)
  expect_longest_keys_named(steward)
  expect_picked_among_many(steward)

  mark_all(steward, "keep")
  expect_served_beside_a_stalled_reader(granted(url, steward), granted(url, steward))
  expect_most_columns_left_out(url, steward)

  if exec.stop(server, :term, 10s) is not :exited(0) { panic("the server didn't stop cleanly") }
}
