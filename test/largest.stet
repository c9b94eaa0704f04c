// Runs the largest slice that the limits allow through the built server: 1,000 rows of 100 columns
// and nearly 32 KB each, and then one as full of replaced dates. PROGRAM has the server's path, and
// URL its address.
import exec
import json { Json }
import settings
import time { Date }
import web

const steward_token = "a-long-token-for-the-steward"
const row_count = 1_000
const value_columns = 99

data Granted is Json { token: Text }
data Exposure is Json { volunteer: Text, fetches: Int }
data Recall is Json { fetched_by: List<Exposure> }

// Starts the server, and waits until it says that it's ready.
fn start() -> exec.Child {
  program = settings.program("PROGRAM") else panic("PROGRAM isn't set")
  options = exec.Start {
    output: :pipe,
    error: :inherit,
    env: [
      exec.Variable { name: "STEWARD_TOKENS", value: "sam:{steward_token}" },
      exec.Variable { name: "STET_MEMORY", value: "1G" },
    ],
    overrides: exec.any_environment(),
  }

  :started(server) = exec.start(program, options) else panic("the server didn't start")
  if Exec.stream(server, :output)?.next() is none { panic("the server didn't start") }
  server
}

fn client(url: Url, token: Str) -> web.Client {
  web.Client { site: web.site(url), auth: web.bearer_from_secret(copy token, url) }
}

fn send(api: web.Client, method: Str, path: Url, body: Str) -> List<u8> {
  request = web.Request { method, body: :bytes("application/json", body), max_body: 64 << 20 }
  api.request(path, request).body
}

// One JSON fragment for each column but the key, with commas between them.
fn each_column(fragment: fn(Int) -> Text) -> Text {
  List.filled_by(value_columns, fragment).join(",")
}

fn mark_all(steward: web.Client, mark: Str) {
  marks = each_column(column => "\"c{column}\":\"{mark}\"")
  _ = send(steward, "PATCH", "/tables/notes/marks", "\{\"marks\":\{\"id\":\"replace\",{marks}}}")
}

fn declare(steward: web.Client, table: Str, kind: Str) {
  columns = each_column(column => "\{\"name\":\"c{column}\",\"type\":\"{kind}\"}")
  key = `{"name":"id","type":"integer"}`
  _ = send(
    steward,
    "POST",
    "/tables",
    "\{\"name\":\"{table}\",\"key\":\"id\",\"columns\":[{key},{columns}]}",
  )
}

// Each `round` gives every cell a new value.
fn load(steward: web.Client, round: Int) {
  for first in 0..row_count by 50 {
    rows = List.filled_by(50, offset => {
      id = first + offset
      cells =
        each_column(column => "\"c{column}\":\"{"secret {round} {id} {column}".pad_end(320)}\"")
      "\{\"id\":{id},{cells}}"
    })

    _ = send(steward, "POST", "/tables/notes/rows", "\{\"rows\":[{rows.join(",")}]}")
  }
}

fn rows_in(slice: [u8]) -> Int {
  json.parse(slice).at("tables").at("notes").at("rows").items().count()
}

// Returns a volunteer whose slice has every row.
fn granted(url: Url, steward: web.Client, table: Str = "notes") -> web.Client {
  wanted = "\{\"table\":\"{table}\",\"starting_rows\":1000,\"max_rows\":1000}"
  grant = send(
    steward,
    "POST",
    "/grants",
    "\{\"volunteer\":\"vi\",\"task\":\"Fix it\",\"hours\":1,\"slice\":{wanted}}",
  )
  client(url, json.decode<Granted>(grant).token)
}

// One volunteer asks for more slices than fit in the server's memory, and reads none of them.
fn expect_served_beside_a_stalled_reader(stalled: web.Client, other: web.Client) {
  var unread = List<web.Call>()
  for _ in 0..40 {
    unread.push(stalled.open("/slice", web.Request { method: "POST" }) catch _ { continue })
  }

  if unread.is_empty() { panic("no fetch was served") }
  _ = send(other, "POST", "/slice", "")
}

fn real_day(id: Int, column: Int) -> Date {
  Date.of(1901, 1, 1)?.plus_days(id * value_columns + column) else panic("it's a date")
}

// The cells have 99,000 days in a row, which leaves their stand-ins the least room.
fn expect_crowded_days_replaced(url: Url, steward: web.Client) {
  declare(steward, "visits", "date")
  for first in 0..row_count by 500 {
    rows = List.filled_by(500, offset => {
      id = first + offset
      "\{\"id\":{id},{each_column(column => "\"c{column}\":\"{real_day(id, column)}\"")}}"
    })

    _ = send(steward, "POST", "/tables/visits/rows", "\{\"rows\":[{rows.join(",")}]}")
  }

  marks = each_column(column => "\"c{column}\":\"replace\"")
  _ = send(steward, "PATCH", "/tables/visits/marks", "\{\"marks\":\{\"id\":\"keep\",{marks}}}")

  slice = json.parse(send(granted(url, steward, "visits"), "POST", "/slice", ""))
  var shown = Set<Date>()
  for row in slice.at("tables").at("visits").at("rows").items() {
    for column in 0..value_columns {
      day = Date.parse(row.at("c{column}").text()) else panic("a stand-in isn't a date")
      if day == real_day(row.at("id").int(), column) { panic("a real day was served") }
      _ = shown.add(day)
    }
  }

  if shown.size != 99_000 { panic("days are missing, or share a stand-in") }
}

fn main() {
  url = settings.url("URL") else panic("URL isn't set")
  var server = start()
  steward = client(url, steward_token)
  declare(steward, "notes", "text")
  load(steward, 0)
  mark_all(steward, "keep")

  volunteer = granted(url, steward)
  if rows_in(send(volunteer, "POST", "/slice", "")) != row_count { panic("rows are missing") }

  mark_all(steward, "replace")
  masked = send(volunteer, "POST", "/slice", "")
  if masked.contains("secret") { panic("a real value was served") }

  // The stand-ins and the log are really on the disk.
  _ = exec.stop(server, :kill, 0s)
  server = start()
  if send(volunteer, "POST", "/slice", "") != masked { panic("the stand-ins changed") }

  recall = json.decode<Recall>(send(steward, "POST", "/opt-outs", `{"table":"notes","key":7}`))
  if recall.fetched_by != [Exposure { volunteer: "vi", fetches: 3 }] {
    panic("a fetch isn't listed")
  }

  if rows_in(send(volunteer, "POST", "/slice", "")) != row_count - 1 {
    panic("the opt-out was missed")
  }

  // The grant has room for one more set of values, and says so when that's used up.
  load(steward, 1)
  _ = send(volunteer, "POST", "/slice", "")
  load(steward, 2)
  if volunteer.send("/slice", web.Request { method: "POST" }).status() != 409 {
    panic("a full grant wasn't refused")
  }

  expect_crowded_days_replaced(url, steward)

  mark_all(steward, "keep")
  expect_served_beside_a_stalled_reader(granted(url, steward), granted(url, steward))

  if exec.stop(server, :term, 10s) is not :exited(0) { panic("the server didn't stop cleanly") }
}
