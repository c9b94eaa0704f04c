// What the scripts share: starting the built server, whose path is in PROGRAM, and calling it.
import exec
import json { Json }
import settings
import web

pub const steward_token = "a-long-token-for-the-steward"

pub data Granted is Json { id: Text, token: Text, starting_rows: Int }
pub data Exposure is Json { volunteer: Text, fetches: Int }
pub data Recall is Json { rebuilt: List<Text>, fetched_by: List<Exposure> }

// Starts the server, and waits until it says that it's ready.
pub fn start(memory: Str = "1G") -> exec.Child {
  program = settings.program("PROGRAM") else panic("PROGRAM isn't set")
  options = exec.Start {
    output: :pipe,
    error: :inherit,
    env: [
      exec.Variable { name: "STEWARD_TOKENS", value: "sam:{steward_token}" },
      exec.Variable { name: "STET_MEMORY", value: memory },
    ],
    overrides: exec.any_environment(),
  }

  :started(server) = exec.start(program, options) else panic("the server didn't start")
  if Exec.stream(server, :output)?.next() is none { panic("the server didn't start") }
  server
}

pub fn client(url: Url, token: Str) -> web.Client {
  web.Client { site: web.site(url), auth: web.bearer_from_secret(copy token, url) }
}

pub fn send(api: web.Client, method: Str, path: Url, body: Str) -> List<u8> {
  request = web.Request { method, body: :bytes("application/json", body), max_body: 64 << 20 }
  api.request(path, request).body
}

pub fn grant(steward: web.Client, wanted: Str) -> Granted {
  body = "\{\"volunteer\":\"vi\",\"task\":\"Fix it\",\"hours\":1,\"slice\":{wanted}}"
  json.decode<Granted>(send(steward, "POST", "/grants", body))
}

pub fn load_many(steward: web.Client, table: Str, count: Size, row: fn(Int) -> Text) {
  for first in 0..count by 1_000 {
    rows = List.filled_by(1_000, offset => row(first + offset))
    _ = send(steward, "POST", "/tables/{table}/rows", "\{\"rows\":[{rows.join(",")}]}")
  }
}

// Declares a table whose key is `id`, and keeps all its columns.
pub fn declare_kept(steward: web.Client, table: Str, columns: Str) {
  _ = send(
    steward,
    "POST",
    "/tables",
    "\{\"name\":\"{table}\",\"key\":\"id\",\"columns\":{columns}}",
  )
  marks = json.parse(columns).root().items().map(column => "{column.at("name").json()}:\"keep\"")
  _ = send(steward, "PATCH", "/tables/{table}/marks", "\{\"marks\":\{{marks.join(",")}}}")
}

// A different key for each number, in the form of a UUID.
pub fn uuid_for(number: Int) -> Text {
  "{(number * 2_654_435_761 % (1 << 32)).hex(8)}-0000-4000-8000-{number.hex(12)}"
}

// Panics unless the recall rebuilds just these grants, and lists one fetcher with so many fetches.
pub fn Recall.expect_to_have(self, rebuilt: [Granted], fetches: Int) {
  if @rebuilt != rebuilt.map(made => made.id) { panic("the wrong grants are rebuilt") }
  if @fetched_by != [Exposure { volunteer: "vi", fetches }] {
    panic("the wrong fetches are listed")
  }
}
