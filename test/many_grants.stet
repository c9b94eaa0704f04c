// Opts a client out of 350 large grants, and then drops a column from them, through the built
// server at URL. The grants have more bytes between them than one change may write.
import exec
import json
import settings
import tasks
import web
import ./driver { Recall, client, declare_kept, grant, send, start, steward_token, uuid_for }

const clients_columns = `[{"name":"id","type":"integer"},{"name":"name","type":"text"}]`

const cases_columns = `
  [{"name":"id","type":"text"},{"name":"client","type":"integer","references":"clients"}]
  `

// One of the 998 cases is Ann's, and the rest are Bo's.
fn load(steward: web.Client, key_bytes: Size) {
  declare_kept(steward, "clients", clients_columns)
  declare_kept(steward, "cases", cases_columns)
  clients = `{"rows":[{"id":1,"name":"Ann"},{"id":2,"name":"Bo"}]}`
  _ = send(steward, "POST", "/tables/clients/rows", clients)
  cases = List.filled_by(998, number => {
    json.object()
      .put("id", uuid_for(number).pad_end(key_bytes, 'x'))
      .put("client", if number == 0 { 1 } else { 2 })
      .finish()
  })

  _ = send(steward, "POST", "/tables/cases/rows", "\{\"rows\":[{cases.join(",")}]}")
}

fn expect_fetched(volunteer: web.Client, cases: Int, clients: Str) {
  slice = json.parse(send(volunteer, "POST", "/slice", ""))
  tables = slice.at("tables")
  if tables.at("cases").at("rows").items().count() != cases { panic("the wrong cases are served") }
  if tables.at("clients").at("rows").json() != clients { panic("the wrong clients are served") }
}

fn wait_until_rebuilt(steward: web.Client, id: Str) {
  for _ in 0..600 {
    if json.parse(steward.request("/grants/{id}", web.Request {}).body).at("version").int() > 1 {
      return
    }

    _ = tasks.sleep(500ms)
  }

  panic("a slice wasn't rebuilt")
}

pub fn recall_from(grant_count: Size, key_bytes: Size) {
  url = settings.url("URL") else panic("URL isn't set")
  var server = start(memory: "4G")
  steward = client(url, steward_token)
  load(steward, key_bytes)

  wanted = `{"table":"cases","starting_rows":998,"max_rows":1000}`
  grants = List.filled_by(grant_count, _ => grant(steward, wanted))
  volunteer = client(url, grants[grant_count / 2].token)
  expect_fetched(volunteer, 998, `[{"id":1,"name":"Ann"},{"id":2,"name":"Bo"}]`)

  opted_out = send(steward, "POST", "/opt-outs", `{"table":"clients","key":1}`)
  json.decode<Recall>(opted_out).expect_to_have(grants, fetches: 1)
  expect_fetched(volunteer, 997, `[{"id":2,"name":"Bo"}]`)

  marked = send(steward, "PATCH", "/tables/clients/marks", `{"marks":{"name":"drop"}}`)
  json.parse(marked).at("recall").decode<Recall>().expect_to_have(grants, fetches: 2)
  expect_fetched(volunteer, 997, `[{"id":2}]`)

  // The slices that are still to be rebuilt aren't forgotten in a crash.
  _ = exec.stop(server, :kill, 0s)
  server = start(memory: "4G")
  for made in grants { wait_until_rebuilt(steward, made.id) }

  if exec.stop(server, :term, 30s) is not :exited(0) { panic("the server didn't stop cleanly") }
}

fn main() { recall_from(350, key_bytes: 200) }
