// These tests run the real server on a simulated network, disk and clock.
import json
import server/access_test { Customer }
import server/request_search
import server/scenarios { Reply, anonymous, wait }
import server/two_worlds
import ./scenes/charity { with_charity }
import ./scenes/driver {
  Volunteer, column_of, from_cases, grant_request, granted, load, mark, recall_count, refusal,
  steward, steward_token,
}

pub fn with_server(scene: fn()) {
  scenarios.run(main, settings: ["STEWARD_TOKENS=sam:{steward_token}"], scene)
}

test "a key or a reference with half a surrogate pair is refused, and other text isn't"
    with scenarios {
  with_charity(() => {
    expect load("cases", `[{"ref":"Jos\ufffd","status":"cut short \ud83d"}]`).status() == 200
    expect load("cases", `[{"ref":"\ud83d\ude00"}]`).status() == 200

    (rows, field) = each(
      (`[{"ref":"Jos\udce9"}]`, "rows[0].ref"),
      (`[{"ref":"H-003","follows":"Jos\udce8"}]`, "rows[0].follows"),
    )

    refused = load("cases", rows)
    expect refused.status() == 400 and refused.text_at("field") == field
  })
}

test "an opt-out has to name a loaded row" with scenarios {
  with_charity(() => {
    expect steward().post("/opt-outs", `{"table":"clients","key":3}`).status() == 404
    expect steward().post("/opt-outs", `{"table":"clients","key":"1"}`).status() == 400
    expect steward().post("/opt-outs", `{"table":"people","key":1}`).status() == 400
  })
}

const people_table = `
  {"name":"people","key":"name","columns":[
    {"name":"name","type":"text"},{"name":"note","type":"text"}]}
  `

fn set_up_people(rows: Str) {
  _ = steward().post("/tables", people_table)
  _ = mark("people", `{"name":"keep","note":"keep"}`)
  expect load("people", rows).status() == 200
}

const two_people = `[{"name":"Ren\ufffd","note":"x\ufffd"},{"name":"René","note":"y"}]`

fn opt_out_person(key: Str) -> Reply {
  steward().post("/opt-outs", "\{\"table\":\"people\",\"key\":{key}}")
}

fn people_matching(matching: Str) -> Text { "\{\"table\":\"people\",\"matching\":{matching}}" }

test "an opt-out with half a surrogate pair is refused, and takes nobody else" with scenarios {
  with_server(() => {
    set_up_people(two_people)
    refused = opt_out_person(`"Ren\udce9"`)
    expect refused.status() == 400 and refused.text_at("field") == "key" and recall_count() == 0
    vi = granted("vi", `{"table":"people","keys":["Ren\ufffd","René"]}`)
    expect vi.fetch().int_at("tables.people.rows.size") == 2

    expect opt_out_person("null").status() == 404
    expect opt_out_person(`"Ren\ufffd"`).status() == 201
    expect column_of(vi.fetch(), "people", "name") == [`"René"`]
  })
}

test "half a surrogate pair is refused in a test of a key, and is U+FFFD in one of other text"
    with scenarios {
  with_server(() => {
    set_up_people(two_people)
    for tests in [`"Ren\udce9"`, `{"in":["René","Ren\udce9"]}`, `{"not_in":["Ren\udce9"]}`] {
      expect refusal(people_matching("\{\"name\":{tests}}"))
        == "400 bad_request slice.matching.name"
    }

    slice = granted("vi", people_matching(`{"note":"x\udce9"}`)).fetch()
    expect column_of(slice, "people", "name") == ["\"Ren\u{fffd}\""]
  })
}

// The parts of a key, as JSON spells them. Only a `high` and then a `low` make a character.
table Unit    | spelling: Str {
  high        | `\ud83d`
  low         | `\uDCE9`
  replacement | `\ufffd`
  backslash   | `\\`
  letters     | "udce9"
}

fn is_whole(units: [Unit]) -> Bool {
  for at, unit in units {
    if unit is :high and units.get(at + 1) != :low { return false }
    if unit is :low and units.get(at - 1) != :high { return false }
  }

  true
}

const visits_table = `
  {"name":"visits","key":"id","columns":[
    {"name":"id","type":"integer"},{"name":"person","type":"text","references":"people"}]}
  `

// Each request has the key in place of KEY, and comes with the field that's at fault if it's bad.
const uses_of_a_key: List<(Text, Text, Text)> = [
  ("/tables/people/rows", `{"rows":[{"name":KEY}]}`, "rows[0].name"),
  ("/tables/visits/rows", `{"rows":[{"id":1,"person":KEY}]}`, "rows[0].person"),
  ("/grants/ID/look-up", `{"table":"people","real":KEY}`, "real"),
  ("/grants/ID/look-up", `{"table":"people","shown":KEY}`, "shown"),
  ("/grants", grant_request("wu", `{"table":"people","keys":[KEY]}`), "slice.keys[0]"),
  ("/grants", grant_request("wu", people_matching(`{"name":KEY}`)), "slice.matching.name"),
  (
    "/grants",
    grant_request("wu", people_matching(`{"name":{"in":["Bo",KEY]}}`)),
    "slice.matching.name",
  ),
  (
    "/grants",
    grant_request("wu", people_matching(`{"name":{"not_in":[KEY]}}`)),
    "slice.matching.name",
  ),
  (
    "/grants",
    grant_request("wu", `{"table":"visits","matching":{"person":KEY}}`),
    "slice.matching.person",
  ),
  (
    "/grants",
    grant_request("wu", `{"table":"visits","matching":{"person.name":{"in":[KEY]}}}`),
    "slice.matching.person.name",
  ),
  ("/opt-outs", `{"table":"people","key":KEY}`, "key"),
]

// There's always a person whose key is what a lenient reader would make of the one that's sent.
test "wherever a key is sent, it names the very row that has it, or is refused" (units: List<Unit>)
    with scenarios {
  set_time_limit(120s)
  sent = units.first_items(4)
  key = "\"{sent.map(unit => Text(unit.spelling)).join("")}\""
  nearest = json.quote(json.decode<Text>(key))
  with_server(() => {
    set_up_people("[\{\"name\":{nearest}},\{\"name\":\"Bo\"}]")
    _ = steward().post("/tables", visits_table)
    _ = mark("visits", `{"id":"keep","person":"keep"}`)
    _ = load("visits", "[\{\"id\":1,\"person\":{nearest}}]")
    vi = granted("vi", `{"table":"people"}`)
    before = vi.fetch()

    for (path, body, field) in uses_of_a_key {
      reply = steward().post(path.replace("ID", vi.grant_id), body.replace("KEY", key))
      if is_whole(sent) {
        expect reply.status() is 200 | 201
      } else {
        expect reply.status() == 400 and reply.text_at("field") == field
      }
    }

    if is_whole(sent) {
      expect column_of(vi.fetch(), "people", "name") == [`"Bo"`]
    } else {
      expect vi.fetch().body == before.body and recall_count() == 0
    }
  })
}

// A customer is a volunteer, with a client of their own. The steward's requests here also show the
// next two tests how to use each route. There are no `leavers`, who would share the customer's
// records, since each token is a grant of its own. The scenes above test a withdrawn one.
fn set_up_volunteer(name: Str) -> Customer {
  columns = [("id", "text"), ("fee", "number"), ("won", "boolean"), ("opened", "date")].map(
    ((column, kind)) => {
      json.object().put("name", column).put("type", kind).finish_raw()
    }
  )

  _ = steward().post(
    "/tables",
    json.object().put("name", name).put("key", "id").put("columns", columns).finish(),
  )
  for column in [
    `{"name":"town","type":"text"}`,
    `{"name":"costs","type":"number"}`,
    `{"name":"appealed","type":"boolean"}`,
    `{"name":"closed","type":"date"}`,
    "\{\"name\":\"follows\",\"type\":\"text\",\"references\":\"{name}\"}",
  ] {
    _ = steward().post("/tables/{name}/columns", column)
  }

  for marks in [`{"id":"replace"}`, `{"id":"keep","town":"keep"}`, `{"opened":"shift"}`] {
    _ = mark(name, marks)
  }

  _ = load(name, "[\{\"id\":\"{name}\",\"town\":\"{name}\"},\{\"id\":\"leaving\"}]")

  matching = json.object().put("town", name).put("id", name)
  slice = json.object().put("table", name).object("matching", matching).finish()
  named = json.object().put("table", name).put("keys", [Text(name)]).finish()
  (volunteer, spare) = (granted(name, slice), granted("{name} spare", slice))
  _ = granted("{name} named", named)
  narrow = json.object().put("table", name).put("without", ["{name}.town"]).finish()
  _ = granted("{name} narrow", narrow)
  _ = volunteer.fetch()
  for side in ["real", "shown"] {
    _ = volunteer.look_up(json.object().put("table", name).put(side, name).finish())
  }

  _ = spare.end()
  _ = steward().post("/opt-outs", json.object().put("table", name).put("key", "leaving").finish())
  Customer {
    people: [volunteer.client],
    staff: [steward()],
    staff_only: ["/tables/*", "/grants/*", "/opt-outs", "/recalls"],
  }
}

test "a volunteer reaches nothing but their own slice" with scenarios {
  set_time_limit(5m)
  access_test.run(with_server, set_up_volunteer)
}

test "no sequence of requests breaks a rule" (seed: request_search.Seed) with scenarios {
  request_search.run(with_charity, seed, set_up_volunteer)
}

// Tries the other routes that might tell two worlds apart.
fn Volunteer.pry(self) {
  _ = @client.get("/my-grant")
  expect @client.post("/opt-outs", `{"table":"clients","key":9}`).status() == 403
  expect @look_up(`{"table":"clients","real":1}`, @client).status() == 403
  expect @look_up(`{"table":"clients","real":1}`, anonymous()).status() == 401
}

// Vi fetches a slice without the column `dropped`, and then one world loads `first` and the other
// loads `second`. This fails if she can tell which, then or after `town` is recalled.
fn expect_hidden(table: Str, dropped: Str, first: Str, second: Str, town_mark: Str = "replace") {
  two_worlds.run(with_charity, worlds => {
    _ = mark(table, json.object().put(dropped, "drop").finish())
    vi = granted("vi")
    _ = vi.fetch()
    _ = worlds.secretly_either(
      owner: steward(),
      outsiders: [vi.client, anonymous()],
      () => load(table, first),
      () => {
        // The owner has to see a difference, and no route shows a steward more than a count.
        _ = load("clients", `[{"id":9}]`)
        load(table, second)
      },
    )

    expect vi.fetch().int_at("tables.cases.rows.size") == 2
    _ = mark("clients", json.object().put("town", town_mark).finish())
    wait(5s)
    vi.pry()
    expect vi.fetch().int_at("tables.cases.rows.size") == 2
  })
}

test "a volunteer can't tell what's in a column that's dropped or unclassified" with scenarios {
  set_time_limit(5m)
  ann = `"id":1,"name":"Ann Price","town":"Hull"`

  // The last is a value that has a stand-in, from another column.
  secret = each(`"born":"1999-12-31"`, `"health":"asthma"`, `"health":"Bo Adeyemi"`)
  expect_hidden("clients", "born", "[\{{ann}}]", "[\{{ann},{secret}}]")
}

test "a volunteer can't tell that a withheld reference has changed" with scenarios {
  set_time_limit(5m)
  two_cases =
    `[{"ref":"H-003","client":2},{"ref":"H-002","client":2,"status":"lost","follows":null}]`
  expect_hidden("cases", "opened", two_cases, two_cases.replace("null", `"H-003"`))
}

// Both worlds get the same random numbers, so new stand-ins would be dealt to the swapped rows the
// other way round, which tells nothing when they're really random. slice.tests covers that case.
test "a volunteer can't tell which row has which dropped key" with scenarios {
  set_time_limit(5m)
  (anns, bos) = (`"client":1,"status":"won"`, `"client":2,"status":"lost"`)
  expect_hidden(
    "cases",
    "ref",
    "[\{\"ref\":\"H-001\",{anns}},\{\"ref\":\"H-002\",{bos}}]",
    "[\{\"ref\":\"H-002\",{anns}},\{\"ref\":\"H-001\",{bos}}]",
    town_mark: "drop",
  )
}

test "a volunteer can't tell what's in a column that's left out of their grant" with scenarios {
  set_time_limit(5m)
  two_worlds.run(with_charity, worlds => {
    vi = granted("vi", from_cases(`"without":["clients.name","clients.born","clients.town"]`))
    _ = vi.fetch()
    _ = worlds.secretly_either(
      owner: steward(),
      outsiders: [vi.client, anonymous()],
      () => load("clients", `[{"id":1,"name":"Ann Price","born":"1980-05-01","town":"Hull"}]`),
      () => load("clients", `[{"id":1,"name":"Ann Bell","town":"York"},{"id":9}]`),
    )

    expect vi.fetch().int_at("version") == 1
    vi.pry()
  })
}
