// These tests run the real server on a simulated network, disk and clock.
import json
import tasks
import time
import server/access_test { Customer }
import server/request_search
import server/scenarios { Reply, anonymous, as_user, kill, start, wait }
import server/two_worlds
import ./scenes/charity {
  cases_in, five_cases, opt_out_ann, towns_in, with_charity, with_five_cases,
}
import ./scenes/driver {
  Volunteer, cases_matching, column_of, columns_in, date_at, expect_recalled, fetchers, from_cases,
  grant_request, granted, leaving_out, load, mark, naming, recall_count, refusal, steward,
  steward_token,
}

pub fn with_server(scene: fn()) {
  scenarios.run(main, settings: ["STEWARD_TOKENS=sam:{steward_token}"], scene)
}

test "a key or a reference with half a surrogate pair is refused, and other text isn't"
    with scenarios {
  with_charity(() => {
    expect load("cases", `[{"ref":"Jos\ufffd","status":"cut short \ud83d"}]`).status() == 200
    expect load("cases", `[{"ref":"\ud83d\ude00"}]`).status() == 200

    (rows, field) = each(
      (`[{"ref":"Jos\udce9"}]`, "rows[0].ref"),
      (`[{"ref":"H-003","follows":"Jos\udce8"}]`, "rows[0].follows"),
    )

    refused = load("cases", rows)
    expect refused.status() == 400 and refused.text_at("field") == field
  })
}

test "a grant that matches on two columns needs both, and is recalled if either becomes sensitive"
    with scenarios {
  with_charity(() => {
    _ = mark("cases", `{"ref":"keep"}`)
    neither = `{"table":"cases","matching":{"status":"won","ref":"H-002"}}`
    expect steward().post("/grants", grant_request("vi", neither)).text_at("error") == "empty_slice"

    _ = load("cases", `[{"ref":"H-003","client":2,"status":"won"}]`)
    vi = granted("vi", `{"table":"cases","matching":{"status":"won","ref":"H-003"}}`)
    slice = vi.fetch()
    expect slice.int_at("tables.cases.rows.size") == 1 and slice.contains("H-003")

    marked = mark("cases", each(`{"status":"replace"}`, `{"ref":"replace"}`))
    expect fetchers(marked, "recall.fetched_by") == ["vi"]
    expect vi.fetch().json_at("tables") == `{}`
  })
}

test "an opt-out has to name a loaded row" with scenarios {
  with_charity(() => {
    expect steward().post("/opt-outs", `{"table":"clients","key":3}`).status() == 404
    expect steward().post("/opt-outs", `{"table":"clients","key":"1"}`).status() == 400
    expect steward().post("/opt-outs", `{"table":"people","key":1}`).status() == 400
  })
}

test "a column that becomes sensitive is recalled from the slices that showed it" with scenarios {
  with_charity(() => {
    (vi, wu) = (granted("vi"), granted("wu", `{"table":"clients"}`))
    for volunteer in [vi, wu] { _ = volunteer.fetch() }

    marked =
      mark("cases", each(`{"status":"replace"}`, `{"status":"drop"}`, `{"status":"unclassified"}`))
    expect marked.json_at("recall.sensitive_columns") == `["cases.status"]`
    expect fetchers(marked, "recall.fetched_by") == ["vi"]

    wait(5s)
    expect vi.grant().int_at("version") == 2 and wu.grant().int_at("version") == 1
    expect vi.fetch().int_at("tables.cases.rows.size") == 2 and not vi.fetch().contains("lost")
  })
}

test "a recall lists those who saw more than is now allowed, and showing more recalls nothing"
    with scenarios {
  with_charity(() => {
    _ = granted("early").fetch()
    _ = mark("clients", `{"town":"replace"}`)
    late = granted("late")
    _ = late.fetch()
    expect not mark("clients", `{"town":"keep","health":"replace"}`).contains("recall")
    expect fetchers(mark("clients", `{"town":"replace"}`), "recall.fetched_by") == ["early"]
    expect fetchers(mark("clients", `{"town":"drop"}`), "recall.fetched_by") == ["early", "late"]
    expect late.fetch().contains("health")
  })
}

test "replacing a shifted date recalls it, and shifting it again doesn't" with scenarios {
  with_charity(() => {
    vi = granted("vi")
    expect vi.fetch().int_at("version") == 1

    marked = mark("clients", `{"born":"replace"}`)
    expect marked.json_at("recall.sensitive_columns") == `["clients.born"]`
    expect fetchers(marked, "recall.fetched_by") == ["vi"] and vi.fetch().int_at("version") == 2

    _ = granted("wu").fetch()
    shifted = mark("clients", `{"born":"shift"}`)
    expect shifted.status() == 200 and not shifted.contains("recall")
    expect mark("clients", `{"born":"keep"}`).status() == 400

    // Wu has only seen it replaced.
    expect fetchers(mark("clients", `{"born":"replace"}`), "recall.fetched_by") == ["vi"]
    expect fetchers(mark("clients", `{"born":"drop"}`), "recall.fetched_by") == ["vi", "wu"]
  })
}

test "dropping a key withdraws the references to it, and the rows that they brought"
    with scenarios {
  with_charity(() => {
    vi = granted("vi")
    expect mark("clients", `{"id":"drop"}`).json_at("recall.sensitive_columns")
      == `["cases.client","clients.id"]`
    expect vi.fetch().contains("lost") and not vi.fetch().contains("client")
  })
}

test "a recall rebuilds a slice that it empties, even one that never showed the column"
    with scenarios {
  with_five_cases(() => {
    slice = naming(`["H-5"],"matching":{"client.town":"Hull"}`)
    (vi, gone) = (granted("vi", slice), granted("gone", slice))
    _ = gone.end()
    expect cases_in(vi.fetch()) == "H-5" and not vi.fetch().contains("town")

    marked = mark("clients", `{"town":"replace"}`)
    expect marked.json_at("recall.rebuilt") == json.encode([vi.grant_id])
    expect fetchers(marked, "recall.fetched_by") == ["vi"]
    wait(5s)
    expect vi.grant().int_at("version") == 2 and vi.grant().json_at("rows") == `{}`
    expect mark("clients", `{"town":"drop"}`).json_at("recall.rebuilt")
      == json.encode([vi.grant_id])
  })
}

test "columns are left out of one grant's fetches and previews, and of no other's" with scenarios {
  with_five_cases(() => {
    _ = mark("clients", `{"born":"unclassified"}`)
    (tables, recalls) = (steward().get("/tables").body, recall_count())
    earlier = granted("xi", naming(`["H-1","H-3"]`))
    untouched = earlier.fetch()

    vi = granted("vi", leaving_out(`["cases.owed","clients.name"]`, `["H-1","H-3"]`))
    slice = vi.fetch()
    expect columns_in(slice, "cases") == "ref client status opened closed"
    expect columns_in(slice, "clients") == "id town" and towns_in(slice) == "Hull Leeds"
    statuses = column_of(slice, "cases", "status")
    expect statuses.sorted() == [`"open"`, `"won"`]
    won = "tables.cases.rows.{statuses.find(`"won"`) else panic("it's there")}"
    expect time.days_between(date_at(slice, "{won}.opened"), date_at(slice, "{won}.closed")) == 10
    for reply in [slice, vi.client.get("/my-grant")] {
      expect not reply.contains("owed") and not reply.contains("without")
    }

    expect vi.preview().body == slice.body
    kill()
    start([])
    expect vi.fetch().body == slice.body

    other = granted("wu", naming(`["H-1","H-3"]`)).fetch()
    expect cases_in(other) == "H-1 H-3" and columns_in(other, "clients") == "id name town"
    expect earlier.fetch().body == untouched.body
    expect steward().get("/tables").body == tables and recall_count() == recalls
  })
}

test "a repeated column is left out once, and an empty list leaves none out" with scenarios {
  with_five_cases(() => {
    _ = load("cases", `[{"ref":"H-5"}]`)
    for (without, columns) in [
      (`["cases.closed","cases.closed"]`, "ref client status owed opened"),
      (`[]`, "ref client status owed opened closed"),
    ] {
      slice = granted("vi", cases_matching("\{\"status\":\"won\"},\"without\":{without}")).fetch()
      expect cases_in(slice) == "H-1" and towns_in(slice) == "Hull"
      expect columns_in(slice, "cases") == columns
    }
  })
}

test "only declared columns can be left out, and the first that isn't one is named" with scenarios {
  with_five_cases(() => {
    for (without, at) in [
      (`["cases.owed","cases.fee","bills.total"]`, 1),
      (`["cases.owed","cases.owed","bills.total"]`, 2),
      (`["owed"]`, 0),
      (`["client.name"]`, 0),
      (`["cases.client.name"]`, 0),
      (`["cases"]`, 0),
      (`["cases."]`, 0),
      (`["Cases.owed"]`, 0),
      (`[""]`, 0),
    ] {
      // This comes before the 404 for a key that isn't loaded.
      for keys in [`["H-1"]`, `["H-9"]`] {
        expect refusal(leaving_out(without, keys)) == "400 bad_request slice.without[{at}]"
      }
    }

    for without in [`[7]`, `"cases.owed"`, `null`, `[null]`, `{}`, `[["cases.owed"]]`] {
      expect refusal(leaving_out(without)).starts_with("400")
    }

    expect steward().get("/grants").int_at("grants.size") == 0
  })
}

test "a left-out column stays out however it's marked later" with scenarios {
  with_five_cases(() => {
    (a, b) = (granted("a", leaving_out(`["clients.health"]`)), granted("b", naming(`["H-1"]`)))
    first = a.fetch()
    expect first.int_at("version") == 1 and b.fetch().int_at("version") == 1

    _ = mark("clients", `{"health":"keep"}`)
    expect a.fetch().body == first.body
    shown = b.fetch()
    expect shown.text_at("tables.clients.rows.0.health") == "asthma"
      and shown.int_at("version") == 2

    for later in ["replace", "drop", "keep"] {
      _ = mark("clients", json.object().put("health", later).finish())
      expect a.fetch().body == first.body
    }
  })
}

test "a left-out column that neither picks nor links rows raises no version and recalls nobody"
    with scenarios {
  with_five_cases(() => {
    (a, b) = (granted("a", leaving_out(`["cases.owed"]`)), granted("b", naming(`["H-1"]`)))
    expect a.fetch().int_at("version") == 1 and b.fetch().int_at("version") == 1

    _ = load("cases", five_cases.replace("9.5", "12"))
    expect a.fetch().int_at("version") == 1 and b.fetch().int_at("version") == 2

    marked = mark("cases", `{"owed":"drop"}`)
    expect marked.json_at("recall.rebuilt") == json.encode([b.grant_id])
    expect fetchers(marked, "recall.fetched_by") == ["b"]
    expect fetchers(opt_out_ann()).sorted() == ["a", "b"]
  })
}

test "a left-out key takes the references to it along, and can't be looked up" with scenarios {
  with_five_cases(() => {
    if each(false, true) {
      _ = mark("clients", `{"id":"keep"}`)
      _ = mark("cases", `{"client":"keep"}`)
    }

    vi = granted("vi", leaving_out(`["clients.id"]`, `["H-1","H-3"]`))
    slice = vi.fetch()
    expect columns_in(slice, "cases") == "ref status owed opened closed"
    expect columns_in(slice, "clients") == "name born town"
    expect cases_in(slice) == "H-1 H-3" and towns_in(slice) == "Hull Leeds"
    expect vi.look_up(`{"table":"clients","real":1}`).text_at("field") == "table"
    expect vi.look_up(`{"table":"cases","real":"H-1"}`).status() == 200

    payer = `{"name":"payer","type":"integer","references":"clients"}`
    _ = steward().post("/tables/cases/columns", payer)
    expect mark("cases", `{"payer":"keep"}`).status() == 200
    expect vi.fetch().body == slice.body
    expect fetchers(mark("clients", `{"id":"drop"}`), "recall.fetched_by") == ["vi"]
  })
}

const files_table = `
  {"name":"files","key":"case","columns":[
    {"name":"case","type":"text","references":"cases"},{"name":"shelf","type":"text"}]}
  `

const loans_table = `
  {"name":"loans","key":"id","columns":[
    {"name":"id","type":"integer"},{"name":"file","type":"text","references":"files"}]}
  `

test "a left-out key isn't served through a key that refers to it" with scenarios {
  with_five_cases(() => {
    for table in [files_table, loans_table] { _ = steward().post("/tables", table) }
    _ = mark("cases", `{"ref":"keep"}`)
    _ = mark("files", `{"case":"keep","shelf":"keep"}`)
    _ = mark("loans", `{"id":"keep","file":"keep"}`)
    _ = load("files", `[{"case":"H-1"}]`)
    _ = load("loans", `[{"id":1,"file":"H-1"}]`)

    vi = granted("vi", `{"table":"loans","without":["cases.ref"]}`)
    slice = vi.fetch()
    expect cases_in(slice) == "H-1" and not slice.contains("H-1")
    expect columns_in(slice, "files") == "shelf" and columns_in(slice, "loans") == "id"
    expect vi.look_up(`{"table":"files","real":"H-1"}`).status() == 400
    expect fetchers(mark("loans", `{"file":"drop"}`), "recall.fetched_by") == ["vi"]
  })
}

test "a table with no column left is omitted, and a grant with no table left is refused"
    with scenarios {
  with_five_cases(() => {
    clients = `"clients.id","clients.name","clients.born","clients.town"`
    vi = granted("vi", leaving_out("[{clients}]"))
    slice = vi.fetch()
    expect cases_in(slice) == "H-1" and not slice.contains("client")
    expect vi.grant().json_at("rows") == `{"cases":1}`

    cases = `"cases.ref","cases.status","cases.owed","cases.opened","cases.closed"`
    expect refusal(leaving_out("[{clients},{cases}]")) == "409 empty_slice"
    expect fetchers(opt_out_ann()) == ["vi"]
  })
}

test "a left-out reference brings the same rows, for as long as it's released" with scenarios {
  with_five_cases(() => {
    vi = granted("vi", leaving_out(`["cases.client"]`))
    first = vi.fetch()
    expect columns_in(first, "cases") == "ref status owed opened closed"
    expect towns_in(first) == "Hull"

    _ = load("cases", five_cases.replace(`"H-1","client":1`, `"H-1","client":2`))
    moved = vi.fetch()
    expect towns_in(moved) == "Leeds" and moved.int_at("version") == 2

    marked = mark("cases", `{"client":"drop"}`)
    expect marked.json_at("recall.rebuilt") == json.encode([vi.grant_id])
    expect marked.json_at("recall.fetched_by.0.versions") == "[1,2]"
    expect towns_in(vi.fetch()) == ""
  })
}

test "a left-out column may pick rows, for as long as the marks allow it" with scenarios {
  with_five_cases(() => {
    vi = granted("vi", cases_matching(`{"status":"won"},"without":["cases.status"]`))
    expect cases_in(vi.fetch()) == "H-1 H-5" and not vi.fetch().contains("won")

    marked = mark("cases", `{"status":"drop"}`)
    expect marked.json_at("recall.rebuilt") == json.encode([vi.grant_id])
    expect fetchers(marked, "recall.fetched_by") == ["vi"] and vi.fetch().json_at("tables") == `{}`
  })
}

test "a grant that's made during a mark and a fetch leaves its column out of just its own slice"
    with scenarios {
  with_five_cases(() => {
    wu = granted("wu", naming(`["H-1"]`))
    replies = simulate(only: [], () => tasks.map_index(3, at => match at {
      0 => steward().post("/grants", grant_request("vi", leaving_out(`["clients.health"]`)))
      1 => mark("clients", `{"health":"keep"}`)
      else => wu.fetch()
    }))

    slice = as_user("vi").with_login(replies[0]).post("/slice", "")
    expect columns_in(slice, "clients") == "id name born town" and slice.int_at("version") == 1
    expect replies[2].contains("asthma") == (replies[2].int_at("version") == 2)
    expect wu.fetch().contains("asthma")
  })
}

const with_asthma = `{"client.health":"asthma"},"without":["clients.health"]`

test "whoever fetched rows that a left-out column picked is listed each time that it shows less"
    with scenarios {
  with_five_cases(() => {
    _ = mark("clients", `{"health":"keep"}`)
    (a, b) = (granted("a", cases_matching(with_asthma)), granted("b", cases_matching(with_asthma)))
    c = granted("c", leaving_out(`["clients.health"]`))
    expect a.fetch().status() == 200 and b.preview().status() == 200
    untouched = c.fetch()

    for new in ["replace", "drop"] {
      marked = mark("clients", json.object().put("health", new).finish())
      expect_recalled(marked, [a, b], ["a"])
      expect marked.json_at("recall.fetched_by.0.versions") == "[1]"
      expect marked.int_at("recall.fetched_by.0.fetches") == 1
      expect c.fetch().body == untouched.body and a.fetch().json_at("tables") == `{}`
    }
  })
}

test "an ended grant is listed for each left-out column that picked its rows" with scenarios {
  with_five_cases(() => {
    _ = mark("clients", `{"health":"keep"}`)
    both = `{"client.health":"asthma","status":"won"},"without":["clients.health","cases.status"]`
    vi = granted("vi", cases_matching(both))
    _ = vi.fetch()
    _ = vi.end()
    expect_recalled(mark("clients", `{"health":"drop"}`), [], ["vi"])

    kill()
    start([])
    expect_recalled(mark("cases", `{"status":"drop"}`), [], ["vi"])
  })
}

test "a left-out column lists nobody while its condition is still allowed" with scenarios {
  with_five_cases(() => {
    vi = granted("vi", cases_matching(`{"closed":null},"without":["cases.closed"]`))
    _ = vi.fetch()
    expect_recalled(mark("cases", `{"closed":"replace"}`), [], [])
    expect_recalled(mark("cases", `{"closed":"drop"}`), [vi], ["vi"])
  })
}

test "a left-out reference is recalled from the slices that had a row of its table" with scenarios {
  with_five_cases(() => {
    a = granted("a", leaving_out(`["cases.client"]`, `["H-3"]`))
    b = granted("b", leaving_out(`["clients.id"]`, `["H-3"]`))
    c = granted("c", `{"table":"clients","keys":[2],"without":["cases.client"]}`)
    for volunteer in [a, b] {
      expect volunteer.fetch().int_at("tables.clients.rows.size") == 1
    }

    untouched = c.fetch()

    expect_recalled(mark("cases", `{"client":"drop"}`), [a, b], ["a", "b"])
    for slice in [a.fetch(), b.fetch()] {
      expect column_of(slice, "cases", "status") == [`"open"`] and not slice.contains("clients")
    }

    expect c.fetch().body == untouched.body
  })
}

test "a left-out reference is recalled even if its row wasn't shown, or it was withheld then"
    with scenarios {
  with_five_cases(() => {
    columns = ["ref", "client", "status", "owed", "opened", "closed"].map(name => "cases.{name}")
    unshown = granted("unshown", leaving_out(json.encode(columns)))
    expect not unshown.fetch().contains("cases")
    expect_recalled(mark("cases", `{"client":"drop"}`), [unshown], ["unshown"])

    late = granted("late", leaving_out(`["cases.client"]`))
    expect not late.fetch().contains("client")
    _ = mark("cases", `{"client":"replace"}`)
    expect_recalled(mark("cases", `{"client":"drop"}`), [unshown, late], ["unshown", "late"])
  })
}

test "whoever gets rows while the left-out column that picked them is dropped is listed"
    with scenarios {
  with_five_cases(() => {
    _ = mark("clients", `{"health":"keep"}`)
    slice = cases_matching(with_asthma)
    (vi, wu) = (granted("vi", slice), granted("wu", slice))
    replies = simulate(only: [], () => tasks.map_index(3, at => match at {
      0 => vi.fetch()
      1 => mark("clients", `{"health":"drop"}`)
      else => wu.fetch()
    }))

    listed = fetchers(replies[1], "recall.fetched_by")
    expect replies[0].contains("won") == listed.has("vi")
    expect replies[2].contains("won") == listed.has("wu")
  })
}

const people_table = `
  {"name":"people","key":"name","columns":[
    {"name":"name","type":"text"},{"name":"note","type":"text"}]}
  `

fn set_up_people(rows: Str) {
  _ = steward().post("/tables", people_table)
  _ = mark("people", `{"name":"keep","note":"keep"}`)
  expect load("people", rows).status() == 200
}

const two_people = `[{"name":"Ren\ufffd","note":"x\ufffd"},{"name":"René","note":"y"}]`

fn opt_out_person(key: Str) -> Reply {
  steward().post("/opt-outs", "\{\"table\":\"people\",\"key\":{key}}")
}

fn people_matching(matching: Str) -> Text { "\{\"table\":\"people\",\"matching\":{matching}}" }

test "an opt-out with half a surrogate pair is refused, and takes nobody else" with scenarios {
  with_server(() => {
    set_up_people(two_people)
    refused = opt_out_person(`"Ren\udce9"`)
    expect refused.status() == 400 and refused.text_at("field") == "key" and recall_count() == 0
    vi = granted("vi", `{"table":"people","keys":["Ren\ufffd","René"]}`)
    expect vi.fetch().int_at("tables.people.rows.size") == 2

    expect opt_out_person("null").status() == 404
    expect opt_out_person(`"Ren\ufffd"`).status() == 201
    expect column_of(vi.fetch(), "people", "name") == [`"René"`]
  })
}

test "half a surrogate pair is refused in a test of a key, and is U+FFFD in one of other text"
    with scenarios {
  with_server(() => {
    set_up_people(two_people)
    for tests in [`"Ren\udce9"`, `{"in":["René","Ren\udce9"]}`, `{"not_in":["Ren\udce9"]}`] {
      expect refusal(people_matching("\{\"name\":{tests}}"))
        == "400 bad_request slice.matching.name"
    }

    slice = granted("vi", people_matching(`{"note":"x\udce9"}`)).fetch()
    expect column_of(slice, "people", "name") == ["\"Ren\u{fffd}\""]
  })
}

// The parts of a key, as JSON spells them. Only a `high` and then a `low` make a character.
table Unit    | spelling: Str {
  high        | `\ud83d`
  low         | `\uDCE9`
  replacement | `\ufffd`
  backslash   | `\\`
  letters     | "udce9"
}

fn is_whole(units: [Unit]) -> Bool {
  for at, unit in units {
    if unit is :high and units.get(at + 1) != :low { return false }
    if unit is :low and units.get(at - 1) != :high { return false }
  }

  true
}

const visits_table = `
  {"name":"visits","key":"id","columns":[
    {"name":"id","type":"integer"},{"name":"person","type":"text","references":"people"}]}
  `

// Each request has the key in place of KEY, and comes with the field that's at fault if it's bad.
const uses_of_a_key: List<(Text, Text, Text)> = [
  ("/tables/people/rows", `{"rows":[{"name":KEY}]}`, "rows[0].name"),
  ("/tables/visits/rows", `{"rows":[{"id":1,"person":KEY}]}`, "rows[0].person"),
  ("/grants/ID/look-up", `{"table":"people","real":KEY}`, "real"),
  ("/grants/ID/look-up", `{"table":"people","shown":KEY}`, "shown"),
  ("/grants", grant_request("wu", `{"table":"people","keys":[KEY]}`), "slice.keys[0]"),
  ("/grants", grant_request("wu", people_matching(`{"name":KEY}`)), "slice.matching.name"),
  (
    "/grants",
    grant_request("wu", people_matching(`{"name":{"in":["Bo",KEY]}}`)),
    "slice.matching.name",
  ),
  (
    "/grants",
    grant_request("wu", people_matching(`{"name":{"not_in":[KEY]}}`)),
    "slice.matching.name",
  ),
  (
    "/grants",
    grant_request("wu", `{"table":"visits","matching":{"person":KEY}}`),
    "slice.matching.person",
  ),
  (
    "/grants",
    grant_request("wu", `{"table":"visits","matching":{"person.name":{"in":[KEY]}}}`),
    "slice.matching.person.name",
  ),
  ("/opt-outs", `{"table":"people","key":KEY}`, "key"),
]

// There's always a person whose key is what a lenient reader would make of the one that's sent.
test "wherever a key is sent, it names the very row that has it, or is refused" (units: List<Unit>)
    with scenarios {
  set_time_limit(120s)
  sent = units.first_items(4)
  key = "\"{sent.map(unit => Text(unit.spelling)).join("")}\""
  nearest = json.quote(json.decode<Text>(key))
  with_server(() => {
    set_up_people("[\{\"name\":{nearest}},\{\"name\":\"Bo\"}]")
    _ = steward().post("/tables", visits_table)
    _ = mark("visits", `{"id":"keep","person":"keep"}`)
    _ = load("visits", "[\{\"id\":1,\"person\":{nearest}}]")
    vi = granted("vi", `{"table":"people"}`)
    before = vi.fetch()

    for (path, body, field) in uses_of_a_key {
      reply = steward().post(path.replace("ID", vi.grant_id), body.replace("KEY", key))
      if is_whole(sent) {
        expect reply.status() is 200 | 201
      } else {
        expect reply.status() == 400 and reply.text_at("field") == field
      }
    }

    if is_whole(sent) {
      expect column_of(vi.fetch(), "people", "name") == [`"Bo"`]
    } else {
      expect vi.fetch().body == before.body and recall_count() == 0
    }
  })
}

// A customer is a volunteer, with a client of their own. The steward's requests here also show the
// next two tests how to use each route. There are no `leavers`, who would share the customer's
// records, since each token is a grant of its own. The scenes above test a withdrawn one.
fn set_up_volunteer(name: Str) -> Customer {
  columns = [("id", "text"), ("fee", "number"), ("won", "boolean"), ("opened", "date")].map(
    ((column, kind)) => {
      json.object().put("name", column).put("type", kind).finish_raw()
    }
  )

  _ = steward().post(
    "/tables",
    json.object().put("name", name).put("key", "id").put("columns", columns).finish(),
  )
  for column in [
    `{"name":"town","type":"text"}`,
    `{"name":"costs","type":"number"}`,
    `{"name":"appealed","type":"boolean"}`,
    `{"name":"closed","type":"date"}`,
    "\{\"name\":\"follows\",\"type\":\"text\",\"references\":\"{name}\"}",
  ] {
    _ = steward().post("/tables/{name}/columns", column)
  }

  for marks in [`{"id":"replace"}`, `{"id":"keep","town":"keep"}`, `{"opened":"shift"}`] {
    _ = mark(name, marks)
  }

  _ = load(name, "[\{\"id\":\"{name}\",\"town\":\"{name}\"},\{\"id\":\"leaving\"}]")

  matching = json.object().put("town", name).put("id", name)
  slice = json.object().put("table", name).object("matching", matching).finish()
  named = json.object().put("table", name).put("keys", [Text(name)]).finish()
  (volunteer, spare) = (granted(name, slice), granted("{name} spare", slice))
  _ = granted("{name} named", named)
  narrow = json.object().put("table", name).put("without", ["{name}.town"]).finish()
  _ = granted("{name} narrow", narrow)
  _ = volunteer.fetch()
  for side in ["real", "shown"] {
    _ = volunteer.look_up(json.object().put("table", name).put(side, name).finish())
  }

  _ = spare.end()
  _ = steward().post("/opt-outs", json.object().put("table", name).put("key", "leaving").finish())
  Customer {
    people: [volunteer.client],
    staff: [steward()],
    staff_only: ["/tables/*", "/grants/*", "/opt-outs", "/recalls"],
  }
}

test "a volunteer reaches nothing but their own slice" with scenarios {
  set_time_limit(5m)
  access_test.run(with_server, set_up_volunteer)
}

test "no sequence of requests breaks a rule" (seed: request_search.Seed) with scenarios {
  request_search.run(with_charity, seed, set_up_volunteer)
}

// Tries the other routes that might tell two worlds apart.
fn Volunteer.pry(self) {
  _ = @client.get("/my-grant")
  expect @client.post("/opt-outs", `{"table":"clients","key":9}`).status() == 403
  expect @look_up(`{"table":"clients","real":1}`, @client).status() == 403
  expect @look_up(`{"table":"clients","real":1}`, anonymous()).status() == 401
}

// Vi fetches a slice without the column `dropped`, and then one world loads `first` and the other
// loads `second`. This fails if she can tell which, then or after `town` is recalled.
fn expect_hidden(table: Str, dropped: Str, first: Str, second: Str, town_mark: Str = "replace") {
  two_worlds.run(with_charity, worlds => {
    _ = mark(table, json.object().put(dropped, "drop").finish())
    vi = granted("vi")
    _ = vi.fetch()
    _ = worlds.secretly_either(
      owner: steward(),
      outsiders: [vi.client, anonymous()],
      () => load(table, first),
      () => {
        // The owner has to see a difference, and no route shows a steward more than a count.
        _ = load("clients", `[{"id":9}]`)
        load(table, second)
      },
    )

    expect vi.fetch().int_at("tables.cases.rows.size") == 2
    _ = mark("clients", json.object().put("town", town_mark).finish())
    wait(5s)
    vi.pry()
    expect vi.fetch().int_at("tables.cases.rows.size") == 2
  })
}

test "a volunteer can't tell what's in a column that's dropped or unclassified" with scenarios {
  set_time_limit(5m)
  ann = `"id":1,"name":"Ann Price","town":"Hull"`

  // The last is a value that has a stand-in, from another column.
  secret = each(`"born":"1999-12-31"`, `"health":"asthma"`, `"health":"Bo Adeyemi"`)
  expect_hidden("clients", "born", "[\{{ann}}]", "[\{{ann},{secret}}]")
}

test "a volunteer can't tell that a withheld reference has changed" with scenarios {
  set_time_limit(5m)
  two_cases =
    `[{"ref":"H-003","client":2},{"ref":"H-002","client":2,"status":"lost","follows":null}]`
  expect_hidden("cases", "opened", two_cases, two_cases.replace("null", `"H-003"`))
}

// Both worlds get the same random numbers, so new stand-ins would be dealt to the swapped rows the
// other way round, which tells nothing when they're really random. slice.tests covers that case.
test "a volunteer can't tell which row has which dropped key" with scenarios {
  set_time_limit(5m)
  (anns, bos) = (`"client":1,"status":"won"`, `"client":2,"status":"lost"`)
  expect_hidden(
    "cases",
    "ref",
    "[\{\"ref\":\"H-001\",{anns}},\{\"ref\":\"H-002\",{bos}}]",
    "[\{\"ref\":\"H-002\",{anns}},\{\"ref\":\"H-001\",{bos}}]",
    town_mark: "drop",
  )
}

test "a volunteer can't tell what's in a column that's left out of their grant" with scenarios {
  set_time_limit(5m)
  two_worlds.run(with_charity, worlds => {
    vi = granted("vi", from_cases(`"without":["clients.name","clients.born","clients.town"]`))
    _ = vi.fetch()
    _ = worlds.secretly_either(
      owner: steward(),
      outsiders: [vi.client, anonymous()],
      () => load("clients", `[{"id":1,"name":"Ann Price","born":"1980-05-01","town":"Hull"}]`),
      () => load("clients", `[{"id":1,"name":"Ann Bell","town":"York"},{"id":9}]`),
    )

    expect vi.fetch().int_at("version") == 1
    vi.pry()
  })
}
