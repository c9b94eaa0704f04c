// A key names the very row that has it, or is refused.
import json
import server/scenarios { Reply }
import ../main { with_server }
import ./charity { add_notes, with_charity }
import ./driver {
  cases_matching, column_of, expect_bad_field, grant_request, granted, load, mark, recall_count,
  refusal, steward,
}

test "an opt-out has to name a loaded row" with scenarios {
  with_charity(() => {
    expect steward().post("/opt-outs", `{"table":"clients","key":3}`).status() == 404
    expect steward().post("/opt-outs", `{"table":"clients","key":"1"}`).status() == 400
    expect steward().post("/opt-outs", `{"table":"people","key":1}`).status() == 400
  })
}

test "a key or a reference with half a surrogate pair is refused, and other text isn't"
    with scenarios {
  with_charity(() => {
    expect load("cases", `[{"ref":"Jos\ufffd","status":"cut short \ud83d"}]`).status() == 200
    expect load("cases", `[{"ref":"\ud83d\ude00"}]`).status() == 200

    (rows, field) = each(
      (`[{"ref":"Jos\udce9"}]`, "rows[0].ref"),
      (`[{"ref":"H-003","follows":"Jos\udce8"}]`, "rows[0].follows"),
    )

    refused = load("cases", rows)
    expect_bad_field(refused, field)
  })
}

test "a key or a reference has at most 200 bytes" with scenarios {
  with_charity(() => {
    add_notes()
    longest = "é".repeat(100)
    expect load("cases", "[\{\"ref\":\"{longest}\"}]").status() == 200
    expect_bad_field(load("cases", "[\{\"ref\":\"{longest}x\"}]"), "rows[0].ref")
    expect_bad_field(load("notes", "[\{\"id\":2,\"case\":\"{longest}x\"}]"), "rows[0].case")
  })
}

test "half a surrogate pair is a condition's first fault, but a lone key's type comes before it"
    with scenarios {
  with_charity(() => {
    half = `"\udce9"`
    expect load("clients", "[\{\"id\":{half}}]").contains("must be a whole number")
    expect steward()
      .post("/opt-outs", "\{\"table\":\"clients\",\"key\":{half}}")
      .contains("must be a whole number")

    for tests in [Text(half), "\{\"in\":[true,{half}]}", "\{\"from\":{half}}"] {
      body = grant_request("vi", cases_matching("\{\"client\":{tests}}"))
      expect steward().post("/grants", body).contains("half of a surrogate pair")
    }
  })
}

const people_table = `
  {"name":"people","key":"name","columns":[
    {"name":"name","type":"text"},{"name":"note","type":"text"}]}
  `

fn set_up_people(rows: Str) {
  _ = steward().post("/tables", people_table)
  _ = mark("people", `{"name":"keep","note":"keep"}`)
  expect load("people", rows).status() == 200
}

const two_people = `[{"name":"Ren\ufffd","note":"x\ufffd"},{"name":"René","note":"y"}]`

fn opt_out_person(key: Str) -> Reply {
  steward().post("/opt-outs", "\{\"table\":\"people\",\"key\":{key}}")
}

fn people_matching(matching: Str) -> Text { "\{\"table\":\"people\",\"matching\":{matching}}" }

test "an opt-out with half a surrogate pair is refused, and takes nobody else" with scenarios {
  with_server(() => {
    set_up_people(two_people)
    refused = opt_out_person(`"Ren\udce9"`)
    expect refused.status() == 400 and refused.text_at("field") == "key" and recall_count() == 0
    vi = granted("vi", `{"table":"people","keys":["Ren\ufffd","René"]}`)
    expect vi.fetch().int_at("tables.people.rows.size") == 2

    expect opt_out_person("null").status() == 404
    expect opt_out_person(`"Ren\ufffd"`).status() == 201
    expect column_of(vi.fetch(), "people", "name") == [`"René"`]
  })
}

test "half a surrogate pair is refused in a test of a key, and is U+FFFD in one of other text"
    with scenarios {
  with_server(() => {
    set_up_people(two_people)
    for tests in [`"Ren\udce9"`, `{"in":["René","Ren\udce9"]}`, `{"not_in":["Ren\udce9"]}`] {
      expect refusal(people_matching("\{\"name\":{tests}}"))
        == "400 bad_request slice.matching.name"
    }

    slice = granted("vi", people_matching(`{"note":"x\udce9"}`)).fetch()
    expect column_of(slice, "people", "name") == ["\"Ren\u{fffd}\""]
  })
}

// The parts of a key, as JSON spells them. Only a `high` and then a `low` make a character.
table Unit    | spelling: Str {
  high        | `\ud83d`
  low         | `\uDCE9`
  replacement | `\ufffd`
  backslash   | `\\`
  letters     | "udce9"
}

fn is_whole(units: [Unit]) -> Bool {
  for at, unit in units {
    if unit is :high and units.get(at + 1) != :low { return false }
    if unit is :low and units.get(at - 1) != :high { return false }
  }

  true
}

const visits_table = `
  {"name":"visits","key":"id","columns":[
    {"name":"id","type":"integer"},{"name":"person","type":"text","references":"people"}]}
  `

// Each request has the key in place of KEY, and comes with the field that's at fault if it's bad.
const uses_of_a_key: List<(Text, Text, Text)> = [
  ("/tables/people/rows", `{"rows":[{"name":KEY}]}`, "rows[0].name"),
  ("/tables/visits/rows", `{"rows":[{"id":1,"person":KEY}]}`, "rows[0].person"),
  ("/grants/ID/look-up", `{"table":"people","real":KEY}`, "real"),
  ("/grants/ID/look-up", `{"table":"people","shown":KEY}`, "shown"),
  ("/grants", grant_request("wu", `{"table":"people","keys":[KEY]}`), "slice.keys[0]"),
  ("/grants", grant_request("wu", people_matching(`{"name":KEY}`)), "slice.matching.name"),
  (
    "/grants",
    grant_request("wu", people_matching(`{"name":{"in":["Bo",KEY]}}`)),
    "slice.matching.name",
  ),
  (
    "/grants",
    grant_request("wu", people_matching(`{"name":{"not_in":[KEY]}}`)),
    "slice.matching.name",
  ),
  (
    "/grants",
    grant_request("wu", `{"table":"visits","matching":{"person":KEY}}`),
    "slice.matching.person",
  ),
  (
    "/grants",
    grant_request("wu", `{"table":"visits","matching":{"person.name":{"in":[KEY]}}}`),
    "slice.matching.person.name",
  ),
  ("/opt-outs", `{"table":"people","key":KEY}`, "key"),
]

// There's always a person whose key is what a lenient reader would make of the one that's sent.
test "wherever a key is sent, it names the very row that has it, or is refused" (units: List<Unit>)
    with scenarios {
  set_time_limit(120s)
  sent = units.first_items(4)
  key = "\"{sent.map(unit => Text(unit.spelling)).join("")}\""
  nearest = json.quote(json.decode<Text>(key))
  with_server(() => {
    set_up_people("[\{\"name\":{nearest}},\{\"name\":\"Bo\"}]")
    _ = steward().post("/tables", visits_table)
    _ = mark("visits", `{"id":"keep","person":"keep"}`)
    _ = load("visits", "[\{\"id\":1,\"person\":{nearest}}]")
    vi = granted("vi", `{"table":"people"}`)
    before = vi.fetch()

    for (path, body, field) in uses_of_a_key {
      reply = steward().post(path.replace("ID", vi.grant_id), body.replace("KEY", key))
      if is_whole(sent) {
        expect reply.status() is 200 | 201
      } else {
        expect reply.status() == 400 and reply.text_at("field") == field
      }
    }

    if is_whole(sent) {
      expect column_of(vi.fetch(), "people", "name") == [`"Bo"`]
    } else {
      expect vi.fetch().body == before.body and recall_count() == 0
    }
  })
}
