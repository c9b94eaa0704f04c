// A grant starts with the rows that it names, and with others that meet its conditions.
import json
import tasks
import server/scenarios { as_user, kill, start }
import ./charity { add_notes, cases_in, opt_out_bo, towns_in, with_charity, with_five_cases }
import ./driver {
  cases_matching, expect_bad_field, from_cases, grant_request, granted, load, mark, naming,
  recall_count, refusal, steward,
}

test "named cases start the slice and get room first, and picks make up the rest" with scenarios {
  with_five_cases(() => {
    and_won = `"keys":["H-3"],"starting_rows":3,"matching":{"status":"won"}`
    for (members, starting_rows, cases, towns) in [
      (Text(`"keys":["H-3","H-3"]`), 1, "H-3", "Leeds"),
      (Text(and_won), 3, "H-1 H-3 H-5", "Hull Leeds"),
      (and_won + `,"max_rows":2`, 1, "H-3", "Leeds"),
      ("\"keys\":[{`"H-1",`.repeat(1_000)}\"H-5\"]", 2, "H-1 H-5", "Hull"),
    ] {
      vi = granted("vi", from_cases(members))
      slice = vi.fetch()
      expect cases_in(slice) == cases and towns_in(slice) == towns
      expect vi.grant().int_at("starting_rows") == starting_rows
    }
  })
}

test "no grant is made unless every named case can come, and the first that can't is named"
    with scenarios {
  with_five_cases(() => {
    too_many = json.encode(List.filled_by(1_001, number => "H-{number}"))
    for (keys, refused) in [
      (`["H-1","H-9"]`, "404 not_found slice.keys[1]"),
      (`["H-1","H-1","H-9","H-8","H-9"]`, "404 not_found slice.keys[2]"),
      ("[\"{"H".repeat(70_000)}\"]", "404 not_found slice.keys[0]"),
      (`["H-1","H-2","H-3"],"max_rows":4`, "409 too_large slice.keys[2]"),
      (`["H-1","H-9"],"max_rows":1`, "409 too_large slice.keys[0]"),
      (`[]`, "400 bad_request slice.keys"),
      (too_many, "400 bad_request slice.keys"),
      (`[7]`, "400 bad_request slice.keys[0]"),
      (`["H-9",null]`, "400 bad_request slice.keys[1]"),
      (`["H-\udce9"]`, "400 bad_request slice.keys[0]"),
      (`["H-1","H-2"],"starting_rows":1`, "400 bad_request slice.starting_rows"),
      (`["H-1"],"matching":{"ref":"H-1"}`, "400 bad_request slice.matching.ref"),
    ] {
      expect refusal(naming(keys)) == refused
    }

    for keys in ["null", `"H-1"`, `["H-1"],"starting_rows":null`] {
      expect refusal(naming(keys)).starts_with("400")
    }

    _ = opt_out_bo()
    expect refusal(naming(`["H-3","H-9"]`)) == "409 opted_out slice.keys[0]"
    _ = mark("cases", `{"ref":"drop"}`)
    expect refusal(naming(each(`["H-1"]`, `["H-9"]`))) == "400 bad_request slice.keys"
    expect steward().get("/grants").int_at("grants.size") == 0
  })
}

test "a repeated request isn't told that no grant was made, once a named case has opted out"
    with scenarios {
  with_five_cases(() => {
    repeating = steward().with_header("idempotency-key", "k")
    body = grant_request("vi", naming(`["H-3"],"starting_rows":2`))
    expect repeating.post("/grants", body).status() == 201
    _ = opt_out_bo()
    expect repeating.post("/grants", body).text_at("error") == "already_done"
  })
}

test "a repeated request is refused once the marks refuse it, though its grant was made"
    with scenarios {
  with_five_cases(() => {
    repeating = steward().with_header("idempotency-key", "k")
    body = grant_request("vi", naming(`["H-1"]`))
    expect repeating.post("/grants", body).status() == 201
    again = repeating.post("/grants", body)
    expect again.status() == 409 and again.text_at("error") == "already_done"

    _ = mark("cases", `{"ref":"drop"}`)
    refused = repeating.post("/grants", body)
    expect_bad_field(refused, "slice.keys")
    listed = steward().get("/grants")
    expect listed.int_at("grants.size") == 1 and listed.text_at("grants.0.status") == "live"
  })
}

test "a grant that's made during an opt-out starts with the named case, or isn't made"
    with scenarios {
  with_five_cases(() => {
    replies = simulate(only: [], () => tasks.map_index(2, at => {
      if at == 0 {
        steward().post("/grants", grant_request("vi", naming(`["H-1","H-3"]`)))
      } else {
        opt_out_bo()
      }
    }))

    if replies[1].int_at("rebuilt.size") == 1 {
      expect replies[0].int_at("rows.cases") == 2
    } else {
      expect replies[0].text_at("error") == "opted_out"
    }
  })
}

test "a volunteer gets the same replies whichever of their rows were named" with scenarios {
  with_five_cases(() => {
    _ = mark("cases", `{"ref":"keep","client":"drop","opened":"drop","closed":"drop"}`)
    picked = granted("vi", cases_matching(`{"status":"won"}`))
    keys =
      each(`["H-1","H-5"]`, `["H-5","H-1"]`, `["H-5"],"starting_rows":2,"matching":{"owed":9.5}`)
    named = granted("vi", naming(keys))
    expect named.fetch().body == picked.fetch().body
    expect not named.client.get("/my-grant").contains("H-")
  })
}

const opened_in_march = `{"opened":{"from":"2026-03-01","to":"2026-03-31"}}`

test "a picked case passes every test of every condition" with scenarios {
  with_five_cases(() => {
    for (matching, cases) in [
      (`{"status":{"in":["won","lost"]}}`, "H-1 H-2 H-5"),
      (`{"status":{"not_in":["won"]}}`, "H-2 H-3 H-4"),
      (`{"status":{"in":["open",null]}}`, "H-3 H-4"),
      (`{"owed":{"from":10,"to":100.5}}`, "H-2 H-3"),
      (`{"owed":{"to":10}}`, "H-1 H-2"),
      (`{"owed":{"from":1e1,"to":10.0}}`, "H-2"),
      (`{"owed":{"from":10,"not_in":[100.5]}}`, "H-2 H-4"),
      (opened_in_march, "H-2 H-3 H-5"),
      (`{"opened":{"from":"2026-04-01"}}`, "H-4"),
      (`{"closed":null}`, "H-3 H-4"),
      (`{"closed":{"in":[null,null]},"status":{"not_in":[null]}}`, "H-3"),
      (`{"closed":{"not_in":[null],"to":"2026-03-20"}}`, "H-1 H-5"),
      (`{"client":null}`, "H-5"),
      (`{"client.town":"Hull","closed":{"not_in":[null]}}`, "H-1 H-2"),
      (`{"client.town":{"not_in":["Hull"]}}`, "H-3"),
      (`{"client.born":null}`, "H-3 H-4"),
    ] {
      expect cases_in(granted("vi", cases_matching(matching)).fetch()) == cases
    }

    expect refusal(cases_matching(`{"owed":{"from":1000}}`)) == "409 empty_slice"
  })
}

test "a condition that's malformed, or that the marks don't allow, is refused by its name"
    with scenarios {
  with_five_cases(() => {
    hundred = List.filled_by(100, owed => "{owed}").join(",")
    expect cases_in(granted("vi", cases_matching("\{\"owed\":\{\"in\":[{hundred}]}}")).fetch())
      == "H-2"

    for (name, condition) in [
      ("ref", `"H-1"`),
      ("ref", `{"not_in":[null,"H-1"]}`),
      ("client", `{"from":1}`),
      ("opened", `"2026-03-01"`),
      ("opened", `{"in":["2026-03-01"]}`),
      ("opened", `{"from":"2026-03-01T00:00:00Z"}`),
      ("opened", `{"from":"2026-03-02","to":"2026-03-01"}`),
      ("opened", `{"to":"2026-02-30"}`),
      ("status", `{"from":"a"}`),
      ("status", `["won"]`),
      ("status", `{"in":"won"}`),
      ("status", `{"in":[]}`),
      ("status", `{"not_in":[7]}`),
      ("status", `{"in":["won"],"like":"w"}`),
      ("owed", `{"from":5,"to":1}`),
      ("owed", `{"from":null}`),
      ("owed", `{"from":"5"}`),
      ("owed", `{"to":1e9999999999999999}`),
      ("owed", `{}`),
      ("owed", "\{\"in\":[{hundred},100]}"),
      ("fee", "null"),
      ("client.born", `{"to":"1990-01-01"}`),
      ("client.health", "null"),
      ("client.name", `"Ann Price"`),
      ("client.", "null"),
      ("status.town", `"Hull"`),
    ] {
      expect refusal(cases_matching("\{\"{name}\":{condition}}"))
        == "400 bad_request slice.matching.{name}"
    }
  })
}

test "a grant that's made during a reload starts only with cases that match" with scenarios {
  with_five_cases(() => {
    replies = simulate(only: [], () => tasks.map_index(2, at => {
      if at == 0 {
        steward().post("/grants", grant_request("vi", cases_matching(`{"status":"won"}`)))
      } else {
        load("cases", `[{"ref":"H-1","status":"lost","owed":9.5}]`)
      }
    }))

    // If the grant came second, its first version is of the reloaded records.
    slice = as_user("vi").with_login(replies[0]).post("/slice", "")
    expect cases_in(slice) == if slice.int_at("version") == 1 { "H-5" } else { "H-1 H-5" }
  })
}

test "a slice is empty for just as long as the marks would refuse its keys or conditions"
    with scenarios {
  with_five_cases(() => {
    volunteers = [
      granted("a", cases_matching(opened_in_march)),
      granted("b", cases_matching(`{"closed":null}`)),
      granted("c", naming(`["H-1"]`)),
      granted("d", cases_matching(`{"client.town":"Leeds"}`)),
    ]

    kill()
    start([])
    for (marks, cases) in [
      (`{"opened":"replace","closed":"replace"}`, ["", "H-3 H-4", "H-1", "H-3"]),
      (`{"opened":"shift"}`, ["H-2 H-3 H-5", "H-3 H-4", "H-1", "H-3"]),
      (`{"client":"drop"}`, ["H-2 H-3 H-5", "H-3 H-4", "H-1", ""]),
      (`{"ref":"drop"}`, ["H-2 H-3 H-5", "H-3 H-4", "", ""]),
    ] {
      _ = mark("cases", marks)
      for at, volunteer in volunteers {
        slice = volunteer.fetch()
        expect cases_in(slice) == cases[at]
        expect (slice.json_at("tables") == `{}`) == cases[at].is_empty()
      }
    }
  })
}

test "a starting row that outgrows the slice leaves it with no recall, and is back once it fits"
    with scenarios {
  with_charity(() => {
    add_notes()
    vi = granted("vi", naming(`["H-001"],"including":["notes"],"max_rows":3`))
    first = vi.fetch()
    expect first.int_at("version") == 1
    expect vi.grant().json_at("rows") == `{"cases":1,"clients":1,"notes":1}`

    expect load("notes", `[{"id":2,"case":"H-001"}]`).status() == 200 and recall_count() == 0
    expect vi.fetch().body == `{"version":2,"tables":{}}`

    _ = load("notes", `[{"id":2,"case":"H-002"}]`)
    later = vi.fetch()
    expect later.int_at("version") == 3 and later.json_at("tables") == first.json_at("tables")
  })
}

test "an included table brings no rows unless they refer to a row that came" with scenarios {
  with_charity(() => {
    add_notes()
    vi = granted("vi", `{"table":"clients","keys":[1],"including":["notes"]}`)
    expect vi.grant().json_at("rows") == `{"clients":1}`
  })
}
