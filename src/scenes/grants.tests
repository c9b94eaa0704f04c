// When a grant is refused, how much it allows, and how it ends.
import tasks
import server/scenarios { TestClient, kill, move_clock, start, wait }
import ./charity { with_charity }
import ./driver { all_cases, from_cases, grant_request, granted, refusal, steward }

test "a grant that would be empty is refused" with scenarios {
  with_charity(() => {
    slice = each(`{"table":"cases","max_rows":1}`, `{"table":"cases","matching":{"status":"open"}}`)
    expect steward().post("/grants", grant_request("vi", slice)).text_at("error") == "empty_slice"
  })
}

test "a grant lasts an hour to a year, has at most 1,000 rows, and includes only declared tables"
    with scenarios {
  with_charity(() => {
    for (hours, is_allowed) in [(1, true), (8_760, true), (0, false), (8_761, false)] {
      body = grant_request("vi", all_cases).replace(`"hours":48`, "\"hours\":{hours}")
      reply = steward().post("/grants", body)
      expect reply.status() == if is_allowed { 201 } else { 400 }
      expect is_allowed or reply.text_at("field") == "hours"
    }

    expect refusal(from_cases(`"max_rows":1001`)) == "400 bad_request slice.max_rows"
    expect refusal(from_cases(`"including":["bills"]`)) == "400 bad_request slice.including"
  })
}

test "a grant allows a thousand fetches" with scenarios {
  set_time_limit(120s)
  with_charity(() => {
    vi = granted("vi")
    expect vi.preview().status() == 200
    for _ in 0..1_000 { expect vi.fetch().status() == 200 }
    expect vi.fetch().text_at("error") == "too_many_fetches"
    expect vi.preview().status() == 200
  })
}

// Sends the same request many times at once, slowly, and returns how many are served.
fn served_at_once(client: TestClient, count: Size, path: Str, body: Str) -> Int {
  replies = tasks.map_index(count, _ => client.with_slow_body(5s).post(path, body))
  expect replies.all(reply => reply.status() is 200 | 429)
  replies.count(reply => reply.status() == 200)
}

test "a grant has eight requests open at once, which holds up no other grant and no steward"
    with scenarios {
  with_charity(() => {
    (vi, wu) = (granted("vi"), granted("wu"))
    served = tasks.map_index(3, at => match at {
      0 => served_at_once(vi.client, 12, "/slice", `{}`)
      1 => served_at_once(wu.client, 8, "/slice", `{}`)
      else => served_at_once(steward(), 50, "/tables/clients/rows", `{"rows":[]}`)
    })

    expect served == [8, 8, 50] and vi.grant().int_at("fetches") == 8
    expect vi.fetch().status() == 200
  })
}

test "a grant expires, even if the server is down at the time" with scenarios {
  with_charity(() => {
    vi = granted("vi")
    wait(48h - 1s)
    expect vi.fetch().status() == 200 and vi.grant().text_at("status") == "live"

    is_down = each(false, true)
    if is_down { kill() }
    wait(1s)
    if is_down { start([]) }
    expect vi.fetch().status() == 401 and vi.grant().text_at("status") == "expired"
  })
}

test "an expired grant stays withdrawn if the clock is set back" with scenarios {
  with_charity(() => {
    vi = granted("vi")
    wait(49h)
    move_clock(-24h)
    expect vi.fetch().status() == 401
  })
}

test "ending a task withdraws its grant alone, and keeps its log" with scenarios {
  with_charity(() => {
    (vi, wu) = (granted("vi"), granted("wu"))
    _ = vi.fetch()
    for _ in 0..2 { expect vi.end().text_at("status") == "ended" }

    expect vi.fetch().status() == 401 and wu.fetch().status() == 200
    expect vi.client.get("/my-grant").status() == 401
    expect steward().get("/grants/{vi.grant_id}/fetches").int_at("fetches.size") == 1

    page = steward().get("/grants?limit=1")
    expect page.text_at("grants.0.volunteer") == "wu"
    expect steward().get("/grants?from={page.text_at("next")}").text_at("grants.0.status")
      == "ended"
  })
}
