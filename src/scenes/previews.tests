// A steward's previews and look-ups show just a live grant's slice, and aren't fetches.
import json
import tasks
import server/scenarios { Reply, anonymous, kill, start, wait }
import ./charity { cases_in, opt_out_bo, towns_in, with_five_cases }
import ./driver { column_of, fetchers, granted, load, mark, naming, steward }

test "a preview is what the next fetch gets, and isn't one" with scenarios {
  with_five_cases(() => {
    vi = granted("vi", naming(`["H-1","H-3"]`))
    previews = [vi.preview(), vi.preview()]
    expect cases_in(previews[0]) == "H-1 H-3" and previews[0].header("cache-control") == "no-store"
    expect vi.grant().int_at("fetches") == 0

    kill()
    start([])
    fetched = vi.fetch()
    expect previews.all(preview => preview.body == fetched.body)
    expect vi.preview(vi.client).status() == 403 and vi.preview(anonymous()).status() == 401
    expect steward().post("/grants/nobody/preview", "").status() == 404

    // The preview draws the new name's stand-in, and makes the next version.
    _ = load("clients", `[{"id":2,"name":"Bo Price","town":"Leeds"}]`)
    later = vi.preview()
    kill()
    start([])
    expect later.int_at("version") == 2 and vi.fetch().body == later.body
  })
}

test "a preview puts nobody in a recall, and even a repeated one follows an opt-out and an ending"
    with scenarios {
  with_five_cases(() => {
    vi = granted("vi", naming(`["H-1","H-3"]`))
    repeating = steward().with_header("idempotency-key", "k")
    expect cases_in(vi.preview(repeating)) == "H-1 H-3"

    recall = opt_out_bo()
    expect recall.json_at("rebuilt") == json.encode([vi.grant_id]) and fetchers(recall).is_empty()
    after = vi.preview(repeating)
    expect cases_in(after) == "H-1" and towns_in(after) == "Hull"

    if each(true, false) { _ = vi.end() } else { wait(48h) }
    for refused in [vi.preview(), vi.preview(repeating)] {
      expect refused.status() == 409 and refused.text_at("error") == "grant_ended"
    }
  })
}

fn shown_as(table: Str, key: Str) -> Text { "\{\"table\":\"{table}\",\"shown\":{key}}" }

// A column of the case that owes this much, as JSON.
fn of_case_owing(slice: Reply, owed: Str, column: Str) -> Text {
  at = column_of(slice, "cases", "owed").find(owed) else panic("it isn't in the slice")
  column_of(slice, "cases", column)[at]
}

const real_h3 = `{"table":"cases","real":"H-3"}`

test "a look-up goes both ways, for a row that's in the slice" with scenarios {
  with_five_cases(() => {
    vi = granted("vi", naming(`["H-1","H-3"]`))
    slice = vi.fetch()
    (ref, client) =
      (of_case_owing(slice, "100.50", "ref"), of_case_owing(slice, "100.50", "client"))
    for sought in [Text(real_h3), shown_as("cases", ref)] {
      expect vi.look_up(sought).body == "\{\"table\":\"cases\",\"real\":\"H-3\",\"shown\":{ref}}"
    }

    expect vi.look_up(`{"table":"clients","real":2}`).json_at("shown") == client
    expect vi.look_up(shown_as("clients", client)).json_at("real") == "2"
    expect vi.look_up(real_h3, vi.client).status() == 403 and vi.grant().int_at("fetches") == 1
    expect steward().post("/grants/nobody/look-up", real_h3).status() == 404

    for (sought, status) in [
      (`{"table":"cases","real":"H-2"}`, 404),
      (`{"table":"cases","real":"H-9"}`, 404),
      (`{"table":"cases","shown":"H-33"}`, 404),
      (`{"table":"clients","shown":2}`, 404),
      (`{"table":"clients","real":"2"}`, 400),
      (`{"table":"cases","real":null}`, 400),
      (`{"table":"cases","real":"H-\udce9"}`, 400),
      (`{"table":"cases","real":"H-3","shown":"H-3"}`, 400),
      (`{"table":"cases"}`, 400),
      (`{"table":"people","real":1}`, 400),
    ] {
      expect vi.look_up(sought).status() == status
    }

    // A name's stand-in isn't a key.
    name = column_of(slice, "clients", "name")[0]
    expect vi.look_up(shown_as("cases", name)).status() == 404

    _ = mark("cases", `{"ref":"keep"}`)
    expect vi.look_up(real_h3).text_at("shown") == "H-3"
    expect vi.look_up(shown_as("cases", ref)).status() == 404
    _ = mark("clients", `{"id":"drop"}`)
    withheld = vi.look_up(`{"table":"clients","real":2}`)
    expect withheld.status() == 400 and withheld.text_at("field") == "table"
  })
}

test "a look-up follows the records, and the stand-in that it gives is the one that's served"
    with scenarios {
  with_five_cases(() => {
    vi = granted("vi", naming(`["H-3"]`))
    _ = load("cases", `[{"ref":"H-3","client":3,"owed":100.50}]`)
    found = vi.look_up(`{"table":"clients","real":3}`)
    expect vi.look_up(`{"table":"clients","real":2}`).status() == 404

    kill()
    start([])
    expect found.json_at("shown") == of_case_owing(vi.fetch(), "100.50", "client")

    // The client is then behind a withheld reference, which isn't in the slice.
    _ = mark("cases", `{"client":"drop"}`)
    expect vi.look_up(`{"table":"clients","real":3}`).status() == 404
  })
}

test "a look-up puts nobody in a recall, and even a repeated one follows an opt-out and an ending"
    with scenarios {
  with_five_cases(() => {
    vi = granted("vi", naming(`["H-1","H-3"]`))
    repeating = steward().with_header("idempotency-key", "k")
    _ = vi.preview()
    ref = vi.look_up(real_h3, repeating).json_at("shown")

    recall = opt_out_bo()
    expect recall.json_at("rebuilt") == json.encode([vi.grant_id]) and fetchers(recall).is_empty()
    expect vi.look_up(real_h3, repeating).status() == 404
    expect vi.look_up(shown_as("cases", ref)).status() == 404

    if each(true, false) { _ = vi.end() } else { wait(48h) }
    for refused in [vi.look_up(`{"table":"cases","real":"H-1"}`), vi.look_up(real_h3, repeating)] {
      expect refused.status() == 409 and refused.text_at("error") == "grant_ended"
    }
  })
}

test "a preview, a look-up and a fetch at the same time agree on a new row's stand-in"
    with scenarios {
  with_five_cases(() => {
    vi = granted("vi", naming(`["H-3"]`))
    _ = load("cases", `[{"ref":"H-3","client":3,"owed":100.50}]`)
    replies = simulate(only: [], () => tasks.map_index(3, at => match at {
      0 => vi.preview()
      1 => vi.look_up(`{"table":"clients","real":3}`)
      else => vi.fetch()
    }))

    expect replies[0].body == replies[2].body and vi.grant().int_at("fetches") == 1
    expect replies[1].json_at("shown") == of_case_owing(replies[2], "100.50", "client")
  })
}
