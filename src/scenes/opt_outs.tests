// A client who opts out is never served again, and whoever fetched their rows is listed.
import json
import tasks
import server/scenarios { as_user, wait }
import ./charity { anns_case, bos_case, opt_out_ann, opt_out_bo, with_charity }
import ./driver {
  all_cases, column_of, expect_bad_field, fetchers, grant_request, granted, load, mark, naming,
  steward,
}

test "an opt-out rebuilds the affected slices, and lists who fetched them" with scenarios {
  with_charity(() => {
    (vi, idle) = (granted("vi"), granted("idle"))
    (gone, other) = (granted("gone"), granted("other", bos_case))
    for volunteer in [vi, gone, other] { _ = volunteer.fetch() }
    before = vi.fetch()
    _ = gone.end()

    recall = opt_out_ann()
    expect fetchers(recall) == ["vi", "gone"] and recall.int_at("fetched_by.0.fetches") == 2
    expect recall.json_at("rebuilt") == json.encode([vi.grant_id, idle.grant_id])
    expect steward().get("/recalls").json_at("recalls.0") == recall.body

    wait(5s)
    expect idle.grant().int_at("version") == 2 and idle.grant().int_at("rows.cases") == 1
    expect other.grant().int_at("version") == 1

    after = vi.fetch()
    expect not after.contains("Hull") and after.int_at("tables.cases.rows.size") == 1
    for table in ["cases", "clients"] {
      expect before.body.contains(after.json_at("tables.{table}.rows.0"))
    }

    // Vi's last fetch didn't have Ann in it.
    expect opt_out_ann().json_at("fetched_by") == recall.json_at("fetched_by")
  })
}

test "a volunteer can see that their slice has been rebuilt, without fetching it" with scenarios {
  with_charity(() => {
    vi = granted("vi")
    expect vi.client.get("/my-grant").int_at("version") == 1
    _ = opt_out_ann()
    wait(5s)
    expect vi.client.get("/my-grant").int_at("version") == 2 and vi.grant().int_at("fetches") == 0
    expect steward().get("/my-grant").status() == 403
      and steward().post("/slice", "").status() == 403
  })
}

test "neither a repeated request nor a reload brings back a client who opted out" with scenarios {
  with_charity(() => {
    repeating = granted("vi").client.with_header("idempotency-key", "k")
    expect repeating.post("/slice", "").contains("Hull")
    _ = opt_out_ann()
    _ = load("clients", `[{"id":1,"town":"Hull"}]`)
    again = repeating.post("/slice", "")
    expect again.contains("Leeds") and not again.contains("Hull")
    expect steward().post("/grants", grant_request("wu", anns_case)).status() == 409
  })
}

test "a case stays out when a reload takes away its link to a client who opted out" with scenarios {
  with_charity(() => {
    vi = granted("vi")
    _ = opt_out_ann()

    client = each("", `"client":null,`, `"client":2,`)
    expect load("cases", "[\{\"ref\":\"H-001\",{client}\"status\":\"won\"}]").status() == 200
    slice = vi.fetch()
    expect slice.int_at("tables.cases.rows.size") == 1 and slice.contains("lost")
    expect steward().post("/grants", grant_request("wu", anns_case)).status() == 409
  })
}

test "a recall lists an integer key as a text, and the same opt-out again makes a newer recall"
    with scenarios {
  with_charity(() => {
    first = opt_out_bo()
    expect first.text_at("by") == "sam"
    expect first.json_at("opted_out") == `{"table":"clients","key":"2"}`
    refused = steward().post("/opt-outs", first.json_at("opted_out"))
    expect_bad_field(refused, "key")

    second = opt_out_bo()
    expect second.text_at("id") != first.text_at("id")
    page = steward().get("/recalls?limit=1")
    expect page.json_at("recalls") == "[{second.body}]"
    expect steward().get("/recalls?limit=1&from={page.text_at("next")}").body
      == "\{\"recalls\":[{first.body}]}"

    for (limit, status) in [(200, 200), (0, 400), (201, 400)] {
      expect steward().get("/recalls?limit={limit}").status() == status
    }
  })
}

test "a case that lost its client before they opted out is recalled, but is still served"
    with scenarios {
  with_charity(() => {
    _ = mark("cases", `{"ref":"keep"}`)
    vi = granted("vi", naming(`["H-001"]`))
    _ = vi.fetch()
    wait(1m)
    _ = load("cases", `[{"ref":"H-001"}]`)

    recall = opt_out_ann()
    expect recall.json_at("rebuilt") == json.encode([vi.grant_id]) and fetchers(recall) == ["vi"]
    expect recall.json_at("fetched_by.0.versions") == "[1]"
    expect recall.int_at("fetched_by.0.fetches") == 1
    expect recall.text_at("fetched_by.0.last_fetched_at")
      == steward().get("/grants/{vi.grant_id}/fetches").text_at("fetches.0.at")

    slice = vi.fetch()
    expect slice.int_at("version") == 2 and column_of(slice, "cases", "ref") == [`"H-001"`]
    expect column_of(slice, "cases", "client") == ["null"]
    expect column_of(slice, "clients", "id").is_empty()
  })
}

test "a fetched case is recalled if it was the client's then, or is now" with scenarios {
  with_charity(() => {
    _ = mark("cases", `{"client":"drop"}`)
    for volunteer in [granted("then", anns_case), granted("now", bos_case)] {
      _ = volunteer.fetch()
    }

    _ = load("cases", `[{"ref":"H-001","client":2},{"ref":"H-002","client":1}]`)
    expect fetchers(opt_out_ann()) == ["then", "now"]
  })
}

test "a fetched case is recalled if it has come to lead to the client through cases that no slice had"
    with scenarios {
  with_charity(() => {
    _ = granted("vi", bos_case).fetch()
    chain = `
      [{"ref":"H-002","follows":"H-003"},{"ref":"H-003","follows":"H-004"},
        {"ref":"H-004","follows":"H-001"}]
      `
    expect load("cases", chain).status() == 200
    expect fetchers(opt_out_ann()) == ["vi"]
  })
}

test "a case is recalled for a client whose it was at just one fetch, under the version that was served"
    with scenarios {
  with_charity(() => {
    _ = mark("cases", `{"client":"drop"}`)
    vi = granted("vi", bos_case)
    for client in [2, 1, 2] {
      _ = load("cases", "[\{\"ref\":\"H-002\",\"client\":{client},\"status\":\"lost\"}]")
      expect vi.fetch().int_at("version") == 1
    }

    recall = opt_out_ann()
    expect recall.json_at("fetched_by.0.versions") == "[1]"
    expect recall.int_at("fetched_by.0.fetches") == 1
    expect steward().get("/grants/{vi.grant_id}/fetches").int_at("fetches.2.version") == 1

    marked = mark("cases", `{"status":"drop"}`)
    expect marked.json_at("recall.fetched_by.0.versions") == "[1]"
    expect marked.int_at("recall.fetched_by.0.fetches") == 3
    expect vi.fetch().int_at("version") == 2 and vi.grant().int_at("version") == 2
  })
}

test "whoever gets a client's rows while they opt out is listed" with scenarios {
  with_charity(() => {
    (vi, wu) = (granted("vi"), granted("wu"))
    replies = simulate(only: [], () => tasks.map_index(3, at => match at {
      0 => vi.fetch()
      1 => opt_out_ann()
      else => wu.fetch()
    }))

    listed = fetchers(replies[1])
    expect replies[0].contains("Hull") == listed.has("vi")
    expect replies[2].contains("Hull") == listed.has("wu")
  })
}

test "a grant that's made during an opt-out doesn't have the client" with scenarios {
  with_charity(() => {
    replies = simulate(only: [], () => tasks.map_index(2, at => {
      if at == 0 {
        steward().post("/grants", grant_request("vi", all_cases))
      } else {
        opt_out_ann()
      }
    }))

    slice = as_user("vi").with_login(replies[0]).post("/slice", "")
    expect slice.contains("Leeds") and not slice.contains("Hull")
  })
}

test "whatever fails, a served slice is logged and an acknowledged opt-out holds" with scenarios {
  set_time_limit(5m)
  with_charity(() => {
    vi = granted("vi")
    (served, opted_out) = simulate(() => {
      replies = (vi.fetch(), opt_out_ann())
      wait(1s)  // The slice is rebuilt in this time.
      replies
    })

    later = vi.fetch()
    if opted_out.end is :status(201) { expect not later.contains("Hull") }

    recall = opt_out_ann()
    if served.end is :status(200) {
      expect fetchers(recall) == ["vi"]
      for at in 0..later.int_at("tables.cases.rows.size") {
        expect served.body.contains(later.json_at("tables.cases.rows.{at}"))
      }
    }
  })
}
