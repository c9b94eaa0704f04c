// A load that links a row to an earlier opt-out recalls that row.
import json
import tasks
import server/scenarios { kill, start, wait }
import ./charity { add_notes, anns_case, bos_case, opt_out_ann, with_charity }
import ./driver { fetchers, granted, load, mark, recall_count, steward }

// Client 3 is a second record of Ann, which has no cases until the two are merged.
fn opt_out_duplicate() {
  _ = load("clients", `[{"id":3}]`)
  expect steward().post("/opt-outs", `{"table":"clients","key":3}`).status() == 201
}

const merged_cases = `
  [{"ref":"H-001","client":3,"status":"won"},{"ref":"H-002","client":2,"status":"lost"}]
  `

test "a load that links a case to an earlier opt-out recalls it, and only the first time"
    with scenarios {
  with_charity(() => {
    opt_out_duplicate()
    (a, b, c) = (granted("a", anns_case), granted("b", anns_case), granted("c", bos_case))
    for volunteer in [a, c] { _ = volunteer.fetch() }

    merged = load("cases", merged_cases)
    expect merged.json_at("recall.linked_to_opt_out") == `[{"table":"cases","key":"H-001"}]`
    expect merged.json_at("recall.rebuilt") == json.encode([a.grant_id, b.grant_id])
    expect fetchers(merged, "recall.fetched_by") == ["a"] and merged.int_at("rows") == 2
    expect steward().get("/recalls").json_at("recalls.0") == merged.json_at("recall")

    kill()
    start([])
    expect steward().get("/recalls").json_at("recalls.0") == merged.json_at("recall")
    wait(5s)
    expect b.grant().int_at("version") == 2 and c.grant().int_at("version") == 1

    for rows in [
      merged_cases,
      `[{"ref":"H-003","client":3,"status":"won"}]`,
      `[{"ref":"H-001","client":1,"status":"won"}]`,
    ] {
      loaded = load("cases", rows)
      expect loaded.status() == 200 and not loaded.contains("recall")
    }

    expect recall_count() == 2 and a.fetch().json_at("tables") == `{}`
  })
}

test "a linked case is recalled from an ended grant, which only had a note on it" with scenarios {
  with_charity(() => {
    opt_out_duplicate()
    add_notes()
    _ = mark("notes", `{"id":"replace","case":"unclassified"}`)
    _ = load("notes", `[{"id":2}]`)
    vi = granted("vi", `{"table":"notes","keys":[1]}`)
    expect not vi.fetch().contains("case")
    _ = vi.end()

    merged = load("cases", `[{"ref":"H-001","client":3,"status":"won"}]`)
    expect fetchers(merged, "recall.fetched_by") == ["vi"]
    expect merged.json_at("recall.rebuilt") == "[]"

    moved = load("notes", `[{"id":2,"case":"H-001"}]`)
    expect moved.json_at("recall.linked_to_opt_out") == `[{"table":"notes","key":"2"}]`
  })
}

test "a recall names each reloaded row that leads to the opt-out, even through a new or later one"
    with scenarios {
  with_charity(() => {
    _ = load("cases", `[{"ref":"H-004"},{"ref":"H-003","follows":"H-004"}]`)
    _ = granted("vi").fetch()
    _ = opt_out_ann()

    // H-003 is as it was, H-005 is new, H-001 was already kept out, and H-002 stays free.
    linked = load(
      "cases",
      `
        [{"ref":"H-004","follows":"H-005"},{"ref":"H-005","client":1},{"ref":"H-002","client":2},
          {"ref":"H-001","client":1,"follows":"H-004"},{"ref":"H-003","follows":"H-004"}]
        `,
    )
    expect linked.json_at("recall.linked_to_opt_out")
      == `[{"table":"cases","key":"H-004"},{"table":"cases","key":"H-003"}]`
    expect fetchers(linked, "recall.fetched_by") == ["vi"]
  })
}

test "a refused batch recalls nothing" with scenarios {
  with_charity(() => {
    opt_out_duplicate()
    vi = granted("vi", bos_case)
    before = vi.fetch()
    batch = `[{"ref":"H-002","client":3,"status":"lost"},{"ref":"H-003","client":99}]`
    expect load("cases", batch).status() == 400
    expect recall_count() == 1 and vi.fetch().body == before.body and before.contains("lost")
  })
}

test "whoever gets a case while it's linked to an opt-out is listed" with scenarios {
  with_charity(() => {
    opt_out_duplicate()
    (vi, wu) = (granted("vi"), granted("wu"))
    replies = simulate(only: [], () => tasks.map_index(3, at => match at {
      0 => vi.fetch()
      1 => load("cases", merged_cases)
      else => wu.fetch()
    }))

    listed = fetchers(replies[1], "recall.fetched_by")
    expect replies[0].contains("won") == listed.has("vi")
    expect replies[2].contains("won") == listed.has("wu")
  })
}
