// When a column shows less, whoever saw it or could read it from their rows is listed.
import json
import tasks
import server/scenarios { kill, start, wait }
import ./charity { cases_in, with_charity, with_five_cases }
import ./driver {
  cases_matching, column_of, expect_recalled, fetchers, grant_request, granted, leaving_out, load,
  mark, naming, steward,
}

test "a column that becomes sensitive is recalled from the slices that showed it" with scenarios {
  with_charity(() => {
    (vi, wu) = (granted("vi"), granted("wu", `{"table":"clients"}`))
    for volunteer in [vi, wu] { _ = volunteer.fetch() }

    marked =
      mark("cases", each(`{"status":"replace"}`, `{"status":"drop"}`, `{"status":"unclassified"}`))
    expect marked.json_at("recall.sensitive_columns") == `["cases.status"]`
    expect fetchers(marked, "recall.fetched_by") == ["vi"]

    wait(5s)
    expect vi.grant().int_at("version") == 2 and wu.grant().int_at("version") == 1
    expect vi.fetch().int_at("tables.cases.rows.size") == 2 and not vi.fetch().contains("lost")
  })
}

test "a recall lists those who saw more than is now allowed, and showing more recalls nothing"
    with scenarios {
  with_charity(() => {
    _ = granted("early").fetch()
    _ = mark("clients", `{"town":"replace"}`)
    late = granted("late")
    _ = late.fetch()
    expect not mark("clients", `{"town":"keep","health":"replace"}`).contains("recall")
    expect fetchers(mark("clients", `{"town":"replace"}`), "recall.fetched_by") == ["early"]
    expect fetchers(mark("clients", `{"town":"drop"}`), "recall.fetched_by") == ["early", "late"]
    expect late.fetch().contains("health")
  })
}

test "replacing a shifted date recalls it, and shifting it again doesn't" with scenarios {
  with_charity(() => {
    vi = granted("vi")
    expect vi.fetch().int_at("version") == 1

    marked = mark("clients", `{"born":"replace"}`)
    expect marked.json_at("recall.sensitive_columns") == `["clients.born"]`
    expect fetchers(marked, "recall.fetched_by") == ["vi"] and vi.fetch().int_at("version") == 2

    _ = granted("wu").fetch()
    shifted = mark("clients", `{"born":"shift"}`)
    expect shifted.status() == 200 and not shifted.contains("recall")
    expect mark("clients", `{"born":"keep"}`).status() == 400

    // Wu has only seen it replaced.
    expect fetchers(mark("clients", `{"born":"replace"}`), "recall.fetched_by") == ["vi"]
    expect fetchers(mark("clients", `{"born":"drop"}`), "recall.fetched_by") == ["vi", "wu"]
  })
}

test "dropping a key withdraws the references to it, and the rows that they brought"
    with scenarios {
  with_charity(() => {
    vi = granted("vi")
    expect mark("clients", `{"id":"drop"}`).json_at("recall.sensitive_columns")
      == `["cases.client","clients.id"]`
    expect vi.fetch().contains("lost") and not vi.fetch().contains("client")
  })
}

test "a grant that matches on two columns needs both, and is recalled if either becomes sensitive"
    with scenarios {
  with_charity(() => {
    _ = mark("cases", `{"ref":"keep"}`)
    neither = `{"table":"cases","matching":{"status":"won","ref":"H-002"}}`
    expect steward().post("/grants", grant_request("vi", neither)).text_at("error") == "empty_slice"

    _ = load("cases", `[{"ref":"H-003","client":2,"status":"won"}]`)
    vi = granted("vi", `{"table":"cases","matching":{"status":"won","ref":"H-003"}}`)
    slice = vi.fetch()
    expect slice.int_at("tables.cases.rows.size") == 1 and slice.contains("H-003")

    marked = mark("cases", each(`{"status":"replace"}`, `{"ref":"replace"}`))
    expect fetchers(marked, "recall.fetched_by") == ["vi"]
    expect vi.fetch().json_at("tables") == `{}`
  })
}

test "a recall rebuilds a slice that it empties, even one that never showed the column"
    with scenarios {
  with_five_cases(() => {
    slice = naming(`["H-5"],"matching":{"client.town":"Hull"}`)
    (vi, gone) = (granted("vi", slice), granted("gone", slice))
    _ = gone.end()
    expect cases_in(vi.fetch()) == "H-5" and not vi.fetch().contains("town")

    marked = mark("clients", `{"town":"replace"}`)
    expect marked.json_at("recall.rebuilt") == json.encode([vi.grant_id])
    expect fetchers(marked, "recall.fetched_by") == ["vi"]
    wait(5s)
    expect vi.grant().int_at("version") == 2 and vi.grant().json_at("rows") == `{}`
    expect mark("clients", `{"town":"drop"}`).json_at("recall.rebuilt")
      == json.encode([vi.grant_id])
  })
}

const with_asthma = `{"client.health":"asthma"},"without":["clients.health"]`

test "whoever fetched rows that a left-out column picked is listed each time that it shows less"
    with scenarios {
  with_five_cases(() => {
    _ = mark("clients", `{"health":"keep"}`)
    (a, b) = (granted("a", cases_matching(with_asthma)), granted("b", cases_matching(with_asthma)))
    c = granted("c", leaving_out(`["clients.health"]`))
    expect a.fetch().status() == 200 and b.preview().status() == 200
    untouched = c.fetch()

    for new in ["replace", "drop"] {
      marked = mark("clients", json.object().put("health", new).finish())
      expect_recalled(marked, [a, b], ["a"])
      expect marked.json_at("recall.fetched_by.0.versions") == "[1]"
      expect marked.int_at("recall.fetched_by.0.fetches") == 1
      expect c.fetch().body == untouched.body and a.fetch().json_at("tables") == `{}`
    }
  })
}

test "an ended grant is listed for each left-out column that picked its rows" with scenarios {
  with_five_cases(() => {
    _ = mark("clients", `{"health":"keep"}`)
    both = `{"client.health":"asthma","status":"won"},"without":["clients.health","cases.status"]`
    vi = granted("vi", cases_matching(both))
    _ = vi.fetch()
    _ = vi.end()
    expect_recalled(mark("clients", `{"health":"drop"}`), [], ["vi"])

    kill()
    start([])
    expect_recalled(mark("cases", `{"status":"drop"}`), [], ["vi"])
  })
}

test "a left-out column lists nobody while its condition is still allowed" with scenarios {
  with_five_cases(() => {
    vi = granted("vi", cases_matching(`{"closed":null},"without":["cases.closed"]`))
    _ = vi.fetch()
    expect_recalled(mark("cases", `{"closed":"replace"}`), [], [])
    expect_recalled(mark("cases", `{"closed":"drop"}`), [vi], ["vi"])
  })
}

test "a left-out reference is recalled from the slices that had a row of its table" with scenarios {
  with_five_cases(() => {
    a = granted("a", leaving_out(`["cases.client"]`, `["H-3"]`))
    b = granted("b", leaving_out(`["clients.id"]`, `["H-3"]`))
    c = granted("c", `{"table":"clients","keys":[2],"without":["cases.client"]}`)
    for volunteer in [a, b] {
      expect volunteer.fetch().int_at("tables.clients.rows.size") == 1
    }

    untouched = c.fetch()

    expect_recalled(mark("cases", `{"client":"drop"}`), [a, b], ["a", "b"])
    for slice in [a.fetch(), b.fetch()] {
      expect column_of(slice, "cases", "status") == [`"open"`] and not slice.contains("clients")
    }

    expect c.fetch().body == untouched.body
  })
}

test "a left-out reference is recalled even if its row wasn't shown, or it was withheld then"
    with scenarios {
  with_five_cases(() => {
    columns = ["ref", "client", "status", "owed", "opened", "closed"].map(name => "cases.{name}")
    unshown = granted("unshown", leaving_out(json.encode(columns)))
    expect not unshown.fetch().contains("cases")
    expect_recalled(mark("cases", `{"client":"drop"}`), [unshown], ["unshown"])

    late = granted("late", leaving_out(`["cases.client"]`))
    expect not late.fetch().contains("client")
    _ = mark("cases", `{"client":"replace"}`)
    expect_recalled(mark("cases", `{"client":"drop"}`), [unshown, late], ["unshown", "late"])
  })
}

test "whoever gets rows while the left-out column that picked them is dropped is listed"
    with scenarios {
  with_five_cases(() => {
    _ = mark("clients", `{"health":"keep"}`)
    slice = cases_matching(with_asthma)
    (vi, wu) = (granted("vi", slice), granted("wu", slice))
    replies = simulate(only: [], () => tasks.map_index(3, at => match at {
      0 => vi.fetch()
      1 => mark("clients", `{"health":"drop"}`)
      else => wu.fetch()
    }))

    listed = fetchers(replies[1], "recall.fetched_by")
    expect replies[0].contains("won") == listed.has("vi")
    expect replies[2].contains("won") == listed.has("wu")
  })
}
