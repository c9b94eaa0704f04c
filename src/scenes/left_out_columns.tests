// A column that's left out of a grant is never served under it. sensitive_columns.tests has more on
// when such a column is recalled.
import json
import tasks
import time
import server/scenarios { as_user, kill, start }
import ./charity { cases_in, five_cases, opt_out_ann, towns_in, with_five_cases }
import ./driver {
  cases_matching, column_of, columns_in, date_at, fetchers, grant_request, granted, leaving_out,
  load, mark, naming, recall_count, refusal, steward,
}

test "columns are left out of one grant's fetches and previews, and of no other's" with scenarios {
  with_five_cases(() => {
    _ = mark("clients", `{"born":"unclassified"}`)
    (tables, recalls) = (steward().get("/tables").body, recall_count())
    earlier = granted("xi", naming(`["H-1","H-3"]`))
    untouched = earlier.fetch()

    vi = granted("vi", leaving_out(`["cases.owed","clients.name"]`, `["H-1","H-3"]`))
    slice = vi.fetch()
    expect columns_in(slice, "cases") == "ref client status opened closed"
    expect columns_in(slice, "clients") == "id town" and towns_in(slice) == "Hull Leeds"
    statuses = column_of(slice, "cases", "status")
    expect statuses.sorted() == [`"open"`, `"won"`]
    won = "tables.cases.rows.{statuses.find(`"won"`) else panic("it's there")}"
    expect time.days_between(date_at(slice, "{won}.opened"), date_at(slice, "{won}.closed")) == 10
    for reply in [slice, vi.client.get("/my-grant")] {
      expect not reply.contains("owed") and not reply.contains("without")
    }

    expect vi.preview().body == slice.body
    kill()
    start([])
    expect vi.fetch().body == slice.body

    other = granted("wu", naming(`["H-1","H-3"]`)).fetch()
    expect cases_in(other) == "H-1 H-3" and columns_in(other, "clients") == "id name town"
    expect earlier.fetch().body == untouched.body
    expect steward().get("/tables").body == tables and recall_count() == recalls
  })
}

test "a repeated column is left out once, and an empty list leaves none out" with scenarios {
  with_five_cases(() => {
    _ = load("cases", `[{"ref":"H-5"}]`)
    for (without, columns) in [
      (`["cases.closed","cases.closed"]`, "ref client status owed opened"),
      (`[]`, "ref client status owed opened closed"),
    ] {
      slice = granted("vi", cases_matching("\{\"status\":\"won\"},\"without\":{without}")).fetch()
      expect cases_in(slice) == "H-1" and towns_in(slice) == "Hull"
      expect columns_in(slice, "cases") == columns
    }
  })
}

test "only declared columns can be left out, and the first that isn't one is named" with scenarios {
  with_five_cases(() => {
    for (without, at) in [
      (`["cases.owed","cases.fee","bills.total"]`, 1),
      (`["cases.owed","cases.owed","bills.total"]`, 2),
      (`["owed"]`, 0),
      (`["client.name"]`, 0),
      (`["cases.client.name"]`, 0),
      (`["cases"]`, 0),
      (`["cases."]`, 0),
      (`["Cases.owed"]`, 0),
      (`[""]`, 0),
    ] {
      // This comes before the 404 for a key that isn't loaded.
      for keys in [`["H-1"]`, `["H-9"]`] {
        expect refusal(leaving_out(without, keys)) == "400 bad_request slice.without[{at}]"
      }
    }

    for without in [`[7]`, `"cases.owed"`, `null`, `[null]`, `{}`, `[["cases.owed"]]`] {
      expect refusal(leaving_out(without)).starts_with("400")
    }

    expect steward().get("/grants").int_at("grants.size") == 0
  })
}

test "a left-out column stays out however it's marked later" with scenarios {
  with_five_cases(() => {
    (a, b) = (granted("a", leaving_out(`["clients.health"]`)), granted("b", naming(`["H-1"]`)))
    first = a.fetch()
    expect first.int_at("version") == 1 and b.fetch().int_at("version") == 1

    _ = mark("clients", `{"health":"keep"}`)
    expect a.fetch().body == first.body
    shown = b.fetch()
    expect shown.text_at("tables.clients.rows.0.health") == "asthma"
      and shown.int_at("version") == 2

    for later in ["replace", "drop", "keep"] {
      _ = mark("clients", json.object().put("health", later).finish())
      expect a.fetch().body == first.body
    }
  })
}

test "a left-out column that neither picks nor links rows raises no version and recalls nobody"
    with scenarios {
  with_five_cases(() => {
    (a, b) = (granted("a", leaving_out(`["cases.owed"]`)), granted("b", naming(`["H-1"]`)))
    expect a.fetch().int_at("version") == 1 and b.fetch().int_at("version") == 1

    _ = load("cases", five_cases.replace("9.5", "12"))
    expect a.fetch().int_at("version") == 1 and b.fetch().int_at("version") == 2

    marked = mark("cases", `{"owed":"drop"}`)
    expect marked.json_at("recall.rebuilt") == json.encode([b.grant_id])
    expect fetchers(marked, "recall.fetched_by") == ["b"]
    expect fetchers(opt_out_ann()).sorted() == ["a", "b"]
  })
}

test "a left-out key takes the references to it along, and can't be looked up" with scenarios {
  with_five_cases(() => {
    if each(false, true) {
      _ = mark("clients", `{"id":"keep"}`)
      _ = mark("cases", `{"client":"keep"}`)
    }

    vi = granted("vi", leaving_out(`["clients.id"]`, `["H-1","H-3"]`))
    slice = vi.fetch()
    expect columns_in(slice, "cases") == "ref status owed opened closed"
    expect columns_in(slice, "clients") == "name born town"
    expect cases_in(slice) == "H-1 H-3" and towns_in(slice) == "Hull Leeds"
    expect vi.look_up(`{"table":"clients","real":1}`).text_at("field") == "table"
    expect vi.look_up(`{"table":"cases","real":"H-1"}`).status() == 200

    payer = `{"name":"payer","type":"integer","references":"clients"}`
    _ = steward().post("/tables/cases/columns", payer)
    expect mark("cases", `{"payer":"keep"}`).status() == 200
    expect vi.fetch().body == slice.body
    expect fetchers(mark("clients", `{"id":"drop"}`), "recall.fetched_by") == ["vi"]
  })
}

const files_table = `
  {"name":"files","key":"case","columns":[
    {"name":"case","type":"text","references":"cases"},{"name":"shelf","type":"text"}]}
  `

const loans_table = `
  {"name":"loans","key":"id","columns":[
    {"name":"id","type":"integer"},{"name":"file","type":"text","references":"files"}]}
  `

test "a left-out key isn't served through a key that refers to it" with scenarios {
  with_five_cases(() => {
    for table in [files_table, loans_table] { _ = steward().post("/tables", table) }
    _ = mark("cases", `{"ref":"keep"}`)
    _ = mark("files", `{"case":"keep","shelf":"keep"}`)
    _ = mark("loans", `{"id":"keep","file":"keep"}`)
    _ = load("files", `[{"case":"H-1"}]`)
    _ = load("loans", `[{"id":1,"file":"H-1"}]`)

    vi = granted("vi", `{"table":"loans","without":["cases.ref"]}`)
    slice = vi.fetch()
    expect cases_in(slice) == "H-1" and not slice.contains("H-1")
    expect columns_in(slice, "files") == "shelf" and columns_in(slice, "loans") == "id"
    expect vi.look_up(`{"table":"files","real":"H-1"}`).status() == 400
    expect fetchers(mark("loans", `{"file":"drop"}`), "recall.fetched_by") == ["vi"]
  })
}

test "a table with no column left is omitted, and a grant with no table left is refused"
    with scenarios {
  with_five_cases(() => {
    clients = `"clients.id","clients.name","clients.born","clients.town"`
    vi = granted("vi", leaving_out("[{clients}]"))
    slice = vi.fetch()
    expect cases_in(slice) == "H-1" and not slice.contains("client")
    expect vi.grant().json_at("rows") == `{"cases":1}`

    cases = `"cases.ref","cases.status","cases.owed","cases.opened","cases.closed"`
    expect refusal(leaving_out("[{clients},{cases}]")) == "409 empty_slice"
    expect fetchers(opt_out_ann()) == ["vi"]
  })
}

test "a left-out reference brings the same rows, for as long as it's released" with scenarios {
  with_five_cases(() => {
    vi = granted("vi", leaving_out(`["cases.client"]`))
    first = vi.fetch()
    expect columns_in(first, "cases") == "ref status owed opened closed"
    expect towns_in(first) == "Hull"

    _ = load("cases", five_cases.replace(`"H-1","client":1`, `"H-1","client":2`))
    moved = vi.fetch()
    expect towns_in(moved) == "Leeds" and moved.int_at("version") == 2

    marked = mark("cases", `{"client":"drop"}`)
    expect marked.json_at("recall.rebuilt") == json.encode([vi.grant_id])
    expect marked.json_at("recall.fetched_by.0.versions") == "[1,2]"
    expect towns_in(vi.fetch()) == ""
  })
}

test "a left-out column may pick rows, for as long as the marks allow it" with scenarios {
  with_five_cases(() => {
    vi = granted("vi", cases_matching(`{"status":"won"},"without":["cases.status"]`))
    expect cases_in(vi.fetch()) == "H-1 H-5" and not vi.fetch().contains("won")

    marked = mark("cases", `{"status":"drop"}`)
    expect marked.json_at("recall.rebuilt") == json.encode([vi.grant_id])
    expect fetchers(marked, "recall.fetched_by") == ["vi"] and vi.fetch().json_at("tables") == `{}`
  })
}

test "a grant that's made during a mark and a fetch leaves its column out of just its own slice"
    with scenarios {
  with_five_cases(() => {
    wu = granted("wu", naming(`["H-1"]`))
    replies = simulate(only: [], () => tasks.map_index(3, at => match at {
      0 => steward().post("/grants", grant_request("vi", leaving_out(`["clients.health"]`)))
      1 => mark("clients", `{"health":"keep"}`)
      else => wu.fetch()
    }))

    slice = as_user("vi").with_login(replies[0]).post("/slice", "")
    expect columns_in(slice, "clients") == "id name born town" and slice.int_at("version") == 1
    expect replies[2].contains("asthma") == (replies[2].int_at("version") == 2)
    expect wu.fetch().contains("asthma")
  })
}
