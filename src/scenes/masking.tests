// What a slice shows of each value: stand-ins, shifted dates and replaced days.
import json
import time
import server/scenarios { kill, start }
import ./charity { anns_case, with_charity, with_tables }
import ./driver { date_at, granted, load, mark }

test "a volunteer fetches a masked case with its client" with scenarios {
  with_charity(() => {
    slice = granted("vi", anns_case).fetch()
    (case, client) = ("tables.cases.rows.0", "tables.clients.rows.0")
    expect slice.int_at("tables.clients.rows.size") == 1
    expect slice.int_at("{case}.client") == slice.int_at("{client}.id")
    expect slice.text_at("{client}.town") == "Hull"
    expect time.days_between(date_at(slice, "{client}.born"), date_at(slice, "{case}.opened"))
      == 16_741
    expect slice.header("cache-control") == "no-store"
    for hidden in ["Ann Price", "H-001", "1980-05-01", "2026-03-02", "health", "follows", "Leeds"] {
      expect not slice.contains(hidden)
    }
  })
}

test "stand-ins outlast a crash and a reload, and another grant has its own" with scenarios {
  with_charity(() => {
    (vi, wu) = (granted("vi", anns_case), granted("wu", anns_case))
    first = vi.fetch()
    expect wu.fetch().json_at("tables.clients.rows.0.id")
      != first.json_at("tables.clients.rows.0.id")

    kill()
    start([])
    expect vi.fetch().body == first.body

    _ = load("clients", `[{"id":1,"name":"Ann Price","born":"1980-05-01","town":"York"}]`)
    expect vi.fetch().body
      == first.body.replace("Hull", "York").replace(`"version":1`, `"version":2`)
  })
}

test "a replaced day has one stand-in in every column, under its own time, and outlasts a crash"
    with scenarios {
  with_charity(() => {
    _ = mark("cases", `{"opened":"replace"}`)
    expect mark("clients", `{"born":"replace"}`).text_at("table.columns.2.released_as")
      == "replaced"
    _ = mark("clients", `{"id":"keep"}`)
    _ = mark("cases", `{"client":"keep"}`)
    vi = granted("vi", `{"table":"clients","matching":{"id":1},"including":["cases"]}`)

    // Vi's stand-ins for these days are drawn at a fetch, and Wu's as the grant is made.
    _ = load("cases", `[{"ref":"H-001","client":1,"opened":"1980-05-02"}]`)
    _ = load(
      "clients",
      `
        [{"id":1,"born":"1980-05-01"},{"id":2,"born":"1980-05-01T09:30:00+01:00"},
          {"id":3,"born":"1980-05-02"},{"id":4,"born":null}]
        `,
    )
    wu = granted("wu", `{"table":"clients","including":["cases"]}`)
    (vis, slice) = (vi.fetch(), wu.fetch())
    born = List.filled_by(3, at => slice.text_at("tables.clients.rows.{at}.born"))
    expect born[1] == "{born[0]}T09:30:00+01:00" and born[2] != born[0]
    expect born[0] != "1980-05-01" and born[2] != "1980-05-02"
    expect slice.json_at("tables.clients.rows.3.born") == "null"
    expect slice.text_at("tables.clients.columns.2.released_as") == "replaced"
    expect slice.json_at("tables.cases.rows").contains("\"opened\":\"{born[2]}\"")

    kill()
    start([])
    expect wu.fetch().body == slice.body and vi.fetch().body == vis.body
  })
}

test "knowing the shift gives a replaced date of birth only to within a year" with scenarios {
  with_tables(() => {
    _ = mark("clients", `{"id":"keep","born":"replace"}`)
    _ = mark("cases", `{"client":"keep","opened":"shift"}`)
    opened = time.Date.of(2026, 3, 2) else panic("it's a date")
    born = List.filled_by(400, id => opened.plus_days(-20_000 + 20 * id) else panic("it's a date"))
    clients = List.filled_by(400, id => json.object().put("id", id).put("born", born[id]).finish())
    cases = List.filled_by(400, id => {
      json.object().put("ref", "H-{id}").put("client", id).put("opened", opened).finish()
    })

    _ = load("clients", "[{clients.join(",")}]")
    _ = load("cases", "[{cases.join(",")}]")

    slice = granted("vi", `{"table":"cases","starting_rows":400,"max_rows":800}`).fetch()
    shift = time.days_between(date_at(slice, "tables.cases.rows.0.opened"), opened)
    expect shift > 0 and shift % 7 == 0
    expect slice.body.count("\"{slice.text_at("tables.cases.rows.0.opened")}\"") == 400

    distances = json.parse(slice.body).at("tables").at("clients").at("rows").items().map(row => {
      shown = time.Date.parse(row.at("born").text()) else panic("it isn't a date")
      time.days_between(born[row.at("id").int()], shown) + shift
    })

    expect distances.size == 400 and distances.all(days => days.abs() <= 365)
    expect Set.of(distances).size > 200
  })
}

test "a time of day is served as it was loaded, and a placeholder is shifted like any other day"
    with scenarios {
  with_charity(() => {
    _ = mark("cases", `{"ref":"keep"}`)
    opened = [
      ("2026-03-01", "T09:31:07.123456+01:00"),
      ("2016-12-31", "T23:59:60Z"),
      ("1970-01-01", ""),
    ]

    for at, (day, time_of_day) in opened {
      case = json.object().put("ref", "H-00{at + 1}").put("opened", day + time_of_day)
      expect load("cases", "[{case.finish()}]").status() == 200
    }

    slice = granted("vi").fetch()
    placeholder = time.Date.of(1970, 1, 1) else panic("it's a date")
    shift = time.days_between(date_at(slice, "tables.cases.rows.2.opened"), placeholder)
    expect shift % 7 == 0 and 4 <= shift / 7 <= 260
    for at, (day, time_of_day) in opened {
      moved = time.Date.parse(day)?.plus_days(-shift) else panic("it's a date")
      expect slice.text_at("tables.cases.rows.{at}.opened") == "{moved}{time_of_day}"
    }
  })
}
