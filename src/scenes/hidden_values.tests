// Each scene is played in two worlds that differ in a hidden value, and a volunteer has to get the
// same replies in both.
import json
import server/scenarios { anonymous, wait }
import server/two_worlds
import ./charity { with_charity }
import ./driver { Volunteer, from_cases, granted, load, mark, steward }

// Tries the other routes that might tell two worlds apart.
fn pry(volunteer: Volunteer) {
  _ = volunteer.client.get("/my-grant")
  expect volunteer.client.post("/opt-outs", `{"table":"clients","key":9}`).status() == 403
  expect volunteer.look_up(`{"table":"clients","real":1}`, volunteer.client).status() == 403
  expect volunteer.look_up(`{"table":"clients","real":1}`, anonymous()).status() == 401
}

// Vi fetches a slice without the column `dropped`, and then one world loads `first` and the other
// loads `second`. This fails if she can tell which, then or after `town` is recalled.
fn expect_hidden(table: Str, dropped: Str, first: Str, second: Str, town_mark: Str = "replace") {
  two_worlds.run(with_charity, worlds => {
    _ = mark(table, json.object().put(dropped, "drop").finish())
    vi = granted("vi")
    _ = vi.fetch()
    _ = worlds.secretly_either(
      owner: steward(),
      outsiders: [vi.client, anonymous()],
      () => load(table, first),
      () => {
        // The owner has to see a difference, and no route shows a steward more than a count.
        _ = load("clients", `[{"id":9}]`)
        load(table, second)
      },
    )

    expect vi.fetch().int_at("tables.cases.rows.size") == 2
    _ = mark("clients", json.object().put("town", town_mark).finish())
    wait(5s)
    pry(vi)
    expect vi.fetch().int_at("tables.cases.rows.size") == 2
  })
}

test "a volunteer can't tell what's in a column that's dropped or unclassified" with scenarios {
  set_time_limit(5m)
  ann = `"id":1,"name":"Ann Price","town":"Hull"`

  // The last is a value that has a stand-in, from another column.
  secret = each(`"born":"1999-12-31"`, `"health":"asthma"`, `"health":"Bo Adeyemi"`)
  expect_hidden("clients", "born", "[\{{ann}}]", "[\{{ann},{secret}}]")
}

test "a volunteer can't tell that a withheld reference has changed" with scenarios {
  set_time_limit(5m)
  two_cases =
    `[{"ref":"H-003","client":2},{"ref":"H-002","client":2,"status":"lost","follows":null}]`
  expect_hidden("cases", "opened", two_cases, two_cases.replace("null", `"H-003"`))
}

// Both worlds get the same random numbers, so new stand-ins would be dealt to the swapped rows the
// other way round, which tells nothing when they're really random. slice.tests covers that case.
test "a volunteer can't tell which row has which dropped key" with scenarios {
  set_time_limit(5m)
  (anns, bos) = (`"client":1,"status":"won"`, `"client":2,"status":"lost"`)
  expect_hidden(
    "cases",
    "ref",
    "[\{\"ref\":\"H-001\",{anns}},\{\"ref\":\"H-002\",{bos}}]",
    "[\{\"ref\":\"H-002\",{anns}},\{\"ref\":\"H-001\",{bos}}]",
    town_mark: "drop",
  )
}

test "a volunteer can't tell what's in a column that's left out of their grant" with scenarios {
  set_time_limit(5m)
  two_worlds.run(with_charity, worlds => {
    vi = granted("vi", from_cases(`"without":["clients.name","clients.born","clients.town"]`))
    _ = vi.fetch()
    _ = worlds.secretly_either(
      owner: steward(),
      outsiders: [vi.client, anonymous()],
      () => load("clients", `[{"id":1,"name":"Ann Price","born":"1980-05-01","town":"Hull"}]`),
      () => load("clients", `[{"id":1,"name":"Ann Bell","town":"York"},{"id":9}]`),
    )

    expect vi.fetch().int_at("version") == 1
    pry(vi)
  })
}
