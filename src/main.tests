// A scene runs the real server on a simulated network, disk and clock. scenes/ has a file of them
// for each rule, and those here are about the server as a whole.
import json
import server/access_test { Customer }
import server/request_search
import server/scenarios { anonymous }
import ./scenes/charity { with_charity }
import ./scenes/driver { granted, load, mark, steward, steward_token }

pub fn with_server(scene: fn()) { with_files([], scene) }

pub fn with_files(files: [(Str, [u8])], scene: fn()) {
  scenarios.run(main, settings: ["STEWARD_TOKENS=sam:{steward_token}"], files: files, scene)
}

test "the health check needs no token" with scenarios {
  with_server(() => { expect anonymous().get("/healthz").status() == 200 })
}

// A customer is a volunteer, with a client of their own. The steward's requests here also show the
// next two tests how to use each route. There are no `leavers`, who would share the customer's
// records, since each token is a grant of its own. scenes/grants.tests has withdrawn ones.
fn set_up_volunteer(name: Str) -> Customer {
  columns = [("id", "text"), ("fee", "number"), ("won", "boolean"), ("opened", "date")].map(
    ((column, kind)) => {
      json.object().put("name", column).put("type", kind).finish_raw()
    }
  )

  _ = steward().post(
    "/tables",
    json.object().put("name", name).put("key", "id").put("columns", columns).finish(),
  )
  for column in [
    `{"name":"town","type":"text"}`,
    `{"name":"costs","type":"number"}`,
    `{"name":"appealed","type":"boolean"}`,
    `{"name":"closed","type":"date"}`,
    "\{\"name\":\"follows\",\"type\":\"text\",\"references\":\"{name}\"}",
  ] {
    _ = steward().post("/tables/{name}/columns", column)
  }

  for marks in [`{"id":"replace"}`, `{"id":"keep","town":"keep"}`, `{"opened":"shift"}`] {
    _ = mark(name, marks)
  }

  _ = load(name, "[\{\"id\":\"{name}\",\"town\":\"{name}\"},\{\"id\":\"leaving\"}]")

  matching = json.object().put("town", name).put("id", name)
  slice = json.object().put("table", name).object("matching", matching).finish()
  named = json.object().put("table", name).put("keys", [Text(name)]).finish()
  (volunteer, spare) = (granted(name, slice), granted("{name} spare", slice))
  _ = granted("{name} named", named)
  narrow = json.object().put("table", name).put("without", ["{name}.town"]).finish()
  _ = granted("{name} narrow", narrow)
  _ = volunteer.fetch()
  for side in ["real", "shown"] {
    _ = volunteer.look_up(json.object().put("table", name).put(side, name).finish())
  }

  _ = spare.end()
  _ = steward().post("/opt-outs", json.object().put("table", name).put("key", "leaving").finish())
  Customer {
    people: [volunteer.client],
    staff: [steward()],
    staff_only: ["/tables/*", "/grants/*", "/opt-outs", "/recalls"],
  }
}

test "a volunteer reaches nothing but their own slice" with scenarios {
  set_time_limit(5m)
  access_test.run(with_server, set_up_volunteer)
}

test "no sequence of requests breaks a rule" (seed: request_search.Seed) with scenarios {
  request_search.run(with_charity, seed, set_up_volunteer)
}
