// These tests run the real server on a simulated network, disk and clock.
import server/scenarios { Reply, TestClient, anonymous, as_user, kill, start }

const steward_token = "a-long-token-for-the-steward"

fn with_server(scene: fn()) {
  scenarios.run(main, settings: ["STEWARD_TOKENS=sam:{steward_token}"], scene)
}

fn steward() -> TestClient {
  as_user("sam").with_header("authorization", "Bearer {steward_token}")
}

const clients_table = `
  {"name":"clients","key":"id","columns":[
    {"name":"id","type":"integer"},
    {"name":"name","type":"text"},
    {"name":"born","type":"date"},
    {"name":"town","type":"text"},
    {"name":"health","type":"text"}]}
  `

test "only a steward declares a table, and it outlasts a crash" with scenarios {
  with_server(() => {
    expect anonymous().post("/tables", clients_table).status() == 401
    expect steward().post("/tables", clients_table).text_at("columns.2.type") == "date"

    kill()
    start([])
    expect steward().post("/tables", clients_table).status() == 409
  })
}

fn mark(table: Str, marks: Str) -> Reply {
  steward().patch("/tables/{table}/marks", "\{\"marks\":{marks}}")
}

test "a column is unclassified until it's marked, even one that's added later" with scenarios {
  with_server(() => {
    expect steward().post("/tables", clients_table).text_at("columns.1.mark") == "unclassified"
    expect mark("clients", `{"name":"replace"}`).text_at("columns.1.released_as") == "replaced"

    added = steward().post("/tables/clients/columns", `{"name":"phone","type":"text"}`)
    expect added.text_at("columns.5.mark") == "unclassified"
    expect added.json_at("columns.5.released_as") == "null"
    expect steward().post("/tables/clients/columns", `{"name":"phone","type":"text"}`).status()
      == 400
    expect steward().post("/tables/nobody/columns", `{"name":"phone","type":"text"}`).status()
      == 404
  })
}

test "a mark has to suit its column, or none of the request's marks is saved" with scenarios {
  with_server(() => {
    _ = steward().post("/tables", clients_table)
    expect mark("clients", `{"town":"keep","born":"keep"}`).text_at("message")
      == "born: a column of type date can't be marked keep"
    expect mark("clients", `{"town":"shift"}`).status() == 400
    expect mark("clients", `{"twon":"keep"}`).text_at("field") == "twon"
    expect mark("nobody", `{}`).status() == 404
    expect steward().get("/tables").text_at("tables.0.columns.3.mark") == "unclassified"
  })
}
