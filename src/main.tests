// These tests run the real server on a simulated network, disk and clock.
import server/scenarios { Reply, TestClient, anonymous, as_user, kill, start }

const steward_token = "a-long-token-for-the-steward"

fn with_server(scene: fn()) {
  scenarios.run(main, settings: ["STEWARD_TOKENS=sam:{steward_token}"], scene)
}

fn steward() -> TestClient {
  as_user("sam").with_header("authorization", "Bearer {steward_token}")
}

const clients_table = `
  {"name":"clients","key":"id","columns":[
    {"name":"id","type":"integer"},
    {"name":"name","type":"text"},
    {"name":"born","type":"date"},
    {"name":"town","type":"text"},
    {"name":"health","type":"text"}]}
  `

test "only a steward declares a table, and it outlasts a crash" with scenarios {
  with_server(() => {
    expect anonymous().post("/tables", clients_table).status() == 401
    expect steward().post("/tables", clients_table).text_at("columns.2.type") == "date"

    kill()
    start([])
    expect steward().post("/tables", clients_table).status() == 409
  })
}
