// What the scenes share: the calls that a steward and a volunteer make, and ways to read a reply.
import json
import time
import server/scenarios { Reply, TestClient, as_user }

pub const steward_token = "a-long-token-for-the-steward"

pub fn steward() -> TestClient {
  as_user("sam").with_header("authorization", "Bearer {steward_token}")
}

pub fn mark(table: Str, marks: Str) -> Reply {
  steward().patch("/tables/{table}/marks", "\{\"marks\":{marks}}")
}

pub fn load(table: Str, rows: Str) -> Reply {
  steward().post("/tables/{table}/rows", "\{\"rows\":{rows}}")
}

pub fn recall_count() -> Int { steward().get("/recalls").int_at("recalls.size") }

pub const all_cases = `{"table":"cases"}`

pub fn from_cases(members: Str) -> Text { "\{\"table\":\"cases\",{members}}" }

pub fn cases_matching(matching: Str) -> Text { from_cases("\"matching\":{matching}") }

pub fn naming(keys: Str) -> Text { from_cases("\"keys\":{keys}") }

pub fn leaving_out(columns: Str, keys: Str = `["H-1"]`) -> Text {
  naming("{keys},\"without\":{columns}")
}

pub fn grant_request(name: Str, slice: Str) -> Text {
  "\{\"volunteer\":\"{name}\",\"task\":\"Fix the report\",\"hours\":48,\"slice\":{slice}}"
}

// The status, the code and any field of a grant's refusal.
pub fn refusal(slice: Str) -> Text {
  reply = steward().post("/grants", grant_request("vi", slice))
  field = json.parse(reply.body).at("field").opt_text() else ""
  "{reply.status()} {reply.text_at("error")} {field}".trim_end()
}

pub data Volunteer { client: TestClient, grant_id: Text }

pub fn granted(name: Str, slice: Str = all_cases) -> Volunteer {
  reply = steward().post("/grants", grant_request(name, slice))
  Volunteer { client: as_user(name).with_login(reply), grant_id: reply.text_at("id") }
}

pub fn Volunteer.fetch(self) -> Reply { @client.post("/slice", "") }

pub fn Volunteer.grant(self) -> Reply { steward().get("/grants/{@grant_id}") }

pub fn Volunteer.preview(self, caller: TestClient = steward()) -> Reply {
  caller.post("/grants/{@grant_id}/preview", "")
}

pub fn Volunteer.look_up(self, sought: Str, caller: TestClient = steward()) -> Reply {
  caller.post("/grants/{@grant_id}/look-up", sought)
}

pub fn Volunteer.end(self) -> Reply { steward().post("/grants/{@grant_id}/end", "") }

pub fn date_at(reply: Reply, path: Str) -> time.Date {
  time.Date.parse(reply.text_at(path)) else panic("it isn't a date")
}

// One column of a slice's table, as JSON, which is empty if the slice doesn't have the table.
pub fn column_of(slice: Reply, table: Str, column: Str) -> List<Text> {
  document = json.parse(slice.body)
  rows = document.at("tables").entries().first_where(it => it.name == table) else return []
  rows.value.at("rows").items().map(row => row.at(column).json())
}

// The names in a table's `columns`, which have to be just those that each of its rows has.
pub fn columns_in(slice: Reply, table: Str) -> Text {
  document = json.parse(slice.body)
  content = document.at("tables").at(table)
  names = content.at("columns").items().map(column => Text(column.at("name").text()))
  for row in content.at("rows").items() {
    expect row.entries().map(cell => Text(cell.name)) == names
  }

  names.join(" ")
}

pub fn fetchers(reply: Reply, path: Str = "fetched_by") -> List<Text> {
  List.filled_by(reply.int_at("{path}.size"), at => reply.text_at("{path}.{at}.volunteer"))
}

pub fn expect_recalled(marked: Reply, rebuilt: [Volunteer], fetched_by: [Text]) {
  expect marked.json_at("recall.rebuilt") == json.encode(rebuilt.map(it => it.grant_id))
  expect fetchers(marked, "recall.fetched_by") == fetched_by
}

pub fn expect_bad_field(refused: Reply, field: Str) {
  expect refused.status() == 400 and refused.text_at("field") == field
}
