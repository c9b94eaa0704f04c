// Declaring tables, marking their columns and loading their rows.
import json
import server/scenarios { Reply, anonymous, kill, start }
import ../main { with_server }
import ./charity { add_notes, clients_table, with_charity, with_tables }
import ./driver { expect_bad_field, load, mark, steward }

test "only a steward declares a table, and it outlasts a crash" with scenarios {
  with_server(() => {
    expect anonymous().post("/tables", clients_table).status() == 401
    expect steward().post("/tables", clients_table).text_at("columns.2.type") == "date"

    kill()
    start([])
    expect steward().post("/tables", clients_table).status() == 409
  })
}

test "a column is unclassified until it's marked, even one that's added later" with scenarios {
  with_server(() => {
    expect steward().post("/tables", clients_table).text_at("columns.1.mark") == "unclassified"
    expect mark("clients", `{"name":"replace"}`).text_at("table.columns.1.released_as")
      == "replaced"

    added = steward().post("/tables/clients/columns", `{"name":"phone","type":"text"}`)
    expect added.text_at("columns.5.mark") == "unclassified"
    expect added.json_at("columns.5.released_as") == "null"
    expect steward().post("/tables/clients/columns", `{"name":"phone","type":"text"}`).status()
      == 400
    expect steward().post("/tables/nobody/columns", `{"name":"phone","type":"text"}`).status()
      == 404
  })
}

test "a mark has to suit its column, or none of the request's marks is saved" with scenarios {
  with_server(() => {
    _ = steward().post("/tables", clients_table)
    expect mark("clients", `{"town":"keep","born":"keep"}`).text_at("message")
      == "born: a column of type date can't be marked keep"
    expect mark("clients", `{"town":"shift"}`).status() == 400
    expect mark("clients", `{"twon":"keep"}`).text_at("field") == "twon"
    expect mark("nobody", `{}`).status() == 404
    expect steward().get("/tables").text_at("tables.0.columns.3.mark") == "unclassified"
  })
}

test "a batch is loaded whole or not at all, and never with a broken reference" with scenarios {
  with_tables(() => {
    expect load("clients", `[{"id":1},{"id":2}]`).int_at("rows") == 2
    expect load("clients", `[{"id":2,"town":"Hull"}]`).int_at("rows") == 2

    expect load("cases", `[{"ref":"a","client":1},{"ref":"b","client":3}]`).text_at("message")
      == "rows[1].client: refers to a row that isn't loaded"
    expect load("cases", `[]`).int_at("rows") == 0
    expect load("cases", `[{"ref":"a","follows":"b"},{"ref":"b","follows":"a"}]`).int_at("rows")
      == 2
  })
}

test "a bad row is refused by its position, and its values aren't repeated" with scenarios {
  with_server(() => {
    _ = steward().post("/tables", clients_table)
    for (rows, field) in [
      (`[{"id":1,"phone":"secret"}]`, "rows[0].phone"),
      (`[{"id":1,"born":"secret"}]`, "rows[0].born"),
      (`[{"id":"secret"}]`, "rows[0].id"),
      (`[{"name":"secret"}]`, "rows[0].id"),
      (`[{"id":1},{"id":1,"name":"secret"}]`, "rows[1]"),
      (`["secret"]`, "rows[0]"),
      ("[\{\"id\":1,\"name\":\"{"secret".repeat(6_000)}\"}]", "rows[0]"),
    ] {
      refused = load("clients", rows)
      expect refused.status() == 400 and refused.text_at("field") == field
      expect not refused.contains("secret")
    }
  })
}

fn notes_up_to(last: Size) -> Text {
  "[{List.filled_by(last, at => json.object().put("id", at + 1).finish()).join(",")}]"
}

test "a batch has at most 5,000 rows" with scenarios {
  set_time_limit(120s)
  with_charity(() => {
    add_notes()
    expect_bad_field(load("notes", notes_up_to(5_001)), "rows")
    expect load("notes", notes_up_to(5_000)).int_at("rows") == 5_000
  })
}

fn declare(name: Str, column_count: Size) -> Reply {
  columns = List.filled_by(column_count, at => {
    json.object().put("name", "c{at}").put("type", "text").finish_raw()
  })

  table = json.object().put("name", name).put("key", "c0").put("columns", columns)
  steward().post("/tables", table.finish())
}

test "there are at most 200 tables, of at most 100 columns" with scenarios {
  set_time_limit(120s)
  with_server(() => {
    expect_bad_field(declare("wide", 101), "columns")
    expect declare("wide", 100).status() == 201
    added = steward().post("/tables/wide/columns", `{"name":"more","type":"text"}`)
    expect_bad_field(added, "columns")

    for number in 0..199 { expect declare("t{number}", 1).status() == 201 }
    expect declare("more", 1).status() == 409
  })
}
