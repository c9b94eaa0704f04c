fn id_column() -> Column { Column { name: "id", kind: :integer } }

fn with_clients() -> Schema {
  Map.of_pairs([("clients", Table { columns: [id_column()], key_position: 0 })])
}

// Returns why a table of cases with this second column is refused, or "" if it isn't.
fn refusal(key: Str, column: Column) -> Text {
  _ = new_table(with_clients(), "cases", key, [id_column(), column]) catch e {
    return e.public_message()
  }

  ""
}

test "a reference names its own or an earlier table, and has the type of its key" {
  expect refusal("id", Column { name: "a", kind: :integer, references: "clients" }) == ""
  expect refusal("id", Column { name: "a", kind: :integer, references: "cases" }) == ""
  expect refusal("id", Column { name: "a", kind: :integer, references: "courts" })
    == "a: refers to an unknown table"
  expect refusal("id", Column { name: "a", kind: :text, references: "clients" })
    == "a: must have the type of the key that it refers to"
}

test "a key is a text or an integer column, which may refer to another table" {
  expect refusal("a", Column { name: "a", kind: :integer, references: "clients" }) == ""
  expect refusal("a", Column { name: "a", kind: :integer, references: "cases" })
    == "key: can't refer to its own table"
  expect refusal("a", Column { name: "a", kind: :date })
    == "key: must be a text or an integer column"
  expect refusal("b", Column { name: "a", kind: :text }) == "key: must name one of the columns"
}

test "two columns can't share a name" {
  expect refusal("id", id_column()) == "id: is declared twice"
}

fn reference_shown_as(key_mark: Mark, own_mark: Mark) -> Treatment? {
  var tables = with_clients()
  edit clients = tables.get("clients") else panic("it's there")
  clients.mark("id", key_mark)
  treatment(tables, Column { name: "a", kind: :integer, references: "clients", mark: own_mark })
}

test "a reference is shown as its key is, or not at all" {
  expect reference_shown_as(:keep, :keep) == :kept
  expect reference_shown_as(:replace, each(:keep, :replace)) == :replaced
  expect reference_shown_as(:keep, :replace) is none
  expect reference_shown_as(each(:drop, :unclassified), each(:keep, :replace)) is none
  expect reference_shown_as(each(:keep, :replace), each(:drop, :unclassified)) is none
}
