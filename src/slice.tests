import ./sample { charity, mark, row }

fn case_3(records: Records) -> Slice {
  var secrets = Disguise(4), rng = random.new(1)
  ids = [row("cases", 3), row("clients", 1), row("clients", 2), row("notes", 1), row("notes", 2)]
  build(records, Set.of(ids), edit secrets, edit rng)
}

fn Slice.column(self, table: Str, name: Str) -> List<Value> {
  masked = @tables.get(table) else return []
  at = masked.columns.find_where(released => released.column.name == name) else return []
  masked.rows.map(cells => cells[at]).filter(cell => cell is not :null)
}

test "each column is kept, replaced, shifted or left out, as it's marked" {
  slice = case_3(charity())
  expect slice.column("clients", "town") == [:text("Hull")]
  expect slice.column("cases", "opened") == [:text("2026-02-02T09:30:00+01:00")]
  expect not slice.json().contains(each("Ann", "health", "asthma", `"name":"text"`, "evicted"))
}

test "a name has the same stand-in in every table" {
  slice = case_3(charity())
  expect slice.column("clients", "name").size == 1
  expect slice.column("clients", "name") == slice.column("notes", "author")
}

test "a table that nobody has classified isn't named" {
  var records = charity()
  for column in ["id", "name", "town"] { mark(edit records, "clients", column, :unclassified) }
  expect not case_3(records).json().contains("client")
}

test "the check finds a reference to a missing row, a missing table and a missing key" {
  var tables = copy case_3(charity()).tables
  expect has_no_loose_reference(tables)

  edit clients = tables.get("clients") else panic("it's there")
  match each(0..3) {
    0 => _ = clients.rows.pop()
    1 => clients.key = none
    else => _ = tables.swap_remove("clients")
  }

  expect not has_no_loose_reference(tables)
}

test "a kept value is written just as it was sent" {
  (text, kind) = each(
    (`12345678901234567890.10`, Kind.number),
    (`-9223372036854775808`, Kind.integer),
    (`"a \"b\"\n"`, Kind.text),
    (`false`, Kind.boolean),
  )

  expect value.read(json.parse(text).root(), kind)?.json() == text
}
