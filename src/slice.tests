import random
import ./sample { charity, mark, row }

fn case_3(records: Records) -> Slice {
  var secrets = Disguise(4)
  ids = [row("cases", 3), row("clients", 1), row("clients", 2), row("notes", 1), row("notes", 2)]
  build(records, Set.of(ids), [], edit secrets)
}

fn Slice.column(self, table: Str, name: Str) -> List<Value> {
  masked = @tables.get(table) else return []
  at = masked.columns.find_where(released => released.column.name == name) else return []
  masked.rows.map(cells => cells[at]).filter(cell => cell is not :null)
}

test "each column is kept, replaced, shifted or left out, as it's marked" {
  slice = case_3(charity())
  expect slice.column("clients", "town") == [:text("Hull")]
  expect slice.column("cases", "opened") == [:text("2026-02-02T09:30:00+01:00")]
  expect not slice.json().contains(each("Ann", "health", "asthma", `"name":"text"`, "evicted"))
}

test "a name has the same stand-in in every table" {
  slice = case_3(charity())
  expect slice.column("clients", "name").size == 1
  expect slice.column("clients", "name") == slice.column("notes", "author")
}

test "a table that nobody has classified isn't named" {
  var records = charity()
  for column in ["id", "name", "town"] { mark(edit records, "clients", column, :unclassified) }
  expect not case_3(records).json().contains("client")
}

test "the check finds a reference to a missing row, a missing table and a missing key" {
  var tables = copy case_3(charity()).tables
  expect has_no_loose_reference(tables)

  edit clients = tables.get("clients") else panic("it's there")
  match each(0..3) {
    0 => _ = clients.rows.pop()
    1 => clients.key = none
    else => _ = tables.swap_remove("clients")
  }

  expect not has_no_loose_reference(tables)
}

test "a kept value is written just as it was sent" {
  (text, kind) = each(
    (`12345678901234567890.10`, Kind.number),
    (`-9223372036854775808`, Kind.integer),
    (`"a \"b\"\n"`, Kind.text),
    (`false`, Kind.boolean),
  )

  expect value.read(json.parse(text).root(), kind)?.json() == text
}

// Gives these keys to clients in the towns "a", "b" and so on, and masks them in that order.
fn clients_with_keys(keys: [Int], key_mark: marks.Mark, edit secrets: Disguise) -> Slice {
  var records = charity()
  mark(edit records, "clients", "id", key_mark)
  for at, key in keys {
    client = json.object().put("id", key).put("town", "abcdef"[at..at + 1]).put("name", "n{at % 2}")
    sample.load(edit records, "clients", "[{client.finish()}]")
  }

  build(records, Set.of(keys.sorted().map(key => row("clients", key))), [], edit secrets)
}

test "swapping the rows' withheld keys changes nothing in a slice" (seed: Int) {
  var secrets = Disguise(4), keys = [1, 2, 3, 10, 20, -7], rng = random.new(seed)
  key_mark: marks.Mark = each(:drop, :unclassified)
  first = clients_with_keys(keys, key_mark, edit secrets)
  rng.shuffle(edit keys)
  expect clients_with_keys(keys, key_mark, edit secrets).json() == first.json()
}

test "rows whose keys are replaced come in each order about as often" {
  var times_seen = Map<List<Value>, Int>()
  for _ in 0..600 {
    var secrets = Disguise(4)
    towns = clients_with_keys([1, 2, 3], :replace, edit secrets).column("clients", "town")
    times_seen.increment(towns)
  }

  expect times_seen.size == 6 and times_seen.all((_, times) => 60 <= times <= 140)
}

// Masks a client for each of `names`, with keys in that order. Returns their stand-ins, in the same
// order.
fn stand_ins_by_key(names: [Text], key_mark: marks.Mark) -> List<Text> {
  var records = charity(), secrets = Disguise(4)
  mark(edit records, "clients", "id", key_mark)
  clients = List.filled_by(
    names.size,
    at => json.object().put("id", 100 + at).put("name", names[at]).finish(),
  )
  sample.load(edit records, "clients", "[{clients.join(",")}]")

  _ = build(
    records,
    Set.of(List.filled_by(names.size, at => row("clients", 100 + at))),
    [],
    edit secrets,
  )
  names.map(name => secrets.stand_in(:text(name)).json())
}

test "when short codes run out, the longer ones don't all go to the highest dropped keys" {
  var longer_in_first_tenth = 0
  codes = List.filled_by(100, number => number.zero_pad(2))
  for _ in 0..50 {
    longer_in_first_tenth += stand_ins_by_key(codes, :drop)[..10]
      .count(code => code.size > `"00"`.size)
  }

  expect longer_in_first_tenth >= 10
}

// If the keys' order doesn't show, the lowest key's stand-in is ahead of the highest's as often as
// it's behind. The bound is five standard deviations.
test "no look of value gives stand-ins whose size or order follows the hidden keys" {
  pattern = each("#", "##", "+#", "A#", "Ann #", "ann#@example.com")
  key_mark: marks.Mark = each(:drop, :unclassified, :replace)
  var names = List.filled_by(10, digit => pattern.replace("#", "{digit}")), rng = random.new(1)
  var by_size = 0, by_order = 0
  for _ in 0..200 {
    rng.shuffle(edit names)
    stand_ins = stand_ins_by_key(names, key_mark)
    by_size += (stand_ins[0].size - stand_ins[9].size).sign()
    by_order += if stand_ins[0] < stand_ins[9] { 1 } else { -1 }
  }

  expect by_size.abs() <= 71 and by_order.abs() <= 71
}
