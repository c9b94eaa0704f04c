import error
import ./sample { charity, mark, opt_out, row }

fn picked(records: Records, wanted: Str, seed: Int = 0) -> Task {
  var rng = random.new(seed)
  pick(records, json.decode<Wanted>(wanted), edit rng)
}

test "as many starting rows are picked as are wanted, match and fit" (seed: Int) {
  records = charity()
  expect picked(records, `{"table":"cases","starting_rows":2}`, seed).start_keys.size == 2
  expect picked(records, `{"table":"cases"}`, seed).start_keys.sorted() == ["1", "2", "3"]
  expect picked(records, `{"table":"cases","max_rows":2}`, seed).start_keys == ["3"]
  expect picked(records, `{"table":"clients","matching":{"town":"Hull"}}`, seed).start_keys == ["1"]
  expect picked(records, `{"table":"clients","matching":{"town":null}}`, seed).start_keys == ["2"]
}

test "any row may be picked" {
  records = charity()
  firsts = List.filled_by(40, seed => picked(records, `{"table":"cases"}`, seed).start_keys[0])
  expect Set.of(firsts).size == 3
}

test "a client who has opted out is neither picked nor gathered again" {
  var records = charity()
  task = picked(records, `{"table":"cases"}`)
  opt_out(edit records, 1)
  expect picked(records, `{"table":"cases"}`).start_keys == ["3"]
  expect task.gather(records).shown == Set.of([row("cases", 3), row("clients", 2)])
}

test "rows are matched only on a kept column, and only for as long as it's kept" {
  var records = charity()
  hidden = each(`{"health":"asthma"}`, `{"name":"Ann"}`)
  expect picked(records, "\{\"table\":\"clients\",\"matching\":{hidden}}") fails error.Error {
    status: 400,
    ..,
  }

  task = picked(records, `{"table":"clients","matching":{"town":"Hull"}}`)
  expect task.gather(records).shown.size == 1
  mark(edit records, "clients", "town", :replace)
  expect task.gather(records).shown.is_empty()
}
