import clock { FakeRandom }

fn stand_in_text(real: Str, seed: u64) -> Text {
  var disguise = Disguise(4)
  with Random = FakeRandom { seed } {
    :text(invented) = disguise.stand_in(:text(real)) else panic("a text stays a text")
    invented
  }
}

test "a stand-in looks like the value, and has nothing else of it" (seed: u64) {
  expect stand_in_text("ann@price.example", seed).ends_with("@example.org")
  expect stand_in_text("Ann O'Brien-Price", seed) == stand_in_text("Zoë", seed)

  postcode = stand_in_text("HU1 2AB", seed)
  expect postcode.size == 7 and postcode[3] == ' ' and postcode[2].is_digit()
}

test "short codes don't run out of stand-ins, and each keeps its own" with Random = FakeRandom {} {
  Random.seed = u64(each(1..=20))
  var disguise = Disguise(4)
  reals = List.filled_by(200, number => Value.text("{number}"))
  first = reals.map(real => disguise.stand_in(real))
  expect Set.of(first).size == reals.size
  for at, real in reals {
    expect first[at] != real and disguise.stand_in(real) == first[at]
  }
}

test "a date moves back, and keeps its weekday" (day: RealDate, weeks_back: WeeksBack) {
  expect shifted(day, weeks_back) < day
  expect shifted(day, weeks_back).weekday() == day.weekday()
}
