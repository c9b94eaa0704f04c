fn stand_in_text(real: Str, seed: Int) -> Text {
  var disguise = Disguise(4), rng = random.new(seed)
  :text(invented) = disguise.stand_in(:text(real), edit rng) else panic("a text stays a text")
  invented
}

test "a stand-in looks like the value, and has nothing else of it" (seed: Int) {
  expect stand_in_text("ann@price.example", seed).ends_with("@example.org")
  expect stand_in_text("Ann O'Brien-Price", seed) == stand_in_text("Zoë", seed)

  postcode = stand_in_text("HU1 2AB", seed)
  expect postcode.size == 7 and postcode[3] == ' ' and postcode[2].is_digit()
}

test "short codes don't run out of stand-ins, and each keeps its own" {
  var disguise = Disguise(4), rng = random.new(each(0..20))
  reals = List.filled_by(200, number => Value.text("{number}"))
  first = reals.map(real => disguise.stand_in(real, edit rng))
  expect Set.of(first).size == reals.size
  for at, real in reals {
    expect first[at] != real and disguise.stand_in(real, edit rng) == first[at]
  }
}

test "a date moves back, and keeps its weekday" (day: RealDate, weeks_back: WeeksBack) {
  expect shifted(day, weeks_back) < day
  expect shifted(day, weeks_back).weekday() == day.weekday()
}
