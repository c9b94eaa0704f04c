import clock { FakeRandom }

fn stand_in_text(real: Str, seed: u64) -> Text {
  var disguise = Disguise(4)
  with Random = FakeRandom { seed } {
    :text(invented) = disguise.stand_in(:text(real)) else panic("a text stays a text")
    invented
  }
}

test "a stand-in looks like the value, and has nothing else of it" (seed: u64) {
  expect stand_in_text("ann@price.example", seed).ends_with("@example.org")
  expect stand_in_text("Ann O'Brien-Price", seed) == stand_in_text("Zoë", seed)

  postcode = stand_in_text("HU1 2AB", seed)
  expect postcode.size == 7 and postcode[3] == ' ' and postcode[2].is_digit()
}

test "short codes don't run out of stand-ins, and each keeps its own" with Random = FakeRandom {} {
  Random.seed = u64(each(1..=20))
  var disguise = Disguise(4)
  reals = List.filled_by(200, number => Value.text("{number}"))
  first = reals.map(real => disguise.stand_in(real))
  expect Set.of(first).size == reals.size
  for at, real in reals {
    expect first[at] != real and disguise.stand_in(real) == first[at]
  }
}

test "a date moves back, and keeps its weekday" (day: RealDate, weeks_back: WeeksBack) {
  expect shifted(day, weeks_back) < day
  expect shifted(day, weeks_back).weekday() == day.weekday()
}

fn day_after(first: Str, days: Int) -> RealDate {
  day = Date.parse(first)?.plus_days(days) else panic("it's a date")
  RealDate.of(day) else panic("it can be loaded")
}

test "a day's stand-in is drawn evenly from within a year of its shifted day, and is never itself"
    with Random = FakeRandom {} {
  day = day_after(each("1901-01-01", "1980-05-01", "2199-12-31"), 0)
  weeks_back: WeeksBack = each(4, 260)
  var times_drawn = Map<Int, Int>()
  for _ in 0..30_000 {
    var disguise = Disguise(weeks_back)
    times_drawn.increment(time.days_between(day, disguise.day_stand_in(day)))
  }

  expected = List.filled_by(731, at => at - 365 - 7 * weeks_back).filter(days => days != 0)
  expect times_drawn.keys().sorted() == expected
  expect times_drawn.all((_, times) => 10 <= times <= 80)  // The mean is 41.
}

test "days in a row keep their own stand-ins, which stray only from a range that's half taken"
    with Random = FakeRandom {} {
  Random.seed = u64(each(1..=3))
  first = each("1901-01-01", "2191-01-01")
  days = List.filled_by(3_000, at => day_after(first, at))
  var disguise = Disguise(52), drawn = List<Date>(), strays = 0
  for day in days {
    stand_in = disguise.day_stand_in(day)
    is_near = (time.days_between(stand_in, day) - 364).abs() <= 365
    if not is_near {
      strays += 1
      expect 2 * drawn.count(taken => (time.days_between(taken, day) - 364).abs() <= 365) >= 731
    }

    expect stand_in != day
    drawn.push(stand_in)
  }

  expect strays > 0 and Set.of(drawn).size == days.size
  expect days.map(day => disguise.day_stand_in(day)) == drawn
  expect disguise.stand_in_count() == days.size
}

test "a range is crowded once 366 of its 731 days are taken" {
  (first, taken) = (each(-366, -365, 0, 1), each(365, 366))
  days = List.filled_by(taken, at => (DayNumber(first + at), DayNumber(1_000 + at)))
  day_stand_ins = Map.of(days, ((stand_in, real)) => (real, stand_in))
  disguise = Disguise { weeks_back: 4, day_stand_ins, day_stands_for: Map.of_pairs(days) }
  expect disguise.is_crowded(0) == (taken == 366 and first is -365 | 0)
}

test "every day that can be loaded gets a stand-in, even in the order that crowds them most"
    with Random = FakeRandom {} {
  var disguise = Disguise(each(4, 260))
  drawn = List.filled_by(109_208, at => disguise.day_stand_in(day_after("1901-01-01", at)))
  expect Set.of(drawn).size == drawn.size
}
