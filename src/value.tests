fn accepts(text: Str, kind: Kind) -> Bool { read(json.parse(text).root(), kind) is not none }

test "any column takes null" { expect accepts("null", each(Kind.all)) }

test "an integer is whole, and fits" {
  expect accepts("-9223372036854775808", :integer)
  expect not accepts(each("1.5", "9223372036854775808", `"1"`), :integer)
}

test "a date is a real day, with or without a time, and not a placeholder" {
  expect accepts(each(`"1901-01-01"`, `"2199-12-31"`, `"2024-02-29T23:30:00+01:00"`), :date)
  expect not accepts(each(`"1900-01-01"`, `"9999-12-31"`, `"2023-02-29"`, `"2023-02-0é"`), :date)
  expect not accepts(`"2024-02-29 saw Ann Price"`, :date)
}

fn is_at_most(low: Str, high: Str, kind: Kind) -> Bool {
  (one, other) = (read(json.parse(low).root(), kind), read(json.parse(high).root(), kind))
  (one else panic("it's valid")).is_at_most(other else panic("it's valid"))
}

test "numbers are ordered by their exact values, and dates by the day that's written" {
  (low, high, kind) = each(
    ("9", "10", Kind.integer),
    ("-9223372036854775808", "9223372036854775807", Kind.integer),
    ("9.5", "1e1", Kind.number),
    ("10.5", "10.500000000000000001", Kind.number),
    (`"2026-03-31T23:30:00-05:00"`, `"2026-04-01T00:30:00+01:00"`, Kind.date),
  )

  expect is_at_most(low, high, kind) and not is_at_most(high, low, kind)
  expect is_at_most(low, low, kind)
  expect not is_at_most("null", high, kind) and not is_at_most(low, "null", kind)
}

test "a value has an order just if it can be compared" (found: Value) {
  is_json = found is not :number(digits) or json.Number.of(digits) is not none
  if is_json { expect found.has_order() == found.is_at_most(found) }
}

test "a number has an order unless its exponent has over 15 digits" {
  expect Value.number("1e999999999999999").has_order()
  expect not Value.number("1e9999999999999999").has_order()
}
