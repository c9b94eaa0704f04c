fn accepts(text: Str, kind: Kind) -> Bool { read(json.parse(text).root(), kind) is not none }

test "any column takes null" { expect accepts("null", each(Kind.all)) }

test "an integer is whole, and fits" {
  expect accepts("-9223372036854775808", :integer)
  expect not accepts(each("1.5", "9223372036854775808", `"1"`), :integer)
}

test "a date is a real day, with or without a time, and not a placeholder" {
  expect accepts(each(`"1901-01-01"`, `"2199-12-31"`, `"2024-02-29T23:30:00+01:00"`), :date)
  expect not accepts(each(`"1900-01-01"`, `"9999-12-31"`, `"2023-02-29"`, `"2023-02-0é"`), :date)
  expect not accepts(`"2024-02-29 saw Ann Price"`, :date)
}
