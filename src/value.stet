// What a column can hold, and how that's read from JSON.
import json
import time { Date }

pub type Kind = text | integer | number | boolean | date

// A placeholder such as 1900-01-01 or 9999-12-31 is refused, since anyone who saw it shifted could
// work out the shift, and then every real date.
pub type RealDate = Date where 1901 <= it.year <= 2199

// A number is kept as it was written, so it's never rounded. `time_of_day` is what follows the date
// in a timestamp, such as "T09:30:00+01:00", and is empty for a plain date.
pub type Value =
  | null
  | text(Text)
  | integer(Int)
  | number(Text)
  | boolean(Bool)
  | date(day: RealDate, time_of_day: Text)

pub spec fn Value.is_of(self, kind: Kind) -> Bool {
  match self {
    :null => true
    :text(_) => kind is :text
    :integer(_) => kind is :integer
    :number(_) => kind is :number
    :boolean(_) => kind is :boolean
    :date(_, _) => kind is :date
  }
}

// Returns none if the JSON isn't null or a value of this kind. Requests are read through cell.stet,
// which knows the column too.
pub fn read(node: json.Node, kind: Kind) -> Value? {
  claim if result is some(found) { found.is_of(kind) }

  match (node.value(), kind) {
    (:null, _) => Value.null
    (:text(text), :text) => Value.text(text)
    (:number(digits), :integer) => Value.integer(try digits.to_int())
    (:number(digits), :number) => Value.number(digits)
    (:bool(flag), :boolean) => Value.boolean(flag)
    (:text(text), :date) => read_date(text)
    else => none
  }
}

fn read_date(text: Str) -> Value? {
  date_part = text.first_bytes(10)
  day = try RealDate.of(try Date.parse(date_part))
  if text != date_part and time.parse(text) is none { return none }
  Value.date(day, text[date_part.size..])
}

// Like `==`, but 10.5 is the same as 10.50.
pub fn Value.is_same(self, other: Value) -> Bool {
  if self is :number(own) and other is :number(others) and own != others {
    return as_number(own).compare(as_number(others)) == 0
  }

  self == other
}

// Only integers, numbers and dates have an order, so this is false of any others, and of null. A
// date goes by its day as it was loaded, whatever its time and offset.
pub fn Value.is_at_most(self, other: Value) -> Bool {
  match (self, other) {
    (:integer(own), :integer(others)) => own <= others
    (:number(own), :number(others)) => as_number(own).compare(as_number(others)) is some(-1 | 0)
    (:date(own, _), :date(others, _)) => own <= others
    else => false
  }
}

// Whether `is_at_most` can compare this with others of its kind.
pub fn Value.has_order(self) -> Bool {
  match self {
    :integer(_) | :date(_, _) => true
    // A number whose exponent has over 15 digits can't be compared, even with itself.
    :number(digits) => as_number(digits).compare(as_number(digits)) is not none
    :null | :text(_) | :boolean(_) => false
  }
}

fn as_number(digits: Str) -> json.Number {
  json.Number.of(digits) else panic("a number was read from JSON")
}

// What `read` accepts for each kind, in words for an error.
pub table expected(kind: Kind) -> Literal {
  :text    => "a string"
  :integer => "a whole number that fits in 64 bits"
  :number  => "a number"
  :boolean => "true or false"
  :date    => "a date or an RFC 3339 time in the years 1901 to 2199 (send null for a placeholder)"
}

pub fn Value.json(self) -> Text {
  match self {
    :null => "null"
    :text(text) => json.quote(text)
    :integer(number) => "{number}"
    :number(digits) => digits
    :boolean(flag) => "{flag}"
    :date(day, time_of_day) => json.quote("{day}{time_of_day}")
  }
}
