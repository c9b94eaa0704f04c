// Invents values that look like real ones. Only a value's general look goes into what's invented.
//
// Every choice comes from Random. A volunteer could work out a seeded generator from its output,
// and so learn which suggestions were passed over, as one is if it's the real value.
import ./value { Value }

const max_code_bytes = 24
const consonants = "bdfghjklmnprstvz"
const vowels = "aeiou"

// `tries` is how many earlier suggestions were taken. Codes grow with it, so that short ones can't
// run out.
pub fn like(real: Value, tries: Int) -> Value {
  match real {
    // Nine digits fit the 32-bit integer columns of a volunteer's own database.
    :integer(_) => :integer(100_000_000 + Random.below(900_000_000))
    :text(text) if is_email(text) => :text("{word()}.{word()}@example.org")
    :text(text) if is_code(text) => :text(code_like(text + "0".repeat(tries / 4)))
    :text(_) => :text("{name()} {name()}")
    :null | :number(_) | :boolean(_) | :date(_, _) => panic("only text and integers have a look")
  }
}

fn is_email(text: Str) -> Bool { text.count("@") == 1 and not text.contains(" ") }

// A phone number, a postcode or a case number, for example.
fn is_code(text: Str) -> Bool {
  text.size <= max_code_bytes
    and text.bytes.any(byte => byte.is_digit())
    and text.bytes.all(byte => byte is '0'..='9' | 'A'..='Z' | ' ' | '-' | '/' | '+' | '(' | ')')
}

fn code_like(pattern: Str) -> Text {
  var code = ""
  for byte in pattern.bytes {
    code.push_char(match byte {
      '0'..='9' => one_of("0123456789")
      'A'..='Z' => one_of("ABCDEFGHIJKLMNOPQRSTUVWXYZ")
      else => Char(byte)
    })
  }

  code
}

fn word() -> Text {
  var letters = ""
  for _ in 0..2 + Random.below(2) {
    letters.push_char(one_of(consonants))
    letters.push_char(one_of(vowels))
  }

  letters
}

fn name() -> Text {
  letters = word()
  letters[..1].upper_ascii() + letters[1..]
}

fn one_of(letters: Str) -> Char { Char(letters[Random.below(letters.size)]) }
