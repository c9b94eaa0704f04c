// Invents values that look like real ones. Only a value's general look goes into what's invented.
import random { Rng }
import ./value { Value }

const max_code_bytes = 24
const consonants = "bdfghjklmnprstvz"
const vowels = "aeiou"

// `tries` is how many earlier suggestions were taken. Codes grow with it, so that short ones can't
// run out.
pub fn like(real: Value, tries: Int, edit rng: Rng) -> Value {
  match real {
    // Nine digits fit the 32-bit integer columns of a volunteer's own database.
    :integer(_) => :integer(rng.between(100_000_000, 999_999_999))
    :text(text) if is_email(text) => :text("{word(edit rng)}.{word(edit rng)}@example.org")
    :text(text) if is_code(text) => :text(code_like(text + "0".repeat(tries / 4), edit rng))
    :text(_) => :text("{name(edit rng)} {name(edit rng)}")
    :null | :number(_) | :boolean(_) | :date(_, _) => panic("only text and integers are replaced")
  }
}

fn is_email(text: Str) -> Bool { text.count("@") == 1 and not text.contains(" ") }

// A phone number, a postcode or a case number, for example.
fn is_code(text: Str) -> Bool {
  text.size <= max_code_bytes
    and text.bytes.any(byte => byte.is_digit())
    and text.bytes.all(byte => byte is '0'..='9' | 'A'..='Z' | ' ' | '-' | '/' | '+' | '(' | ')')
}

fn code_like(pattern: Str, edit rng: Rng) -> Text {
  var code = ""
  for byte in pattern.bytes {
    code.push_char(match byte {
      '0'..='9' => one_of("0123456789", edit rng)
      'A'..='Z' => one_of("ABCDEFGHIJKLMNOPQRSTUVWXYZ", edit rng)
      else => Char(byte)
    })
  }

  code
}

fn word(edit rng: Rng) -> Text {
  var letters = ""
  for _ in 0..rng.between(2, 3) {
    letters.push_char(one_of(consonants, edit rng))
    letters.push_char(one_of(vowels, edit rng))
  }

  letters
}

fn name(edit rng: Rng) -> Text {
  letters = word(edit rng)
  letters[..1].upper_ascii() + letters[1..]
}

fn one_of(letters: Str, edit rng: Rng) -> Char { Char(letters[rng.below(letters.size)]) }
