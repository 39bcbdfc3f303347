// References, and the names of airfields and flights.
import ./lines { Refusal }

pub spec fn is_reference_byte(byte: u8) -> Bool {
  byte is 'a'..='z' | 'A'..='Z' | '0'..='9' | '/' | '-'
}

pub spec fn has_reference_form(word: [u8]) -> Bool {
  word is ['a'..='z' | 'A'..='Z', ..]
    and word[word.size - 1] is not '/' | '-'
    and (any byte in word { byte is '0'..='9' })
    and every byte in word { is_reference_byte(byte) }
}

pub spec fn is_in_capitals(word: [u8], capitals: [u8]) -> Bool {
  capitals.size == word.size and every at in 0..word.size { capitals[at] == word[at].upper_ascii() }
}

// Returns the word in upper case, if it has the form of a reference. A reference begins with a
// letter and has a digit, so that neither an ordinary word nor a quantity can be taken for one.
pub fn parse_reference(word: Str) -> Text? {
  claim (result is not none) == has_reference_form(word.bytes)
  claim if result is some(reference) { is_in_capitals(word.bytes, reference.bytes) }

  is_reference = (try word.get(0)).is_letter()
    and word.bytes.any(byte => byte.is_digit())
    and word.bytes.all(byte => is_letter_or_digit(byte) or byte is '/' | '-')
    and is_letter_or_digit(word[word.size - 1])
  if is_reference { word.upper_ascii() } else { none }
}

fn is_letter_or_digit(byte: u8) -> Bool { byte.is_letter() or byte.is_digit() }

pub fn is_name(word: Str) -> Bool { word.bytes.all(is_letter_or_digit) }

// Returns the name of an airfield or a flight in upper case. `kind` says which, for a refusal.
pub fn parse_name(word: Str, kind: Str) -> Text {
  if not is_name(word) { fail Refusal { reason: "\"{word}\" isn't {kind}" } }
  word.upper_ascii()
}

pub fn parse_airfield(word: Str) -> Text { parse_name(word, "an airfield such as XALD") }
