// Spots what looks like a coordinate in text that the public will read.
import unicode

// Text that the public will read. It's sent as a plain T. This wraps T, and isn't its parent type,
// so that a sender is told of T's own rules before this one.
pub data Public<T: Shown> { text: T } where not appear_in("{text}")

pub Public<T: Shown + Copy + Owned> is StandIn {
  As = T

  rejection =
    "is public, so it can't have what looks like a coordinate: a digit, a point and four digits"

  fn stand_in(self) -> T { @text }

  fn from_stand_in(take text: T) -> Public<T>? {
    if appear_in("{text}") { none } else { Public { text } }
  }
}

// Whether it has a digit, a point and four digits in a row, outside a DOI.
pub fn appear_in(text: Str) -> Bool { unicode.words(text).any(word => appear_in_word(word)) }

fn appear_in_word(word: [u8]) -> Bool {
  for at in 0..word.size {
    // A DOI runs to the end of the word.
    if starts_with_doi(word[at..]) { return false }
    if starts_with_coordinate(word[at..]) { return true }
  }

  false
}

const digits = ascii_set("0123456789")

fn starts_with_coordinate(text: [u8]) -> Bool {
  text is ['0'..='9', '.', ..] and text[2..].skip(0, digits) >= 4
}

fn starts_with_doi(text: [u8]) -> Bool {
  rest = text.strip_prefix("10.") else return false
  digit_count = rest.skip(0, digits)
  digit_count > 0 and rest.get(digit_count) == '/'
}
