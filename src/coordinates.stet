// Spots what looks like a coordinate in text that the public will read.
import unicode

// Whether it has a digit, a point and four digits in a row, outside a DOI.
pub fn appear_in(text: Str) -> Bool { unicode.words(text).any(word => appear_in_word(word)) }

fn appear_in_word(word: [u8]) -> Bool {
  for at in 0..word.size {
    // A DOI runs to the end of the word.
    if starts_with_doi(word[at..]) { return false }
    if starts_with_coordinate(word[at..]) { return true }
  }

  false
}

const digits = ascii_set("0123456789")

fn starts_with_coordinate(text: [u8]) -> Bool {
  text is ['0'..='9', '.', ..] and text[2..].skip(0, digits) >= 4
}

fn starts_with_doi(text: [u8]) -> Bool {
  rest = text.strip_prefix("10.") else return false
  digit_count = rest.skip(0, digits)
  digit_count > 0 and rest.get(digit_count) == '/'
}
