// The characters that read as one word or number when they touch, and their capitals.
import unicode

// Letters without case aren't counted, since Chinese and Japanese have no spaces between words.
fn is_letter(char: Char) -> Bool {
  unicode.category(char) is :uppercase_letter | :lowercase_letter | :titlecase_letter
}

fn is_letter_or_digit(char: Char) -> Bool {
  is_letter(char) or unicode.category(char) is :decimal_number
}

pub const max_char_size = 4

pub fn begins_with_letter_or_digit(text: [u8]) -> Bool {
  claim never panics

  text.decode_char(0) is some((char, _)) and is_letter_or_digit(char)
}

pub fn ends_with_letter_or_digit(text: [u8]) -> Bool {
  claim never panics

  last_char(text) is some(char) and is_letter_or_digit(char)
}

pub fn begins_with_letter(text: [u8]) -> Bool {
  text.decode_char(0) is some((char, _)) and is_letter(char)
}

// Applying the marks asks this of nearly every instruction, so ASCII isn't decoded.
pub inline fn ends_with_letter(text: [u8]) -> Bool {
  if text.last() is some(byte) and byte < 128 { return byte.is_letter() }
  last_char(text) is some(char) and is_letter(char)
}

fn last_char(text: [u8]) -> Char? {
  for size in 1..=max_char_size {
    if text.decode_char(text.size - size) is some((char, _)) { return char }
  }

  none
}

const micro_sign = "\u{b5}"

// Returns Unicode's capitals, except for the micro sign. Its capital looks like "M", which would
// turn micrograms into milligrams.
pub fn capitals_of(text: Str) -> Text {
  if not text.contains(micro_sign) { return unicode.upper(text) }
  text.split_text(micro_sign).map(piece => unicode.upper(piece)).join(micro_sign)
}

// Returns text, a detail or a short form as it's printed inside a `capitals` mark, or outside any.
pub fn as_printed(take text: Text, in_capitals: Bool) -> Text {
  if in_capitals { capitals_of(text) } else { text }
}

// Whether there's a letter or a digit on each side of this place in a text.
pub fn is_mid_word(text: [u8], at: Int) -> Bool {
  require 0 <= at <= text.size

  ends_with_letter_or_digit(text[max(at - max_char_size, 0)..at])
    and begins_with_letter_or_digit(text[at..min(at + max_char_size, text.size)])
}
