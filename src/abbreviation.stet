// The ways in which head office lets a coordinator's details be shortened.
import ./letters { as_printed }
import ./part { Penalty }
import ./pasted { cleaned }
import ./stops { join_onto }
import ./words { cut_word, looks_blank, single_spaced, white_space }

// `full` is one or more whole words, and its case has to match.
pub data Abbreviation { full: Text, short: Text, penalty: Penalty }

// An abbreviation has no words on one side. It would match everywhere, or strand the punctuation
// around it. To leave words out, keep a neighbor, as in "Newcastle upon Tyne" to "Newcastle".
pub data BlankAbbreviation { abbreviation: Abbreviation }

BlankAbbreviation is Shown {
  fn text(self) -> Text {
    "can't abbreviate \"{@abbreviation.full}\" as \"{@abbreviation.short}\", since one is blank"
  }
}

// Returns the abbreviation with one space between its words. The full wording has to match a
// detail, so it's cleaned too, and the short form is as it's printed.
pub fn tidied(abbreviation: Abbreviation, in_capitals: Bool) -> Abbreviation
    fails BlankAbbreviation {
  full = single_spaced(cleaned(abbreviation.full))
  short = single_spaced(abbreviation.short)
  if looks_blank(full) or looks_blank(short) { fail BlankAbbreviation { abbreviation } }
  Abbreviation { full, short: as_printed(short, in_capitals), penalty: abbreviation.penalty }
}

// Another way to write the next few words of a value.
pub data Shortening { word_count: Size, text: Text, penalty: Penalty }

const closing_marks = ascii_set(",.;:!?)")

// Applies the abbreviation to the start of a text, and keeps any punctuation that closes its last
// word.
pub fn shorten(text: Str, abbreviation: Abbreviation) -> Shortening? {
  Abbreviation { full, short, penalty } = abbreviation
  (marks, _) = cut_word(try after_wording(text, full))
  if not marks.bytes.all(byte => closing_marks.has(byte)) { return none }

  var shortened = copy short
  join_onto(edit shortened, marks)
  Shortening { word_count: full.words().count(), text: shortened, penalty }
}

// Returns the rest of a text that starts with this wording, in which a space matches any gap.
inline fn after_wording(text: Str, wording: Str) -> Str? {
  var at = 0
  for byte in wording.bytes {
    end = if byte == ' ' {
      text.bytes.skip(at, white_space)
    } else {
      at + Int(text.get(at) == byte)
    }

    if end == at { return none }
    at = end
  }

  text[at..]
}
