// The ways in which head office lets a coordinator's details be shortened.
import ./letters { as_printed }
import ./part { Penalty }
import ./pasted { cleaned }
import ./stops { join_onto }
import ./words { looks_blank, single_spaced }

// `full` is one or more whole words, and its case has to match.
pub data Abbreviation { full: Text, short: Text, penalty: Penalty }

// An abbreviation has no words on one side. It would match everywhere, or strand the punctuation
// around it. To leave words out, keep a neighbor, as in "Newcastle upon Tyne" to "Newcastle".
pub data BlankAbbreviation { abbreviation: Abbreviation }

BlankAbbreviation is Shown {
  fn text(self) -> Text {
    "can't abbreviate \"{@abbreviation.full}\" as \"{@abbreviation.short}\", since one is blank"
  }
}

// Returns the abbreviation with one space between its words. The full wording has to match a
// detail, so it's cleaned too, and the short form is as it's printed.
pub fn tidied(abbreviation: Abbreviation, in_capitals: Bool) -> Abbreviation
    fails BlankAbbreviation {
  full = single_spaced(cleaned(abbreviation.full))
  short = single_spaced(abbreviation.short)
  if looks_blank(full) or looks_blank(short) { fail BlankAbbreviation { abbreviation } }
  Abbreviation { full, short: as_printed(short, in_capitals), penalty: abbreviation.penalty }
}

// Another way to write the next few words of a value.
pub data Shortening { word_count: Size, text: Text, penalty: Penalty }

const closing_marks = ascii_set(",.;:!?)")

// Applies the abbreviation to the start of a text that has one space between its words, and keeps
// any punctuation that closes its last word.
pub fn shorten(text: Str, abbreviation: Abbreviation) -> Shortening? {
  Abbreviation { full, short, penalty } = abbreviation
  (marks, _) = (try text.strip_prefix(full)).cut(' ')
  if not marks.bytes.all(byte => closing_marks.has(byte)) { return none }

  var shortened = copy short
  join_onto(edit shortened, marks)
  Shortening { word_count: full.words().count(), text: shortened, penalty }
}
