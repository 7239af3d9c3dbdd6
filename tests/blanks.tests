// Wording is blank if a reader would see nothing of it. These tests take the characters that can't
// be seen from Unicode's lists, and try them wherever blank wording is refused.
import copyfit { Abbreviation, BlankAbbreviation, MissingDetail, field, required_field }
import random
import unicode
import ./helpers { advert, best }

fn unseen_char(edit rng: random.Rng) -> Char {
  property = ["White_Space", "Default_Ignorable_Code_Point"][rng.below(2)]
  ranges = unicode.property_ranges(property) else panic("Unicode has this property")
  at = 2 * rng.below(ranges.size / 2)
  code = ranges[at] + rng.below(ranges[at + 1] - ranges[at] + 1)
  Char.of(u32(code)) else panic("no surrogate has either property")
}

fn unseen_text(edit rng: random.Rng) -> Text {
  List.filled_by(rng.below(4), _ => "{unseen_char(edit rng)}").join("")
}

fn as_town(town: Str) -> List<Text> { best(required_field("town"), 99, 1, [("town", copy town)]) }

fn abbreviate(full: Str, short: Str) {
  _ = advert(field("address", [Abbreviation { full, short, penalty: 1 }]))
}

test "a required field needs something that can be seen" (seed: u64) {
  var rng = random.new(seed)
  expect as_town(unseen_text(edit rng)) fails MissingDetail { name: "town" }
}

test "so does each side of an abbreviation" (seed: u64) {
  var rng = random.new(seed)
  blank = unseen_text(edit rng)
  expect abbreviate("Road", blank) fails BlankAbbreviation { .. }
  expect abbreviate(blank, "Rd") fails BlankAbbreviation { .. }
}

// Joiners and variation selectors are a part of how some names are spelled. Of the others that a
// font can have, only the soft hyphen is cleaned out.
test "one character that can be seen is enough, and the others are kept" (seed: u64) {
  var rng = random.new(seed)
  wording = unseen_text(edit rng) + each("Y", "Å", "津", "7", "-") + unseen_text(edit rng)
  printable =
    wording.chars.filter(char => not char.is_unsafe_to_print()).map(char => "{char}").join("")
  expect as_town(printable) == ["{printable.replace("\u{ad}", "").words().list().join(" ")}"]
  expect abbreviate(printable, printable) succeeds
}
