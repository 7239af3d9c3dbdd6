import copyfit {
  Advert, BreakInKeptPart, CanBeLeftOut, Font, MissingGlyph, abbreviated, breakable, capitals,
  choose, kept_together, line_break, optional, required, required_field, sequence, sized, text,
}
import ./helpers { advert, listed, plain }

const small_letters = "abcdefghijklmnopqrstuvwxyz"
const capital_letters = "ABCDEFGHIJKLMNOPQRSTUVWXYZ"

// A font with the space, and just these characters at 1 wide and at 2 wide.
fn font_of(narrow: Str, wide: Str = "") -> Font {
  advances = " {narrow}".chars.map(char => (char, u16(1))) + wide.chars.map(char => (char, u16(2)))
  Font.proportional(1, Map.of_pairs(advances))
}

test "capitals reach through choices, sized parts and other marks, and no further" {
  now_open = capitals(sequence([text("Now"), sized([(plain, 0)], text("open"))]))
  expect listed(sequence([now_open, text("daily")]), 30) == ["NOW / OPEN / daily"]

  days = sequence([breakable(abbreviated("Monday", "Mon", 1)), kept_together(text(" to Fri"))])
  expect listed(sequence([text("on "), capitals(days), text(" only")]), 30)
    == ["on MONDAY TO FRI only", "on MON TO FRI only (1)"]
}

test "one mark of capitals inside another changes nothing" {
  part = capitals(sequence([text("a"), capitals(text("b")), text("c")]))
  expect listed(sequence([text("x"), part, text("y")]), 30) == ["xABCy"]
}

test "the edges of capitals keep nothing apart" {
  expect listed(sequence([text("ab"), capitals(text("cd")), text("ef")]), 5) == []
  expect listed(sequence([text("Sat."), capitals(text(". Do.")), text(". Come")]), 30)
    == ["Sat. DO. Come"]
}

test "wording that's the same in capitals is one version" {
  expect listed(choose([(capitals(text("Ely")), 0), (text("ELY"), 1), (text("Ely"), 2)]), 30)
    == ["ELY", "Ely (2)"]
}

test "a space is only too small for the capitals, even if the small letters are wider" {
  font = font_of(capital_letters, wide: small_letters)
  expect listed(capitals(text("now now now")), 3, font: font) == ["NOW / NOW / NOW"]
}

test "the font needs a text's capitals, and not the letters that they replace" {
  expect listed(capitals(text("Now in")), 30, font: font_of(capital_letters)) == ["NOW IN"]

  font = font_of(small_letters + capital_letters + "é")
  expect Advert.new(capitals(text("café")), font, plain) fails MissingGlyph { char: 'É' }
}

test "required wording and required fields stay as they're typed" {
  part =
    capitals(sequence([text("Try "), required("5 mg"), text(" in "), required_field("detail")]))
  expect listed(part, 30, "Leeds") == ["TRY 5 mg IN Leeds"]
  expect Advert.new(part, font_of(capital_letters + "5"), plain) fails MissingGlyph { char: 'm' }

  name = required("Rosa's")
  expect listed(choose([(capitals(name), 0), (name, 1)]), 30) == ["Rosa's"]
}

test "capitals hide no fault in the copy" {
  expect advert(kept_together(capitals(line_break()))) fails BreakInKeptPart {}
  expect advert(capitals(kept_together(line_break()))) fails BreakInKeptPart {}
  expect advert(capitals(optional(required("Terms"), 1))) fails CanBeLeftOut {
    wording: :text("Terms"),
  }
}
