import copyfit {
  Abbreviation, Advert, BreakInKeptPart, CanBeLeftOut, Font, MissingGlyph, RunInto, Space,
  abbreviated, breakable, capitals, choose, field, kept_together, line_break, optional, required,
  required_field, sequence, sized, text,
}
import unicode
import ./helpers { advert, listed, plain }

const small_letters = "abcdefghijklmnopqrstuvwxyz"
const capital_letters = "ABCDEFGHIJKLMNOPQRSTUVWXYZ"

// A font with the space, and just these characters at 1 wide and at 2 wide.
fn font_of(narrow: Str, wide: Str = "") -> Font {
  advances = " {narrow}".chars.map(char => (char, u16(1))) + wide.chars.map(char => (char, u16(2)))
  Font.proportional(1, Map.of_pairs(advances))
}

test "capitals reach through choices, sized parts and other marks, and no further" {
  now_open = capitals(sequence([text("Now"), sized([(plain, 0)], text("open"))]))
  expect listed(sequence([now_open, text("daily")]), 30) == ["NOW / OPEN / daily"]

  days = sequence([breakable(abbreviated("Monday", "Mon", 1)), kept_together(text(" to Fri"))])
  expect listed(sequence([text("on "), capitals(days), text(" only")]), 30)
    == ["on MONDAY TO FRI only", "on MON TO FRI only (1)"]
}

test "one mark of capitals inside another changes nothing" {
  part = capitals(sequence([text("a"), capitals(text("b")), text("c")]))
  expect listed(sequence([text("x"), part, text("y")]), 30) == ["xABCy"]
}

test "the edges of capitals keep nothing apart" {
  expect listed(sequence([text("ab"), capitals(text("cd")), text("ef")]), 5) == []
  expect listed(sequence([text("Sat."), capitals(text(". Do.")), text(". Come")]), 30)
    == ["Sat. DO. Come"]
}

test "wording that's the same in capitals is one version" {
  expect listed(choose([(capitals(text("Ely")), 0), (text("ELY"), 1), (text("Ely"), 2)]), 30)
    == ["ELY", "Ely (2)"]
}

test "a space is only too small for the capitals, even if the small letters are wider" {
  font = font_of(capital_letters, wide: small_letters)
  expect listed(capitals(text("now now now")), 3, font: font) == ["NOW / NOW / NOW"]
}

test "the font needs a text's capitals, and not the letters that they replace" {
  expect listed(capitals(text("Now in")), 30, font: font_of(capital_letters)) == ["NOW IN"]

  font = font_of(small_letters + capital_letters + "é")
  expect Advert.new(capitals(text("café")), font, plain) fails MissingGlyph { char: 'É' }
}

test "required wording and required fields stay as they're typed" {
  part =
    capitals(sequence([text("Try "), required("5 mg"), text(" in "), required_field("detail")]))
  expect listed(part, 30, "Leeds") == ["TRY 5 mg IN Leeds"]
  expect Advert.new(part, font_of(capital_letters + "5"), plain) fails MissingGlyph { char: 'm' }

  name = required("Rosa's")
  expect listed(choose([(capitals(name), 0), (name, 1)]), 30) == ["Rosa's"]
}

test "capitals hide no fault in the copy" {
  expect advert(kept_together(capitals(line_break()))) fails BreakInKeptPart {}
  expect advert(capitals(kept_together(line_break()))) fails BreakInKeptPart {}
  expect advert(capitals(optional(required("Terms"), 1))) fails CanBeLeftOut {
    wording: :text("Terms"),
  }
}

test "a field is in capitals inside the mark, and as it was typed outside" {
  town = field("detail")
  headline = capitals(sequence([text("Now in "), town]))
  expect listed(sequence([headline, line_break(), text("4 High St, "), town]), 30, "Leeds")
    == ["NOW IN LEEDS / 4 High St, Leeds"]
  expect listed(sequence([required_field("detail"), line_break(), headline]), 30, "Leeds")
    == ["Leeds / NOW IN LEEDS"]
}

test "abbreviations match the detail as it was typed, and are printed in capitals" {
  address = field("detail", [Abbreviation { full: "Street", short: "St.", penalty: 1 }])
  part = sequence([capitals(address), text(". Open")])
  expect listed(part, 30, "4 Market Street") == ["4 MARKET STREET. Open", "4 MARKET ST. Open (1)"]
  expect listed(part, 30, "4 Market STREET") == ["4 MARKET STREET. Open"]
}

test "abbreviations find their words, though capitals take more or fewer bytes" {
  address = field("detail", [Abbreviation { full: "Große Straße", short: "Gr. Str.", penalty: 1 }])
  expect listed(capitals(address), 30, " ıı  ŉ\nGroße \tStraße, Köln ")
    == ["II ʼN GROSSE STRASSE, KÖLN", "II ʼN GR. STR., KÖLN (1)"]
}

// The words of a detail as it was typed are paired with those that are printed.
test "capitals never add or remove a gap between words" {
  for code in 0..0x11_0000 {
    char = Char.of(u32(code)) else continue
    capital = unicode.upper("{char}")
    expect capital == "{char}" or (not "{char}".is_blank() and capital.words().list() == [capital])
  }
}

test "the capitals are Unicode's ordinary ones, and are measured as they're printed" {
  part = capitals(field("detail"))
  expect listed(part, 30, "Café 2-for-1 £5 東京") == ["CAFÉ 2-FOR-1 £5 東京"]
  expect listed(part, 14, "Große Straße") == ["GROSSE STRASSE"]
  expect listed(part, 13, "Große Straße") == ["GROSSE / STRASSE"]
  expect listed(part, 6, "Große Straße") == []
}

test "small letters can be offered for a box where capitals are too wide" {
  part = choose([(capitals(field("detail")), 0), (field("detail"), 2)])
  font = font_of(small_letters, wide: capital_letters)
  expect listed(part, 10, "Leeds", font) == ["LEEDS", "Leeds (2)"]
  expect listed(part, 9, "Leeds", font) == ["Leeds (2)"]
  expect listed(part, 10, "LEEDS", font) == ["LEEDS"]
}

test "a field in capitals may be breakable, with either mark outside" {
  part = each(capitals(breakable(field("detail"))), breakable(capitals(field("detail"))))
  expect listed(part, 10, "Stratford-upon-Avon") == ["STRATFORD- ~ UPON-AVON"]
}

test "the font needs the capitals of a detail and its short forms, and nothing that they replace" {
  only_capitals = font_of(capital_letters)
  expect listed(capitals(sequence([text("Now in "), field("detail")])), 30, "Ely", only_capitals)
    == ["NOW IN ELY"]

  cafe = capitals(field("detail", [Abbreviation { full: "Coffee", short: "Café", penalty: 1 }]))
  expect listed(cafe, 30, "Coffee", font_of(capital_letters + "É")) == ["COFFEE", "CAFÉ (1)"]

  font = font_of(small_letters + capital_letters + "é")
  expect Advert.new(cafe, font, plain) fails MissingGlyph { char: 'É' }

  ad = Advert.new(capitals(field("detail")), font, plain)
  expect ad.fit(
    Space { width: 30, height: 3 },
    Map.of_pairs([("detail", "café")]),
    count: 5,
  ) fails MissingGlyph { char: 'É' }
}

// The iota that's written under a Greek letter is an accent, but its capital is a letter.
test "required wording is run into by a capital, even that of something that isn't a letter" {
  (price, letter) = (required("£5"), capitals(text(each("a", "\u{345}"))))
  expect advert(sequence([price, letter])) fails RunInto { wording: :text("£5") }
  expect advert(sequence([letter, required("5")])) fails RunInto { wording: :text("5") }
  expect advert(capitals(sequence([price, text(""), field("detail")]))) fails RunInto { .. }
}

test "it isn't run into by a letter whose capitals begin or end with something else" {
  expect listed(sequence([required("5"), capitals(text("ŉ"))]), 30) == ["5ʼN"]
  expect listed(sequence([capitals(text("ǰ")), required("5")]), 30) == ["J\u{30c}5"]
  expect advert(capitals(sequence([required("ǰ"), text("5")]))) fails RunInto { .. }
}

test "a line may end at a hyphen just if letters are printed on both sides of it" {
  expect listed(breakable(capitals(text("ab-\u{345}d"))), 3) == ["AB- ~ ΙD"]
  expect listed(breakable(capitals(text("aǰ-cd"))), 3) == []
}

test "micrograms aren't printed as if they were milligrams" {
  expect listed(capitals(field("detail")), 30, "Vitamin D 25 \u{b5}g") == ["VITAMIN D 25 \u{b5}G"]
  expect listed(capitals(field("detail")), 30, "\u{3bc}έλι") == ["\u{39c}ΈΛΙ"]

  font = font_of(capital_letters + "0123456789\u{b5}")
  expect listed(capitals(text("Vitamin D 25 \u{b5}g")), 30, font: font) == ["VITAMIN D 25 \u{b5}G"]
}

// The font has only what should be printed, so nothing can be measuring anything else.
test "each letter gets Unicode's capital but the micro sign, in text, details and short forms" {
  letters = List
    .filled_by(0x2_0000, code => Char.of(u32(code)))
    .filter_map(char => "{try char}")
    .filter(letter => unicode.upper(letter) != letter)
  typed = letters.join("")
  printed =
    letters.map(letter => if letter == "\u{b5}" { letter } else { unicode.upper(letter) }).join("")

  shortened = field("detail", [Abbreviation { full: "x", short: typed, penalty: 1 }])
  font = font_of(printed)
  expect listed(capitals(text(typed)), 9999, font: font) == [printed]
  expect listed(capitals(field("detail")), 9999, typed, font) == [printed]
  expect listed(capitals(shortened), 9999, "x", font) == ["X", "{printed} (1)"]
}
