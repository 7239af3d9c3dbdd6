// Details are pasted from other programs, which leave characters in them that nobody can see.
import copyfit {
  Abbreviation, MissingDetail, MissingGlyph, Part, breakable, capitals, field, line_break, required,
  required_field, sequence, text,
}
import ./helpers { listed }

test "a phone number loses its left-to-right marks, but a right-to-left one still fails" {
  call = sequence([text("Call "), required_field("detail"), text(".")])
  expect listed(call, 30, "\u{202a}0191 496 0123\u{202c}") == ["Call 0191 496 0123."]
  expect listed(call, 30, "\u{202b}0191 496 0123\u{202c}") fails MissingGlyph { char: '\u{202b}' }
  expect listed(call, 30, "\u{200e}\u{b}") fails MissingDetail { name: "detail" }
}

test "a soft hyphen is dropped, and a vertical tab is white space" {
  expect listed(required_field("detail"), 9, "Strat\u{ad}ford") == ["Stratford"]

  address = field("detail", [Abbreviation { full: "Street", short: "St", penalty: 1 }])
  expect listed(address, 30, "4 High Str\u{ad}eet\u{b}Leeds")
    == ["4 High Street Leeds", "4 High St Leeds (1)"]
}

test "a town may break at Unicode's hyphen, but not at a no-break one" {
  town = breakable(field("detail"))
  expect listed(town, 10, "Stratford\u{2010}upon\u{2010}Avon") == ["Stratford- ~ upon-Avon"]
  expect listed(town, 10, "Stratford\u{2011}upon\u{2011}Avon") == []
}

test "an abbreviation whose full wording was pasted still matches" {
  full = "Stratford\u{2010}upon\u{2010}Avon"
  town = field("detail", [Abbreviation { full, short: "Stratford", penalty: 2 }])
  expect listed(town, 30, each(full, "Stratford-upon-Avon"))
    == ["Stratford-upon-Avon", "Stratford (2)"]
}

test "every other character of a detail is printed as it was typed, or is refused" {
  cleaned = "\u{ad}\u{200e}\u{202a}\u{202c}\u{202d}\u{2066}\u{2069}\u{b}\u{2010}"
  var printable = ""
  for code in 0..0x11_0000 {
    char = Char.of(u32(code)) else continue
    if cleaned.contains("{char}") or "{char}".is_blank() { continue }

    if char.is_unsafe_to_print() {
      expect listed(field("detail"), 30, "a{char}b") fails MissingGlyph { char }
    } else {
      printable.push_char(char)
    }
  }

  expect listed(field("detail"), 1_000_000_000, "\u{ad}{printable}") == [printable]
}

test "head office's own wording isn't cleaned" {
  wording = "Strat\u{ad}ford\u{2010}on"
  expect listed(each(text(wording), required(wording)), 30) == [wording]

  town = field("detail", [Abbreviation { full: "Town", short: wording, penalty: 1 }])
  expect listed(town, 30, "Town") == ["Town", "{wording} (1)"]
  expect listed(text("a\u{b}b"), 30) fails MissingGlyph { char: '\u{b}' }
  expect listed(required("\u{202a}a"), 30) fails MissingGlyph { char: '\u{202a}' }
}

fn road() -> Part {
  field("detail", [Abbreviation { full: "Road", short: "Rd.", penalty: 1 }])
}

test "a pasted detail in capitals is shortened and broken, and shares its full stop" {
  part = sequence([each(breakable(capitals(road())), capitals(breakable(road()))), text(". Leeds")])
  expect listed(part, 10, "\u{202a}Ross\u{2010}on\u{2010}Wye\u{b}Ro\u{ad}ad\u{202c}")
    == ["ROSS-ON- ~ WYE ROAD. / Leeds", "ROSS-ON- ~ WYE RD. / Leeds (1)"]
}

test "a pasted detail is shortened both in and out of capitals" {
  expect listed(sequence([capitals(road()), line_break(), road()]), 30, "Mill Ro\u{ad}ad") == [
    "MILL ROAD / Mill Road",
    "MILL ROAD / Mill Rd. (1)",
    "MILL RD. / Mill Road (1)",
    "MILL RD. / Mill Rd. (2)",
  ]
}
