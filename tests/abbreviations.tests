import copyfit {
  Abbreviation, BlankAbbreviation, MissingGlyph, field, required_field, sequence, text,
}
import ./helpers { advert, best, listed }

const approved: List<Abbreviation> = [
  Abbreviation { full: "Saint", short: "St", penalty: 1 },
  Abbreviation { full: "Road", short: "Rd", penalty: 2 },
  Abbreviation { full: "Newcastle  upon Tyne", short: "Newcastle", penalty: 4 },
  Abbreviation { full: "upon", short: "on", penalty: 4 },
]

fn addresses(value: Str, width: Int = 99) -> List<Text> {
  best(sequence([field("address", approved), text("!")]), width, 1, [("address", copy value)])
}

test "an address is shortened only as far as it has to be" {
  expect addresses("1 Saint Ann Road", 15)
    == ["1 St Ann Road! (1)", "1 Saint Ann Rd! (2)", "1 St Ann Rd! (3)"]
}

test "an abbreviation matches whole words, and keeps their punctuation" {
  expect addresses("Roadside Road, Saint's Toll-Road road")
    == ["Roadside Road, Saint's Toll-Road road!", "Roadside Rd, Saint's Toll-Road road! (2)"]
}

test "its words may have any white space between them, but they need some" {
  gap = each("  ", "\t", "\r\n", "\u{b}", "\u{c}", " \u{ad} ")
  expect addresses("{gap}Newcastle{gap}upon{gap}Tyne,{gap}NE1{gap}")
    == ["Newcastle upon Tyne, NE1!", "Newcastle on Tyne, NE1! (4)", "Newcastle, NE1! (4)"]
  expect addresses("Newcastleupon Tyne Newcastle") == ["Newcastleupon Tyne Newcastle!"]
}

test "abbreviations may overlap, and a tie goes to the one that keeps the earlier word" {
  expect addresses("Newcastle upon Tyne")
    == ["Newcastle upon Tyne!", "Newcastle on Tyne! (4)", "Newcastle! (4)"]
}

test "a detail is left whole where it's required, even if it's shortened elsewhere" {
  part = sequence([required_field("town"), text(" - "), field("town", approved)])
  expect best(part, 20, 1, [("town", "Saint Ives")]) == ["Saint Ives - St Ives (1)"]
}

test "an abbreviation that can't be used is refused when the copy is compiled" {
  (full, short) = each((" ", "Rd"), ("Road", ""))
  abbreviation = Abbreviation { full, short, penalty: 1 }
  expect advert(field("address", [abbreviation])) fails BlankAbbreviation { .. }

  unprintable = Abbreviation { full: "Road", short: "\u{7}", penalty: 1 }
  expect advert(field("address", [unprintable])) fails MissingGlyph { .. }
}

test "abbreviations go by spelling alone" {
  address = field("detail", [Abbreviation { full: "Street", short: "St", penalty: 1 }])
  missed = each("HIGH STREET", "High Street,Leeds", "High\u{a0}Street")
  expect listed(address, 30, missed) == [missed]
  expect listed(address, 30, "Street, Somerset") == ["Street, Somerset", "St, Somerset (1)"]
}
