// Head office's side of the demo: one advertisement, with every compromise that it allows. Lengths
// are in points.
import copyfit {
  Abbreviation, Advert, Font, Part, TypeSize, abbreviated, choose, field, line_break, optional,
  required, required_field, sequence, sized, text,
}

pub fn advert() -> Advert {
  small_print = required("Terms apply. Not valid with any other offer.")
  whole = sequence([
    sized([(points(20), 0), (points(17), 3), (points(14), 7)], headline()),
    sized([(points(10), 0), (points(9), 4), (points(8), 9)], body()),
    small_print,
  ])

  Advert.new(whole, sans_serif(), points(6))
}

fn points(em: Int) -> TypeSize { TypeSize { em, line_height: em + 2 } }

fn headline() -> Part {
  link = choose([(text(" is now open in "), 0), (text(" now in "), 2), (text(", "), 5)])
  sequence([required("Rosa's Pizza"), link, required_field("town")])
}

fn body() -> Part {
  streets: List<Abbreviation> = [
    Abbreviation { full: "Street", short: "St", penalty: 1 },
    Abbreviation { full: "Road", short: "Rd", penalty: 1 },
    Abbreviation { full: "Shopping Centre", short: "Centre", penalty: 2 },
    Abbreviation { full: "Industrial Estate", short: "Ind. Est.", penalty: 3 },
  ]

  sequence([
    optional(text("Hand-stretched and baked over oak. "), 6),
    required_field("offer"),
    optional(text(" when you bring this advertisement"), 8),
    text("."),
    line_break(),
    optional(text("Find us at "), 1),
    field("address", streets),
    text(". Open "),
    abbreviated("Monday to Saturday", "Mon-Sat", 2),
    optional(text(", noon until late"), 3),
    text("."),
  ])
}

// A real program would read these widths from its font's file.
pub fn sans_serif() -> Font {
  groups: List<(Str, u16)> = [
    ("'", 191),
    ("ijl", 222),
    (" !,./:;Ift", 278),
    ("()-r", 333),
    ("Jcksvxyz", 500),
    ("0123456789$£?Labdeghnopqu", 556),
    ("FTZ", 611),
    ("&ABEKPSVXY", 667),
    ("CDHNRUw", 722),
    ("GOQ", 778),
    ("Mm", 833),
    ("%", 889),
    ("W", 944),
  ]

  var advances = Map<Char, u16>()
  for (chars, advance) in groups {
    for char in chars.chars { advances[char] = advance }
  }

  Font.proportional(1000, advances)
}
