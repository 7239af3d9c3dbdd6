test "a proportional font adds up its advances" {
  font = Font.proportional(1000, Map.of_pairs([('W', u16(944)), ('i', u16(222))]))
  expect font.measure("") == 0
  expect font.measure("Wii") == 1388
}

test "a monospaced font counts columns, and not bytes" {
  font = Font.monospaced(1000, 600)
  expect font.measure("Łódź") == 2400
  expect font.measure("e\u{301}") == 600
  expect font.measure("東京") == 2400
}

test "a character that the font lacks is refused" {
  font = Font.proportional(1000, Map.of_pairs([('o', u16(556))]))
  expect font.measure("oŁo") fails MissingGlyph { char: 'Ł' }
  expect "{MissingGlyph { char: 'Ł' }}" == "the font has no glyph for U+0141"
}

test "no font has characters that would break a line or reverse it" {
  char = each('\u{1b}', '\u{2028}', '\u{202e}')
  font = each(Font.monospaced(), Font.proportional(1, Map.of_pairs([(char, u16(0))])))
  expect font.measure("{char}") fails MissingGlyph { .. }
}

fn plain_width(font: Font, text: Str) -> Int? {
  var width = 0
  for char in text.chars { width += try font.advances.of(char) }
  width
}

test "the table of bytes gives the widths that looking up each character does" (text: Text) {
  widest = Map.of_pairs("ab £€".chars.map(char => (char, u16.max_value())))
  font = each(Font.monospaced(1, 7), Font.proportional(1, widest))
  sample = each(text, "ab ba", "a £€", "a".repeat(short), "a".repeat(short + 1), "ac")
  expect (font.measure(sample) catch _ { none }) == plain_width(font, sample)
}
