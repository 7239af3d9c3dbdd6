// How wide text is. A width is a whole number of the font's own units, so it's exact, and it's the
// same at every type size.
import unicode

pub type UnitsPerEm = Int where 1 <= it <= 65_535  // Font files keep this in 16 bits.

pub type Font { pub readonly units_per_em: UnitsPerEm, advances: Advances }

type Advances = per_column(u16) | per_char(Map<Char, u16>)

// The font can't print this character, so any width for it would be a guess.
pub data MissingGlyph { char: Char }

MissingGlyph is Shown {
  fn text(self) -> Text {
    "the font has no glyph for U+{Int(@char).hex(4).upper_ascii()}"
  }
}

// A font that has just these characters, each with its advance width from the font's file.
pub fn Font.proportional(units_per_em: UnitsPerEm, take advances: Map<Char, u16>) -> Font {
  Font { units_per_em, advances: :per_char(advances) }
}

// A font whose characters take 0, 1 or 2 columns, as in a terminal. With the defaults, a type size
// of 1 makes each column 1 wide.
pub fn Font.monospaced(units_per_em: UnitsPerEm = 1, column_width: u16 = 1) -> Font {
  Font { units_per_em, advances: :per_column(column_width) }
}

// Returns the width of the text in the font's units.
pub fn Font.measure(self, text: Str) -> Size fails MissingGlyph {
  var width: Size = 0
  for char in text.chars { width += @advance(char) else fail MissingGlyph { char } }
  width
}

fn Font.advance(self, char: Char) -> Size? {
  if char.is_unsafe_to_print() { return none }

  match @advances {
    :per_column(width) => unicode.char_width(char) * Int(width)
    :per_char(widths) => Int(try widths.get(char))
  }
}
