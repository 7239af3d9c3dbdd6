// How wide text is. A width is a whole number of the font's own units, so it's exact, and it's the
// same at every type size.
import unicode

pub type UnitsPerEm = Int where 1 <= it <= 65_535  // Font files keep this in 16 bits.

// `by_byte` has the advances of the ASCII characters again, and `look_up` for any other byte.
pub type Font { pub readonly units_per_em: UnitsPerEm, advances: Advances, by_byte: [u32; 256] }
  claim every byte in 0..256 {
    @by_byte[byte]
      == if byte < 128 and @advances.of_code(byte) is some(width) { width } else { look_up }
  }

// A text of up to `short` bytes has an advance of `look_up` just when its sum is that much.
const short = 1 << 12
const look_up: u32 = 1 << 28

type Advances = per_column(u16) | per_char(Map<Char, u16>)

// The font can't print this character, so any width for it would be a guess.
pub data MissingGlyph { char: Char }

MissingGlyph is Shown {
  fn text(self) -> Text {
    "the font has no glyph for U+{Int(@char).hex(4).upper_ascii()}"
  }
}

// A font that has just these characters, each with its advance width from the font's file.
pub fn Font.proportional(units_per_em: UnitsPerEm, take advances: Map<Char, u16>) -> Font {
  Font.new(units_per_em, :per_char(advances))
}

// A font whose characters take 0, 1 or 2 columns, as in a terminal. With the defaults, a type size
// of 1 makes each column 1 wide.
pub fn Font.monospaced(units_per_em: UnitsPerEm = 1, column_width: u16 = 1) -> Font {
  Font.new(units_per_em, :per_column(column_width))
}

fn Font.new(units_per_em: UnitsPerEm, take advances: Advances) -> Font {
  var by_byte = [look_up; 256]
  for byte in 0..128 {
    if advances.of(Char(u8(byte))) is some(width) { by_byte[byte] = u32(width) }
  }

  Font { units_per_em, advances, by_byte }
}

// Whether the font has every character of a text.
pub spec fn Font.can_print(self, text: [u8]) -> Bool {
  every code in utf8_chars(text) { @advances.of_code(code) is not none }
}

// The sum of the advances of a text's characters.
pub spec fn Font.width(self, text: [u8]) -> Int {
  claim result >= 0

  utf8_chars(text).sum(code => @advances.of_code(code) else 0)
}

// Returns the width of the text in the font's units.
pub fn Font.measure(self, text: Str) -> Size fails MissingGlyph {
  claim succeeds == @can_print(text)
  claim if succeeds { result == @width(text) }

  if text.size <= short {
    var sum: u64 = 0
    for at, byte in text.bytes {
      invariant if sum < look_up {
        is_utf8(text.bytes[..at])
          and @can_print(text.bytes[..at])
          and sum == @width(text.bytes[..at])
      }

      proof if byte < 128 and sum < look_up { utf8_push(text.bytes[..at], byte) }

      sum += u64(@by_byte[byte])
    }

    if sum < look_up { return Size(sum) }
  }

  var width: Size = 0
  for char in text.chars {
    invariant width + @width(_rest) == @width(text) and @can_print(_rest) == @can_print(text)

    quick = @by_byte[min(Int(char), 255)]
    width += if quick < look_up {
      Int(quick)
    } else {
      @advances.of(char) else fail MissingGlyph { char }
    }
  }

  width
}

spec fn Advances.of_code(self, code: Int) -> Int? {
  claim if result is some(width) { 0 <= width <= 2 * 65_535 }

  if not 0 <= code < 0x11_0000 { return none }
  Int(try @of(try Char.of(u32(code))))
}

fn Advances.of(self, char: Char) -> Size? {
  if char.is_unsafe_to_print() { return none }

  match self {
    :per_column(width) => unicode.char_width(char) * Int(width)
    :per_char(widths) => Int(try widths.get(char))
  }
}
