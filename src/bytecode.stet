// The machine's instructions, and a program of them.
import ./font { Font, MissingGlyph }
import ./layout { TypeSize }
import ./words { Word, Words }

pub type Address = u32

// A branch holds its last word open, since the next instruction may add to it. The word is set on a
// line when something ends it, and the branch dies if it doesn't fit.
pub type Op =
  | word(Word)          // Ends the open word, and opens this one.
  | join(Word)          // Adds to the open word.
  | space               // Ends the open word.
  | line_break          // Ends the open word and the line.
  | fork(Address, u32)  // Starts a branch there at this extra penalty. It loses ties to this one.
  | pay(u32)            // Adds to this branch's penalty, and lets any that's now cheaper go first.
  | jump(Address)
  | accept  // What this branch has set is a version.

// A program starts at address 0, in the first of its type sizes.
pub data Program { code: List<Op>, words: Words, sizes: Set<TypeSize>, font: Font, gap_width: Size }

pub fn Program.new(take font: Font, size: TypeSize) -> Program fails MissingGlyph {
  gap_width = font.measure(" ")
  Program { code: [], words: Words.new(), sizes: Set.of([size]), font, gap_width }
}

// Returns the address that the next instruction will have.
pub fn Program.here(self) -> Address { u32(@code.size) }

// Adds the instructions that write a text. Any run of ASCII white space is one gap between words.
pub fn Program.write(edit self, text: Str) fails MissingGlyph {
  var is_joined = text.bytes.first() is some(first) and not first.is_space()
  for spelling in text.words() {
    word = @words.add(spelling, @font)
    @code.push(if is_joined { :join(word) } else { :word(word) })
    is_joined = false
  }

  if text.bytes.last() is some(last) and last.is_space() { @code.push(:space) }
}
