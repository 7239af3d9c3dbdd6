// Gives each distinct word, or piece of a word, a number. The machine handles only those, so it
// never copies, compares or measures a text twice.
import ./font { Font, MissingGlyph }

pub type Word = u32

// The empty text.
pub const no_word: Word = 0

pub type Words { widths: Map<Text, Size>, joins: Map<(Word, Word), Word> }

pub fn Words.new() -> Words { Words { widths: Map.of_pairs([("", 0)]), joins: Map() } }

pub fn Words.add(edit self, text: Str, font: Font) -> Word fails MissingGlyph {
  u32(@widths.position_or_insert(text, font.measure(text)))
}

pub fn Words.spelling(self, word: Word) -> Str { @widths.key_at(word) }

// Returns the word's width in the font's units.
pub fn Words.width(self, word: Word) -> Size { @widths.value_at(word) }

// Returns the word that two pieces make, such as a town and a comma. Spelling out a new one costs a
// step for each byte, so that the budget limits the memory that long words take.
pub fn Words.join(edit self, first: Word, second: Word, edit steps: Int) -> Word {
  if first == no_word { return second }
  if @joins.get((first, second)) is some(word) { return word }

  text = "{@spelling(first)}{@spelling(second)}"
  steps += text.size
  word = u32(@widths.position_or_insert(text, @width(first) + @width(second)))
  @joins[(first, second)] = word
  word
}

// Returns the text as it would be set on one line: its words, with one space between them.
pub fn single_spaced(text: Str) -> Text { text.words().list().join(" ") }
