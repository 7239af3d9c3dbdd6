// The words of the copy, measured once. The machine handles them a run at a time.
import unicode
import ./font { Font, MissingGlyph }

// `start` is where the space before the word is in the text, and the width is in the font's units.
// Wording that's kept together counts as one word, with its spaces inside it.
pub data Word { width: Size, start: u32, end: u32 }

// Words that follow one another, with no choice between them.
pub data Run {
  first: u32 = 0,
  end: u32 = 0,
  width: Size = 0,  // This is as they'd be set on one line.
  hash: Hash = Hash {},
  is_joined: Bool = false,  // The first word adds to the one before it, if that hasn't been ended.
  ends_word: Bool = false,  // Nothing adds to the last word.
} where first <= end

pub fn Run.is_empty(self) -> Bool { @first == @end }

// A polynomial in a text's bytes, so a text has the same hash however it was put together. A space
// counts as 0. Adding the text to another multiplies that one's `sum` by `scale`.
pub data Hash { sum: u32 = 0, scale: u32 = 1 }

pub const hash_base: u32 = 0x9e37_79b1

// Each word in `text` has one space before it.
pub type Words {
  pub readonly text: Text,
  pub readonly list: List<Word>,
  pub readonly gap_width: Size,
}

pub spec fn Words.of(self, run: Run) -> [Word] {
  if run.first <= run.end <= @list.size { @list[run.first..run.end] } else { [] }
}

// Whether a run is of these words, and has their width.
pub spec fn Words.has(self, run: Run) -> Bool {
  run.first <= run.end <= @list.size
    and (run.is_empty()
      or run.width == @of(run).sum(word => word.width) + (run.end - run.first - 1) * @gap_width)
}

// Adding words spoils no run of the earlier ones.
pub spec fn Words.keeps_the_runs_of(self, earlier: Words) -> Bool {
  every run: Run {
    if earlier.has(run) { @has(run) }
  }
}

pub fn Words.new(font: Font) -> Words fails MissingGlyph {
  claim if succeeds { result.gap_width == font.width(" ") }

  Words { text: "", list: [], gap_width: font.measure(" ") }
}

// Returns a text as a run. Any run of ASCII white space is one gap between words.
pub fn Words.add(edit self, text: Str, font: Font) -> Run fails MissingGlyph {
  claim if succeeds { @has(result) }
  claim @keeps_the_runs_of(old self)
  claim @gap_width == old @gap_width

  first = @list.size
  @text.reserve(text.size + 1)
  for spelling in text.words() { @push(spelling, font) }

  Run {
    ..@run(first, @list.size),
    is_joined: text.bytes.first() is some(byte) and not byte.is_space(),
    ends_word: text.bytes.last() is some(byte) and byte.is_space(),
  }
}

// Returns a text as a run of one word, spaces and all, which is joined to the word before it.
pub fn Words.add_unbroken(edit self, text: Str, font: Font) -> Run fails MissingGlyph {
  claim if succeeds { @has(result) }
  claim @keeps_the_runs_of(old self)

  if text.is_empty() { return Run {} }

  @push(text, font)
  Run { ..@run(@list.size - 1, @list.size), is_joined: true }
}

inline fn Words.push(edit self, spelling: Str, font: Font) fails MissingGlyph {
  start = u32(@text.size)
  @text.push(' ')
  @text.add(spelling)
  @list.push(Word { width: font.measure(spelling), start, end: u32(@text.size) })
}

// Returns a run of words that have already been added.
pub fn Words.run(self, first: Int, end: Int) -> Run {
  claim @has(result)

  if first == end { return Run {} }

  var hash = Hash {}
  for byte in @spelling(first, end).bytes {
    hash = Hash { sum: hash.sum *% hash_base +% u32(byte ^ ' '), scale: hash.scale *% hash_base }
  }

  width = @list[first..end].sum(word => word.width) + (end - first - 1) * @gap_width
  Run { first: u32(first), end: u32(end), width, hash }
}

// Returns one or more words, with a space between them.
pub fn Words.spelling(self, first: Int, end: Int) -> Str {
  @text[Int(@list[first].start) + 1..Int(@list[end - 1].end)]
}

// The ends of a run that isn't empty.
pub inline fn Words.first_byte(self, run: Run) -> u8 { @text[Int(@list[run.first].start) + 1] }
pub inline fn Words.last_byte(self, run: Run) -> u8 { @text[Int(@list[Int(run.end) - 1].end) - 1] }

// Returns the text as it would be set on one line: its words, with one space between them.
pub fn single_spaced(text: Str) -> Text { text.words().list().join(" ") }

const other_white_space = ascii_set_where(byte => byte.is_space() and byte != ' ')

// Whether all of a text's white space is in single spaces.
pub fn has_plain_gaps(text: Str) -> Bool {
  text.find_in(other_white_space) is none and not text.contains("  ")
}

// Whether a reader would see nothing of a text.
pub fn looks_blank(text: Str) -> Bool {
  text.chars.all(char => char.is_space() or unicode.is_default_ignorable(char))
}
