// Breaks words into lines. A line is all in one type size, so filling each line before starting the
// next always takes the least room, and line breaks needn't be choices.

must only panic explicitly

import ./font { UnitsPerEm }

// Lengths are in any one unit that the caller likes, such as hundredths of a point. The limit keeps
// their products with a font's units exact.
pub type Length = Int where 0 <= it <= 1_000_000_000
pub type PositiveLength = Length where it >= 1

// The box that an advertisement has to fit.
pub data Space { width: Length, height: Length }

// `em` is the font size, and `line_height` is all the height that one line takes.
pub data TypeSize { em: PositiveLength, line_height: PositiveLength }

// A length times a font's units to the em is less than this.
pub type LineWidth = Size where it < 1 << 46

// A space as it looks to one type size. The widths are in the font's units.
pub data Grid {
  line_width: LineWidth,
  gap_width: Size,
  line_height: PositiveLength,
  height: Length,
}

pub fn Grid.new(space: Space, size: TypeSize, units_per_em: UnitsPerEm, gap_width: Size) -> Grid {
  // Rounding neither lets a line overflow nor refuses one that fits.
  claim every width: Size {
    (width <= result.line_width) == (width * size.em <= space.width * units_per_em)
  }

  line_width = space.width * units_per_em / size.em
  Grid { line_width, gap_width, line_height: size.line_height, height: space.height }
}

// The width of a line that has been ended, which leaves no room for a word on any grid.
const ended = 1 << 57

// How far a branch has got: `bottom` is the foot of its last line, and `width` is that line's.
pub data Pen { bottom: Length = 0, width: Int = ended } where 0 <= width <= ended

// The width of a branch's open word, if it has none.
pub const no_word = -1

pub spec fn Pen.is_ended(self) -> Bool { @width == ended }

pub fn Pen.end_line(self) -> Pen { Pen { bottom: @bottom, width: ended } }

// Returns the pen after more words, if there's room for them all on its line.
pub fn Pen.on_same_line(self, words_width: Size, grid: Grid) -> Pen? {
  width = @width + grid.gap_width + words_width
  if width <= grid.line_width { Pen { bottom: @bottom, width } } else { none }
}

// Returns the pen after one more word, or none if the word doesn't fit.
pub fn Pen.after(self, word_width: Size, grid: Grid) -> Pen? {
  claim if result is some(pen) {
    word_width <= pen.width <= grid.line_width and pen.bottom <= max(@bottom, grid.height)
  }

  // Words never overlap.
  claim if result is some(pen) {
    pen.bottom >= @bottom + grid.line_height
      or (pen.bottom == @bottom and pen.width >= @width + grid.gap_width + word_width)
  }

  claim if word_width <= grid.line_width and @bottom + grid.line_height <= grid.height {
    result is not none
  }

  if @on_same_line(word_width, grid) is some(pen) { return pen }

  bottom = @bottom + grid.line_height
  if word_width > grid.line_width or bottom > grid.height { return none }
  Pen { bottom, width: word_width }
}

// Returns the pen after a piece is added to its last word, which may send that word down to the
// next line. Returns none if the word no longer fits.
pub fn Pen.after_piece(self, word_width: Size, piece_width: Size, grid: Grid) -> Pen? {
  width = @width + piece_width
  if width <= grid.line_width { return Pen { bottom: @bottom, width } }

  whole = word_width + piece_width
  if whole > grid.line_width { none } else { @end_line().after(whole, grid) }
}

// Pens that are part of a line apart can't be ranked, since the higher may have the fuller line. So
// only those with the same phase are compared. All the pens whose lines have ended share one.
pub fn Pen.phase(self, grid: Grid) -> u32 {
  u32(if @width == ended { grid.line_height } else { @bottom % grid.line_height })
}

// Whether this pen leaves at least as much room as another that has the same phase.
pub fn Pen.is_no_further_than(self, other: Pen) -> Bool {
  @bottom < other.bottom or (@bottom == other.bottom and @width <= other.width)
}

// The rest is only for proofs. src/route.stet has the argument that words may be set in runs
// (`words_that_fit_stay_on_the_line`), and that a branch with as much room can stand in for another
// (`a_lead_lasts`).

// A word ends up in the same place whether it's set whole or a piece at a time.
pub proof fn pieces_are_set_as_their_word_is(
  pen: Pen,
  first: Size,
  second: Size,
  both: Size,
  grid: Grid,
) {
  require both == first + second

  claim pen.after(both, grid) == match pen.after(first, grid) {
    some(middle) => middle.after_piece(first, second, grid)
    none => none
  }
}

// Whether `a` is a whole line higher than `b`, or else is no lower and no fuller.
pub spec fn has_as_much_room(a: Pen, b: Pen, grid: Grid) -> Bool {
  a.bottom + grid.line_height <= b.bottom or (a.bottom <= b.bottom and a.width <= b.width)
}

pub proof fn order_within_a_phase_is_by_room(a: Pen, b: Pen, grid: Grid) {
  require a.phase(grid) == b.phase(grid), a.is_no_further_than(b)

  claim has_as_much_room(a, b, grid) and a.is_ended() == b.is_ended()
}
