// The cells of the forecast's tables, which are worked on a block at a time. A cell is a height, or
// a position in a passage.
import masks
import ./layout { Grid, Length, PositiveLength }
import ./route { are_alike }

pub const block = 16

// A position has a count of lines, above a field for the width of the first of them. That width is
// offset so that it carries into the count just when the line overflows. A passage starts out at 0,
// on a line that isn't counted, because the next passage may carry on along it.
pub const width_bits = 17
pub const full_line: i32 = (1 << width_bits) - 1

// This is taller than any space. As a position it's 8,192 lines, and stands for that many or more.
pub const too_much: i32 = 1 << 30

pub type Cell = i32 where 0 <= it <= too_much
pub const cell_bytes = 4

pub const max_shift = 56
pub type Shift = Int where 0 <= it <= max_shift

// A width that's been shifted to fit in a position. The greatest is wider than any line.
pub type Narrow = i32 where 0 <= it <= 1 << width_bits

// The grids, as positions measure them. There's a ruler for each setting.
pub type Gauge {
  pub readonly gap_width: Size,
  pub readonly height: Length,
  pub readonly rulers: List<Ruler>,
  pub readonly grids: ProofOnly<List<Grid>>,
}
  claim @rulers.size == @grids.size
  claim every i, grid in @grids {
    grid.height == @height and grid.gap_width == @gap_width and @rulers[i].is_for(grid)
  }

// Widths are shifted down by `shift`, so that a line's fits in a position.
pub data Ruler { shift: Shift, empty_line: Narrow, line_height: PositiveLength }

// Whatever the other sizes are, widths are exact, or are rounded by under 1/65,536 of a line.
pub spec fn Ruler.is_for(self, grid: Grid) -> Bool {
  line = (grid.line_width + grid.gap_width) >> @shift
  @line_height == grid.line_height
    and @empty_line == full_line - line
    and @shift <= 40
    and (@shift == 0 or line >= 65_536)
}

pub fn Gauge.new(grids: [Grid]) -> Gauge {
  proved require are_alike(grids)
  claim result.grids == grids

  Grid { gap_width, height, .. } = grids[0]
  Gauge { gap_width, height, rulers: grids.map(grid => Ruler.new(grid)), grids: proof_only(grids) }
}

// Each word is counted with a gap, so a line has room for one more.
fn Ruler.new(grid: Grid) -> Ruler {
  claim result.is_for(grid)

  line = grid.line_width + grid.gap_width
  shift = max(line.bit_width() - width_bits, 0)
  Ruler { shift, empty_line: full_line - i32(line >> shift), line_height: grid.line_height }
}

pub inline fn Ruler.narrowed(self, width: Int) -> Narrow {
  require width >= 0

  i32(min(width >> @shift, 1 << width_bits))
}

pub type Block = [Cell; block]

pub inline fn load(cells: [Cell], start: Int) -> Block {
  claim 0 <= start <= cells.size - block and every k in 0..block { result[k] == cells[start + k] }

  source = cells[start..start + block]
  var lanes: Block = [0; block]
  for k in 0..block { lanes[k] = source[k] }
  lanes
}

pub inline fn store(edit cells: [Cell], start: Int, lanes: Block) {
  claim 0 <= start <= cells.size - block and every i in 0..cells.size {
    cells[i] == if start <= i < start + block { lanes[i - start] } else { (old cells)[i] }
  }

  cells[start..start + block].copy_from(lanes)
}

// Puts a word ahead of each position. `alone` is the field for a line that has only that word.
pub inline fn set_before(edit positions: Block, width: Narrow, alone: i32) {
  claim if alone >= 0 {
    every k in 0..block { positions[k] == with_word((old positions)[k], width, alone) }
  }

  for k in 0..block {
    moved = positions[k] + width
    wrapped = min(max(moved, (moved & ~full_line) | alone), too_much)
    positions[k] = if alone > full_line { too_much } else { wrapped }
  }
}

pub spec fn with_word(position: Int, width: Int, alone: Int) -> Int {
  moved = position + width
  if alone > full_line {
    too_much
  } else {
    min(max(moved, (moved >> width_bits << width_bits) + alone), too_much)
  }
}

// Whether a table is below the limit from this lane on. Nothing else about its order matters.
pub spec fn is_below_from(table: [Cell], lane: Int, limit: Int) -> Bool {
  0 <= lane < table.size and every later in lane..table.size { table[later] < limit }
}

// Returns a table's first lane that's below the limit, or its size if none is.
pub inline fn first_below(table: [Cell], limit: Int) -> Int {
  claim 0 <= result <= table.size
  claim every lane in 0..table.size {
    if is_below_from(table, lane, limit) { result <= lane }
  }

  var first = 0, end = table.size
  while end - first > 16 * block {
    middle = ((first + end) / 2) & -block
    if table[middle] >= limit { first = middle } else { end = middle }
  }

  var count = first
  for start in first..end by block {
    invariant 0 <= count <= start

    count += count_from(table, start, limit)
  }

  count
}

// Returns how many lanes are at or above the limit, in the block that starts at this one.
pub inline fn count_from(table: [Cell], start: Int, limit: Int) -> Int {
  claim 0 <= result <= block
  claim every lane in 0..table.size {
    if is_below_from(table, lane, limit) { result <= max(lane - start, 0) }
  }

  lanes = load(table, start)
  narrow = i32(min(max(limit, 0), Int(too_much) + 1))
  masks.bitmask_x16(k => lanes[k] >= narrow).count_ones()
}
