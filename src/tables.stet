// Works out, from the end of the code back to its start, how much room the rest of the copy needs
// at each penalty. A table never says that more is needed than really is.
//
// The code falls into passages, each of which is set in one size and leads to one station. A
// station is an `enter`, a `leave`, the `accept`, or a fork whose edges lead to different stations.
// - Every instruction has a row for each of its settings. Lane p is the least position to which its
//   passage can be set backwards, from the station up to here, for a penalty of at most p.
// - Every station has a curve. Lane p is the least height of all that follows it, likewise.
// So neither ever rises from one lane to the next. A lane stands for `1 << shift` of penalty.
import masks
import ./bytecode { Address, Code, Edge, Op, Scope, Setting }
import ./layout { Grid, Length, Pen, PositiveLength }

// Tables are worked on, and sized, in blocks of this many lanes.
pub const block = 16

// A position has a count of lines, above a field for the width of the first of them. That width is
// offset so that it carries into the count just when the line overflows. A passage starts out at 0,
// on a line that isn't counted, because the next passage may carry on along it.
pub const width_bits = 17
const full_line: i32 = (1 << width_bits) - 1

// This is taller than any space. As a position it's 8,192 lines, and stands for that many or more.
const too_much: i32 = 1 << 30

pub type Cell = i32 where 0 <= it <= too_much

const max_shift = 56
pub type Shift = Int where 0 <= it <= max_shift

// A width that's been shifted to fit in a position. The greatest is wider than any line.
type Narrow = i32 where 0 <= it <= 1 << width_bits

// The grids, as positions measure them. There's a ruler for each setting.
type Gauge { shift: Shift, gap_width: Size, height: Length, rulers: List<Ruler> }
type Ruler { empty_line: Narrow, line_height: PositiveLength }

// Each word is counted with a gap, so a line has room for one more.
fn Gauge.new(grids: [Grid]) -> Gauge {
  Grid { gap_width, height, .. } = grids[0]
  var widest = 0
  for grid in grids { widest = max(widest, grid.line_width + gap_width) }

  shift = max(widest.bit_width() - width_bits, 0)
  rulers = grids.map(grid => Ruler {
    empty_line: full_line - i32((grid.line_width + gap_width) >> shift),
    line_height: grid.line_height,
  })

  Gauge { shift, gap_width, height, rulers }
}

inline fn Gauge.narrowed(self, width: Int) -> Narrow {
  require width >= 0

  i32(min(width >> @shift, 1 << width_bits))
}

// Where some tables are, in blocks, and the greatest penalty that they have to cover.
type Shelf { start: u32 = 0, blocks: u32 = 0, most: Int = 0 }

type Plan {
  station: Address,
  scope: Scope,
  rows: Shelf = Shelf {},
  curve: Shelf = Shelf {},
  // Whatever is chosen, this much is added to the word before the instruction, and to its last.
  lead: Size = 0,
  trail: Size = 0,
}

pub type Tables {
  plans: List<Plan> = [],
  gauge: Gauge,
  cells: List<Cell> = [],
  pub readonly shift: Shift = 0,
  // The blocks that filling them works on, at any shift and for the penalties at shift 0.
  fixed_work: F64 = 0.0,
  penalty_work: F64 = 0.0,
}

// Returns tables that are planned, and still to be filled. There's a grid for each setting.
pub fn Tables.new(code: Code, grids: [Grid]) -> Tables {
  var tables = Tables { gauge: Gauge.new(grids) }
  tables.plans.reserve(code.ops.size)
  for at, op in code.ops { tables.add_plan(Address(at), op, code) }
  tables
}

inline fn Tables.add_plan(edit self, at: Address, op: Op, code: Code) {
  var plan = Plan { station: at, scope: op.scope }
  if op.action is not :accept {
    other = if op.action is :fork { op.other } else { op.next }
    (first, second) = (@plans[op.next.to], @plans[other.to])
    if op.action is :jump or op.action is :fork { plan.scope = first.scope }

    if op.action is :enter or op.action is :leave or first.station != second.station {
      plan.curve.most = max(@most_after(op.next), @most_after(other))

      // A passage is reckoned to vary by eight lines at most.
      ways = if op.action is :enter { 1 } else { Int(first.scope.count) * 2 }
      @add_work(ways * min(max(first.rows.most, second.rows.most) + 1, 8), plan.curve.most)
    } else {
      plan.station = first.station
      plan.rows.most = max(op.next.penalty + first.rows.most, other.penalty + second.rows.most)
      if not op.run.ends_word and not op.ends_line { plan.trail = min(first.lead, second.lead) }
    }
  }

  if op.run.is_empty() {
    plan.lead = plan.trail
  } else if op.run.is_joined {
    plan.lead = code.words.list[op.run.first].width
  }

  @add_work(Int(plan.scope.count) * (Int(op.run.end - op.run.first) + 1), plan.rows.most)
  @plans.push(plan)
}

// The greatest penalty from an edge to the end of the code.
inline fn Tables.most_after(self, edge: Edge) -> Int {
  edge.penalty + @plans[edge.to].rows.most + @plans[@plans[edge.to].station].curve.most
}

inline fn Tables.add_work(edit self, passes: Int, most: Int) {
  @fixed_work += F64(passes)
  @penalty_work += F64(passes) * F64(most / block)
}

// Returns the least shift at which filling the tables takes about this many operations on blocks.
pub fn Tables.shift_within(self, work: Int) -> Shift? {
  for shift in 0..=max_shift {
    if @fixed_work + @penalty_work / F64(1 << shift) <= F64(work) { return shift }
  }

  none
}

pub fn Tables.is_filled(self) -> Bool { not @cells.is_empty() }

pub fn Tables.fill(edit self, code: Code, shift: Shift) {
  // A table may be read from a block before its start to one after its end. A curve has those
  // blocks to itself, and they carry on from its first and last lanes.
  var end: u32 = 1
  for at in 0..@plans.size {
    edit plan = @plans[at]
    end += plan.rows.place(end, shift) * plan.scope.count
    if plan.station == at { end += plan.curve.place(end + 1, shift) + 2 }
  }

  @shift = shift
  @cells = []
  @cells.grow_by((Int(end) + 1) * block, too_much)
  fill_cells(edit @cells, code, @plans, @gauge, shift)
}

inline fn Shelf.place(edit self, start: u32, shift: Shift) -> u32 {
  (@start, @blocks) = (start, u32((@most >> shift) / block + 1))
  @blocks
}

// Where one table is among the cells.
type Span { start: Index, size: Index }
type Index = Int where 0 <= it < 1 << 40

inline fn Shelf.span(self, index: u32 = 0) -> Span {
  Span { start: Int(@start + index * @blocks) * block, size: Int(@blocks) * block }
}

inline fn Plan.row(self, setting: Setting) -> Span { @rows.span(setting - @scope.first) }

type Block = [Cell; block]

inline fn load(cells: [Cell], start: Int) -> Block {
  source = cells[start..start + block]
  var lanes: Block = [0; block]
  for k in 0..block { lanes[k] = source[k] }
  lanes
}

inline fn store(edit cells: [Cell], start: Int, lanes: Block) {
  cells[start..start + block].copy_from(lanes)
}

simd fn fill_cells(edit cells: [Cell], code: Code, plans: [Plan], gauge: Gauge, shift: Shift) {
  for at, op in code.ops {
    // Settings are taken three at a time, since they share the work of reading the words.
    plan = plans[at]
    var index: u32 = 0
    while index < plan.scope.count {
      is_station = plan.station == at
      match plan.scope.count - index {
        1 => fill_rows<1>(edit cells, op, plan, is_station, index, code, plans, gauge, shift)
        2 => fill_rows<2>(edit cells, op, plan, is_station, index, code, plans, gauge, shift)
        else => fill_rows<3>(edit cells, op, plan, is_station, index, code, plans, gauge, shift)
      }

      index += 3
    }

    if plan.station == at {
      fill_curve(edit cells, op, plan.curve.span(), plans, gauge, shift)
    }
  }
}

// Fills an instruction's rows for `n` of its settings, from the one at `index` on.
inline fn fill_rows<n>(
  edit cells: [Cell],
  op: Op,
  plan: Plan,
  is_station: Bool,
  index: u32,
  code: Code,
  plans: [Plan],
  gauge: Gauge,
  shift: Shift,
) {
  row = plan.rows.span(index)
  (next, other) = (plans[op.next.to].rows.span(index), plans[op.other.to].rows.span(index))
  (next_lanes, other_lanes) = (Index(op.next.penalty >> shift), Index(op.other.penalty >> shift))
  words = code.words.list[op.run.first..op.run.end]
  rulers = gauge.rulers[plan.scope.first + index..][..n]

  for number in 0..row.size / block {
    lane = number * block
    var positions: [Block; n] = [[0; block]; n]
    if op.action is :jump {
      for i in 0..n {
        positions[i] = load(cells, next.start + i * next.size + lane)
      }
    } else if not is_station {
      for i in 0..n {
        first = shifted(cells, next, i, lane - next_lanes)
        second = shifted(cells, other, i, lane - other_lanes)
        for k in 0..block { positions[i][k] = min(first[k], second[k]) }
      }
    }

    if op.ends_line {
      for i in 0..n {
        for k in 0..block { positions[i][k] = min(positions[i][k] | full_line, too_much) }
      }
    }

    // A word that's in pieces may be broken between them, but it takes its trail to a new line.
    var trail = gauge.narrowed(plan.trail)
    for word in reverse 0..words.size {
      gap = if (word == 0) & op.run.is_joined { 0 } else { gauge.gap_width }
      width = gauge.narrowed(words[word].width + gap)
      for i in 0..n {
        set_before(edit positions[i], width, rulers[i].empty_line + width + trail)
      }

      trail = 0
    }

    for i in 0..n {
      store(edit cells, row.start + i * row.size + lane, positions[i])
    }
  }
}

// Returns a block of one of some rows, from any lane. There's no way to pay less than nothing, and
// paying more than the last lane gains nothing.
inline fn shifted(cells: [Cell], rows: Span, i: Int, lane: Int) -> Block {
  start = rows.start + i * rows.size
  first = min(max(lane, -block), rows.size)
  last = cells[start + rows.size - 1]
  (before, within) = (i32(-min(first, 0)), i32(min(rows.size - first, block)))

  var lanes = load(cells, start + first)
  for k in 0..block {
    lanes[k] = if i32(k) < within { lanes[k] } else { last }
  }

  for k in 0..block {
    lanes[k] = if i32(k) < before { too_much } else { lanes[k] }
  }

  lanes
}

// Puts a word ahead of each position. `alone` is the field for a line that has only that word.
inline fn set_before(edit positions: Block, width: Narrow, alone: i32) {
  for k in 0..block {
    moved = positions[k] + width
    wrapped = min(max(moved, (moved & ~full_line) | alone), too_much)
    positions[k] = if alone > full_line { too_much } else { wrapped }
  }
}

inline fn fill_curve(
  edit cells: [Cell],
  op: Op,
  curve: Span,
  plans: [Plan],
  gauge: Gauge,
  shift: Shift,
) {
  if op.action is :accept {
    store(edit cells, curve.start, [0; block])
  } else {
    for edge in [op.next, op.other][..1 + Int(op.action is :fork)] {
      after = plans[edge.to]
      rest = plans[after.station].curve.span()
      scope = if op.action is :enter { Scope { first: op.operand } } else { after.scope }
      for setting in scope.first..scope.first + scope.count {
        (row, line_height) = (after.row(setting), gauge.rulers[setting].line_height)
        lower_curve(edit cells, curve, edge.penalty >> shift, row, rest, line_height, gauge.height)
      }
    }
  }

  end = curve.start + curve.size
  store(edit cells, end, [cells[end - 1]; block])
}

// Lowers a curve to allow for paying `penalty`, setting a passage by its row, and then the rest.
inline fn lower_curve(
  edit cells: [Cell],
  curve: Span,
  penalty: Int,
  row: Span,
  rest: Span,
  line_height: PositiveLength,
  height: Length,
) {
  fewest = Int(cells[row.start + row.size - 1]) >> width_bits
  var paid = 0
  while paid < row.size {
    // Counts that are far above the fewest are rounded down, so that there aren't too many to try.
    var lines = Int(cells[row.start + paid]) >> width_bits
    lines -= (lines - fewest) >> 6
    if lines * line_height <= height {
      passage = i32(Length(lines * line_height))
      skipped = (penalty + paid) & -block
      var source = rest.start + skipped - penalty - paid
      for start in curve.start + skipped..curve.start + curve.size by block {
        var heights = load(cells, source)
        lowest = load(cells, start)
        for k in 0..block { heights[k] = min(heights[k] + passage, lowest[k]) }
        store(edit cells, start, heights)
        source = min(source + block, rest.start + rest.size)
      }
    }

    if lines == fewest { break }
    paid = first_below(cells[row.start..row.start + row.size], lines << width_bits)
  }
}

// Returns a table's first lane that's below the limit, or its size if none is.
pub inline fn first_below(table: [Cell], limit: Int) -> Int {
  var first = 0, end = table.size
  while end - first > 16 * block {
    middle = ((first + end) / 2) & -block
    if table[middle] >= limit { first = middle } else { end = middle }
  }

  var count = first
  for start in first..end by block { count += count_from(table, start, limit) }
  count
}

// Returns how many lanes are at or above the limit, in the block that starts at this one.
pub inline fn count_from(table: [Cell], start: Int, limit: Int) -> Int {
  lanes = load(table, start)
  narrow = i32(min(max(limit, 0), Int(too_much) + 1))
  masks.bitmask_x16(k => lanes[k] >= narrow).count_ones()
}

pub inline fn Tables.station(self, at: Address) -> Address { @plans[at].station }

pub inline fn Tables.row(self, at: Address, setting: Setting) -> [Cell] {
  Span { start, size } = @plans[at].row(setting)
  @cells[start..start + size]
}

pub inline fn Tables.curve(self, station: Address) -> [Cell] {
  Span { start, size } = @plans[station].curve.span()
  @cells[start..start + size]
}

pub inline fn Tables.line_height(self, setting: Setting) -> Int {
  @gauge.rulers[setting].line_height
}

pub inline fn Tables.height(self) -> Length { @gauge.height }

// If this and a position add up to `n + 1` lines and a bit, what's left needs `n` more lines.
pub inline fn Tables.offset(self, pen: Pen) -> Int {
  Int(@gauge.narrowed(pen.width + @gauge.gap_width))
}
