// Works out, from the end of the code back to its start, how much room the rest of the copy needs
// at each penalty. A table never says that more is needed than really is.
//
// The code falls into passages, each of which is set in one size and leads to one station. A
// station is an `enter`, a `leave`, the `accept`, or a fork whose edges lead to different stations.
// - Every instruction has a row for each of its settings. Lane p is the least position to which its
//   passage can be set backwards, from the station up to here, for a penalty of at most p.
// - Every station has a curve. Lane p is the least height of all that follows it, likewise.
// So neither ever rises from one lane to the next. A lane stands for `1 << shift` of penalty.
import masks
import ./bytecode { Address, Code, Edge, Op, Scope, Setting }
import ./layout { Grid, Pen, PositiveLength }
import ./words { Word }

// Tables are worked on, and sized, in blocks of this many lanes.
pub const block = 16

// A position has a count of lines, above a field for the width of the first of them. That width is
// offset so that it carries into the count just when the line overflows. A passage starts out at 0,
// on a line that isn't counted, because the next passage may carry on along it.
pub const width_bits = 17
const full_line: i32 = (1 << width_bits) - 1

// This is taller than any space. As a position it's 8,192 lines, and stands for that many or more.
pub const too_much: i32 = 1 << 30

const max_shift = 56
pub type Shift = Int where 0 <= it <= max_shift

// A grid, with its widths shifted right until they fit in a position.
type Gauge { shift: Shift, capacity: Int, gap_width: Size, line_height: PositiveLength }

fn Gauge.new(grid: Grid) -> Gauge {
  // Each word is counted with a gap, so a line has room for one more.
  capacity = grid.line_width + grid.gap_width
  shift = max(capacity.bit_width() - width_bits, 0)
  Gauge {
    shift,
    capacity: capacity >> shift,
    gap_width: grid.gap_width,
    line_height: grid.line_height,
  }
}

// Where some tables are, in blocks, and the greatest penalty that they have to cover.
type Shelf { start: u32 = 0, blocks: u32 = 0, most: Int = 0 }

type Plan {
  station: Address,
  scope: Scope,
  rows: Shelf = Shelf {},
  curve: Shelf = Shelf {},
  // Whatever is chosen, this much is added to the word before the instruction, and to its last.
  lead: Size = 0,
  trail: Size = 0,
  widest: Size = 0,  // Some word is at least this wide.
}

pub type Tables {
  plans: List<Plan> = [],
  gauges: List<Gauge>,
  pub readonly height: Int,
  cells: List<i32> = [],
  pub readonly shift: Shift = 0,
  // The blocks that filling them works on, at any shift and for the penalties at shift 0.
  fixed_work: F64 = 0.0,
  penalty_work: F64 = 0.0,
}

// Returns tables that are planned, and still to be filled. There's a grid for each setting.
pub fn Tables.new(code: Code, grids: [Grid]) -> Tables {
  var tables = Tables { gauges: grids.map(grid => Gauge.new(grid)), height: grids[0].height }
  tables.plans.reserve(code.ops.size)
  for at, op in code.ops { tables.add_plan(Address(at), op, code) }
  tables
}

inline fn Tables.add_plan(edit self, at: Address, op: Op, code: Code) {
  var plan = Plan { station: at, scope: op.scope }
  if op.action is not :accept {
    other = if op.action is :fork { op.other } else { op.next }
    (first, second) = (@plans[op.next.to], @plans[other.to])
    if op.action is :jump or op.action is :fork { plan.scope = first.scope }

    if op.action is :enter or op.action is :leave or first.station != second.station {
      plan.curve.most = max(@most_after(op.next), @most_after(other))

      // A passage is reckoned to vary by eight lines at most.
      ways = if op.action is :enter { 1 } else { Int(first.scope.count) * 2 }
      @add_work(ways * min(max(first.rows.most, second.rows.most) + 1, 8), plan.curve.most)
    } else {
      plan.station = first.station
      plan.rows.most = max(op.next.penalty + first.rows.most, other.penalty + second.rows.most)
      if not op.run.ends_word and not op.ends_line { plan.trail = min(first.lead, second.lead) }
    }
  }

  if op.run.is_empty() {
    plan.lead = plan.trail
  } else {
    if op.run.is_joined { plan.lead = code.words.list[op.run.first].width }
    plan.widest = max(op.run.widest, code.words.list[op.run.end - 1].width + plan.trail)
  }

  @add_work(Int(plan.scope.count) * (Int(op.run.end - op.run.first) + 1), plan.rows.most)
  @plans.push(plan)
}

// The greatest penalty from an edge to the end of the code.
inline fn Tables.most_after(self, edge: Edge) -> Int {
  edge.penalty + @plans[edge.to].rows.most + @plans[@plans[edge.to].station].curve.most
}

inline fn Tables.add_work(edit self, passes: Int, most: Int) {
  @fixed_work += F64(passes)
  @penalty_work += F64(passes) * F64(most / block)
}

// Returns the least shift at which filling the tables takes about this many operations on blocks.
pub fn Tables.shift_within(self, work: Int) -> Shift? {
  for shift in 0..=max_shift {
    if @fixed_work + @penalty_work / F64(1 << shift) <= F64(work) { return shift }
  }

  none
}

pub fn Tables.is_filled(self) -> Bool { not @cells.is_empty() }

pub fn Tables.fill(edit self, code: Code, shift: Shift) {
  // A table may be read from a block before its start to one after its end. A curve has those
  // blocks to itself, and they carry on from its first and last lanes.
  var end: u32 = 1
  for at in 0..@plans.size {
    edit plan = @plans[at]
    end += plan.rows.place(end, shift) * plan.scope.count
    if plan.station == at { end += plan.curve.place(end + 1, shift) + 2 }
  }

  @shift = shift
  @cells = []
  @cells.grow_by((Int(end) + 1) * block, too_much)
  fill_cells(edit @cells, code, @plans, @gauges, shift, @height)
}

inline fn Shelf.place(edit self, start: u32, shift: Shift) -> u32 {
  (@start, @blocks) = (start, u32((@most >> shift) / block + 1))
  @blocks
}

// Where one table is among the cells.
type Span { start: Int, size: Int }

inline fn Shelf.span(self, index: u32 = 0) -> Span {
  Span { start: Int(@start + index * @blocks) * block, size: Int(@blocks) * block }
}

inline fn Plan.row(self, setting: Setting) -> Span { @rows.span(setting - @scope.first) }

type Block = [i32; block]

inline fn load(cells: [i32], start: Int) -> Block {
  source = cells[start..start + block]
  var lanes = [i32(0); block]
  for k in 0..block { lanes[k] = source[k] }
  lanes
}

inline fn store(edit cells: [i32], start: Int, lanes: Block) {
  cells[start..start + block].copy_from(lanes)
}

simd fn fill_cells(
  edit cells: [i32],
  code: Code,
  plans: [Plan],
  gauges: [Gauge],
  shift: Shift,
  height: Int,
) {
  for at, op in code.ops {
    plan = plans[at]
    words = code.words.list[op.run.first..op.run.end]
    (next, other) = (plans[op.next.to].rows, plans[op.other.to].rows)
    for index in 0..plan.scope.count {
      gauge = gauges[plan.scope.first + index]
      if ((plan.widest + gauge.gap_width) >> gauge.shift) > gauge.capacity { continue }

      row = plan.rows.span(index)
      if plan.station == at {
        store(edit cells, row.start, set_before([0; block], op, words, plan.trail, gauge))
      } else if op.action is :jump {
        source = next.span(index).start
        for lane in 0..row.size by block {
          after = load(cells, source + lane)
          store(edit cells, row.start + lane, set_before(after, op, words, plan.trail, gauge))
        }
      } else {
        (first, second) = (next.span(index), other.span(index))
        (first_lanes, second_lanes) = (op.next.penalty >> shift, op.other.penalty >> shift)
        for lane in 0..row.size by block {
          var after = shifted(cells, first, lane - first_lanes)
          rival = shifted(cells, second, lane - second_lanes)
          for k in 0..block { after[k] = min(after[k], rival[k]) }
          store(edit cells, row.start + lane, set_before(after, op, words, plan.trail, gauge))
        }
      }
    }

    if plan.station == at {
      fill_curve(edit cells, op, plan.curve.span(), plans, gauges, shift, height)
    }
  }
}

// Returns a block of a row, from any lane. There's no way to pay less than nothing, and paying more
// than the last lane gains nothing.
inline fn shifted(cells: [i32], row: Span, lane: Int) -> Block {
  first = min(max(lane, -block), row.size)
  last = cells[row.start + row.size - 1]
  (before, within) = (i32(-first), i32(min(row.size - first, block)))

  var lanes = load(cells, row.start + first)
  for k in 0..block {
    lanes[k] = if i32(k) < within { lanes[k] } else { last }
  }

  for k in 0..block {
    lanes[k] = if i32(k) < before { too_much } else { lanes[k] }
  }

  lanes
}

// Puts an instruction's words ahead of each position. A word that's in pieces may be broken between
// them, but it takes `trail` with it to a new line. No word is wider than a line, so no sum wraps.
inline fn set_before(after: Block, op: Op, words: [Word], trail: Size, gauge: Gauge) -> Block {
  var positions = after
  if op.ends_line {
    for k in 0..block { positions[k] = min(positions[k] | full_line, too_much) }
  }

  empty_line = full_line -% i32.wrap(gauge.capacity)
  var new_line = empty_line +% i32.wrap(trail >> gauge.shift)
  for i in reverse 0..words.size {
    gap = if (i == 0) & op.run.is_joined { 0 } else { gauge.gap_width }
    width = i32.wrap((words[i].width +% gap) >> gauge.shift)
    for k in 0..block {
      moved = positions[k] +% width
      positions[k] = min(max(moved, (moved & ~full_line) | (new_line +% width)), too_much)
    }

    new_line = empty_line
  }

  positions
}

inline fn fill_curve(
  edit cells: [i32],
  op: Op,
  curve: Span,
  plans: [Plan],
  gauges: [Gauge],
  shift: Shift,
  height: Int,
) {
  if op.action is :accept {
    store(edit cells, curve.start, [0; block])
  } else {
    for edge in [op.next, op.other][..1 + Int(op.action is :fork)] {
      after = plans[edge.to]
      rest = plans[after.station].curve.span()
      scope = if op.action is :enter { Scope { first: op.operand } } else { after.scope }
      for setting in scope.first..scope.first + scope.count {
        (row, line_height) = (after.row(setting), gauges[setting].line_height)
        lower_curve(edit cells, curve, edge.penalty >> shift, row, rest, line_height, height)
      }
    }
  }

  end = curve.start + curve.size
  store(edit cells, end, [cells[end - 1]; block])
}

// Lowers a curve to allow for paying `penalty`, setting a passage by its row, and then the rest.
inline fn lower_curve(
  edit cells: [i32],
  curve: Span,
  penalty: Int,
  row: Span,
  rest: Span,
  line_height: Int,
  height: Int,
) {
  fewest = Int(cells[row.start + row.size - 1]) >> width_bits
  var paid = 0
  while paid < row.size {
    // Counts that are far above the fewest are rounded down, so that there aren't too many to try.
    var lines = Int(cells[row.start + paid]) >> width_bits
    lines -= (lines - fewest) >> 6
    if lines * line_height <= height {
      passage = i32(lines * line_height)
      skipped = (penalty + paid) & -block
      var source = rest.start + skipped - penalty - paid
      for start in curve.start + skipped..curve.start + curve.size by block {
        var heights = load(cells, source)
        lowest = load(cells, start)
        for k in 0..block { heights[k] = min(heights[k] +% passage, lowest[k]) }
        store(edit cells, start, heights)
        source = min(source + block, rest.start + rest.size)
      }
    }

    if lines == fewest { break }
    paid = first_below(cells[row.start..row.start + row.size], lines << width_bits)
  }
}

// Returns a table's first lane that's below the limit, or its size if none is.
pub inline fn first_below(table: [i32], limit: Int) -> Int {
  var first = 0, end = table.size
  while end - first > 16 * block {
    middle = ((first + end) / 2) & -block
    if table[middle] >= limit { first = middle } else { end = middle }
  }

  var count = first
  for start in first..end by block { count += count_from(table, start, limit) }
  count
}

// Returns how many lanes are at or above the limit, in the block that starts at this one.
pub inline fn count_from(table: [i32], start: Int, limit: Int) -> Int {
  lanes = load(table, start)
  narrow = i32(min(max(limit, 0), Int(too_much) + 1))
  masks.bitmask_x16(k => lanes[k] >= narrow).count_ones()
}

pub inline fn Tables.station(self, at: Address) -> Address { @plans[at].station }

pub inline fn Tables.row(self, at: Address, setting: Setting) -> [i32] {
  Span { start, size } = @plans[at].row(setting)
  @cells[start..start + size]
}

pub inline fn Tables.curve(self, station: Address) -> [i32] {
  Span { start, size } = @plans[station].curve.span()
  @cells[start..start + size]
}

pub inline fn Tables.line_height(self, setting: Setting) -> Int { @gauges[setting].line_height }

// If this and a position add up to `n + 1` lines and a bit, what's left needs `n` more lines.
pub inline fn Tables.offset(self, pen: Pen, setting: Setting) -> Int {
  min((pen.width + @gauges[setting].gap_width) >> @gauges[setting].shift, 1 << width_bits)
}
