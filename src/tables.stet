// Works out, from the end of the code back to its start, how much room the rest of the copy needs
// at each penalty. A table never says that more is needed than really is.
// - Lane p of an instruction's row is the least position to which its passage can be set backwards,
//   from the station up to here, for a penalty of at most p.
// - Lane p of a station's curve is the least height of all that follows it, likewise.
// So neither ever rises from one lane to the next.
import ./bytecode { Address, Code, Op, Scope, Setting }
import ./cells {
  Block, Cell, Gauge, Shift, block, first_below, full_line, load, set_before, store, too_much,
  width_bits,
}
import ./layout { Grid, Length, Pen, PositiveLength }
import ./plan { Index, Plan, Plans, Span }
import ./route { are_alike }

pub type Tables { plans: Plans, gauge: Gauge, cells: List<Cell>, pub readonly shift: Shift }

// There's a grid for each setting, and the plans have been placed in this many cells.
pub fn Tables.new(
  code: Code,
  grids: [Grid],
  take plans: Plans,
  shift: Shift,
  cell_count: Size,
) -> Tables {
  proved require are_alike(grids)
  claim result.cell_count() == cell_count

  var tables = Tables { plans, gauge: Gauge.new(grids), cells: [], shift }
  tables.cells.grow_by(cell_count, too_much)
  fill_cells(edit tables.cells, code, tables.plans.list, tables.gauge, shift)
  tables
}

pub fn Tables.cell_count(self) -> Size { @cells.size }

simd fn fill_cells(edit cells: [Cell], code: Code, plans: [Plan], gauge: Gauge, shift: Shift) {
  for at, op in code.ops {
    // Settings are taken three at a time, since they share the work of reading the words.
    plan = plans[at]
    var index: u32 = 0
    while index < plan.scope.count {
      is_station = plan.station == at
      match plan.scope.count - index {
        1 => fill_rows<1>(edit cells, op, plan, is_station, index, code, plans, gauge, shift)
        2 => fill_rows<2>(edit cells, op, plan, is_station, index, code, plans, gauge, shift)
        else => fill_rows<3>(edit cells, op, plan, is_station, index, code, plans, gauge, shift)
      }

      index += 3
    }

    if plan.station == at {
      fill_curve(edit cells, op, plan.curve.span(), plans, gauge, shift)
    }
  }
}

// Fills an instruction's rows for `n` of its settings, from the one at `index` on.
inline fn fill_rows<n>(
  edit cells: [Cell],
  op: Op,
  plan: Plan,
  is_station: Bool,
  index: u32,
  code: Code,
  plans: [Plan],
  gauge: Gauge,
  shift: Shift,
) {
  row = plan.rows.span(index)
  (next, other) = (plans[op.next.to].rows.span(index), plans[op.other.to].rows.span(index))
  (next_lanes, other_lanes) = (Index(op.next.penalty >> shift), Index(op.other.penalty >> shift))
  words = code.words.list[op.run.first..op.run.end]
  rulers = gauge.rulers[plan.scope.first + index..][..n]

  for number in 0..row.size / block {
    lane = number * block
    var positions: [Block; n] = [[0; block]; n]
    if op.action is :jump {
      for i in 0..n {
        positions[i] = load(cells, next.start + i * next.size + lane)
      }
    } else if not is_station {
      for i in 0..n {
        first = shifted(cells, next, i, lane - next_lanes)
        second = shifted(cells, other, i, lane - other_lanes)
        for k in 0..block { positions[i][k] = min(first[k], second[k]) }
      }
    }

    if op.ends_line {
      for i in 0..n {
        for k in 0..block { positions[i][k] = min(positions[i][k] | full_line, too_much) }
      }
    }

    // A word that's in pieces may be broken between them, but it takes its trail to a new line.
    var trail = gauge.narrowed(plan.trail)
    for word in reverse 0..words.size {
      gap = if (word == 0) & op.run.is_joined { 0 } else { gauge.gap_width }
      width = gauge.narrowed(words[word].width + gap)
      for i in 0..n {
        set_before(edit positions[i], width, rulers[i].empty_line + width + trail)
      }

      trail = 0
    }

    for i in 0..n {
      store(edit cells, row.start + i * row.size + lane, positions[i])
    }
  }
}

// Returns a block of one of some rows, from any lane. There's no way to pay less than nothing, and
// paying more than the last lane gains nothing.
inline fn shifted(cells: [Cell], rows: Span, i: Int, lane: Int) -> Block {
  start = rows.start + i * rows.size
  first = min(max(lane, -block), rows.size)
  last = cells[start + rows.size - 1]
  (before, within) = (i32(-min(first, 0)), i32(min(rows.size - first, block)))

  var lanes = load(cells, start + first)
  for k in 0..block {
    lanes[k] = if i32(k) < within { lanes[k] } else { last }
  }

  for k in 0..block {
    lanes[k] = if i32(k) < before { too_much } else { lanes[k] }
  }

  lanes
}

inline fn fill_curve(
  edit cells: [Cell],
  op: Op,
  curve: Span,
  plans: [Plan],
  gauge: Gauge,
  shift: Shift,
) {
  if op.action is :accept {
    store(edit cells, curve.start, [0; block])
  } else {
    for edge in [op.next, op.other][..1 + Int(op.action is :fork)] {
      after = plans[edge.to]
      rest = plans[after.station].curve.span()
      scope = if op.action is :enter { Scope { first: op.operand } } else { after.scope }
      for setting in scope.first..scope.first + scope.count {
        (row, line_height) = (after.row(setting), gauge.rulers[setting].line_height)
        lower_curve(edit cells, curve, edge.penalty >> shift, row, rest, line_height, gauge.height)
      }
    }
  }

  // The block before the curve is still too much, and the one after it repeats its last lane.
  end = curve.start + curve.size
  store(edit cells, end, [cells[end - 1]; block])
}

// Lowers a curve to allow for paying `penalty`, setting a passage by its row, and then the rest.
inline fn lower_curve(
  edit cells: [Cell],
  curve: Span,
  penalty: Int,
  row: Span,
  rest: Span,
  line_height: PositiveLength,
  height: Length,
) {
  fewest = Int(cells[row.start + row.size - 1]) >> width_bits
  var paid = 0
  while paid < row.size {
    // Counts that are far above the fewest are rounded down, so that there aren't too many to try.
    var lines = Int(cells[row.start + paid]) >> width_bits
    lines -= (lines - fewest) >> 6
    if lines * line_height <= height {
      passage = i32(Length(lines * line_height))
      skipped = (penalty + paid) & -block
      var source = rest.start + skipped - penalty - paid
      for start in curve.start + skipped..curve.start + curve.size by block {
        var heights = load(cells, source)
        lowest = load(cells, start)
        for k in 0..block { heights[k] = min(heights[k] + passage, lowest[k]) }
        store(edit cells, start, heights)
        source = min(source + block, rest.start + rest.size)
      }
    }

    if lines == fewest { break }
    paid = first_below(cells[row.start..row.start + row.size], lines << width_bits)
  }
}

pub inline fn Tables.station(self, at: Address) -> Address { @plans.list[at].station }

pub inline fn Tables.row(self, at: Address, setting: Setting) -> [Cell] {
  Span { start, size } = @plans.list[at].row(setting)
  @cells[start..start + size]
}

pub inline fn Tables.curve(self, station: Address) -> [Cell] {
  Span { start, size } = @plans.list[station].curve.span()
  @cells[start..start + size]
}

pub inline fn Tables.line_height(self, setting: Setting) -> Int {
  @gauge.rulers[setting].line_height
}

pub inline fn Tables.height(self) -> Length { @gauge.height }

// If this and a position add up to `n + 1` lines and a bit, what's left needs `n` more lines.
pub inline fn Tables.offset(self, pen: Pen) -> Int {
  Int(@gauge.narrowed(pen.width + @gauge.gap_width))
}
