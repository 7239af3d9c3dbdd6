// Works out, from the end of the code back to its start, how much room the rest of the copy needs
// at each penalty. A table never says that more is needed than really is.
// - Lane p of an instruction's row is the least position to which its passage can be set backwards,
//   from the station up to here, for a penalty of at most p.
// - Lane p of a station's curve is the least height of all that follows it, likewise.
// So neither ever rises from one lane to the next.
part proofs/rows, proofs/curves

import ./bytecode { Address, Code, Edge, Op, Scope, Setting }
import ./cells {
  Block, Cell, Gauge, Narrow, Ruler, Shift, block, first_below, full_line, is_below_from, load,
  set_before, store, too_much, width_bits, with_word,
}
import ./layout { Grid, Length, Pen, PositiveLength }
import ./nesting { Context, Nest, a_digit_comes_off_again, nest_at }
import ./plan { Plan, Plans, Scale, Span, allows_for, are_placed, are_plans_for, is_planned }
import ./route { Progress, Route, Standing, are_alike, may_run, op_at, words_at }

pub type Tables {
  plans: Plans,
  gauge: Gauge,
  nests: List<Nest>,
  cells: List<Cell>,
  pub readonly scale: Scale,
  code: ProofOnly<Code>,
}
  claim @sheet().is_planned() and are_placed(@plans.list, @scale, @cells.size)
  claim @nests == @code.nests
  claim every at in 0..@plans.list.size { @sheet().is_filled(@cells, at) }

pub spec fn Tables.sheet(self) -> Sheet {
  Sheet { code: @code, plans: @plans.list, gauge: @gauge, scale: @scale }
}

// There's a grid for each setting, and the plans have been placed in this many cells.
pub fn Tables.new(
  code: Code,
  grids: [Grid],
  take plans: Plans,
  scale: Scale,
  cell_count: Size,
) -> Tables {
  proved require are_alike(grids)
    and are_plans_for(plans.list, code)
    and are_placed(plans.list, scale, cell_count)
  claim result.cell_count() == cell_count
  claim identical(result.sheet().code, code) and result.sheet().gauge.grids == grids

  gauge = Gauge.new(grids)
  var cells = List<Cell>()
  cells.grow_by(cell_count, too_much)
  fill_cells(edit cells, code, plans.list, gauge, scale)
  Tables { plans, gauge, nests: code.nests, cells, scale, code: proof_only(code) }
}

pub fn Tables.cell_count(self) -> Size { @cells.size }

simd fn fill_cells(edit cells: [Cell], code: Code, plans: [Plan], gauge: Gauge, scale: Scale) {
  spec sheet = Sheet { code, plans, gauge, scale }

  proved require sheet.is_planned() and are_placed(plans, scale, cells.size)
  claim every at in 0..plans.size { sheet.is_filled(cells, at) }

  for at, op in code.ops {
    // Settings are taken three at a time, since they share the work of reading the words.
    plan = plans[at]
    spec before = cells
    var index: u32 = 0
    while index < plan.scope.count {
      invariant every done in 0..min(Int(index), Int(plan.scope.count)) {
        sheet.has_low_row(cells, at, done)
      }

      spec partial = cells
      match plan.scope.count - index {
        1 => fill_rows<1>(edit cells, at, op, plan, index, code, plans, gauge, scale)
        2 => fill_rows<2>(edit cells, at, op, plan, index, code, plans, gauge, scale)
        else => fill_rows<3>(edit cells, at, op, plan, index, code, plans, gauge, scale)
      }

      proof filling_keeps_the_earlier_rows(sheet, partial, cells, at, index)
      index += 3
    }

    if plan.station == at {
      spec partial = cells
      for curve in 0..plan.curve_count {
        invariant every done in 0..Int(curve) { sheet.has_low_curve(cells, at, done) }

        proof filling_keeps_the_earlier_tables(sheet, partial, cells, at)
        fill_curve(edit cells, at, op, curve, code, plans, gauge, scale)
      }

      proof filling_keeps_the_earlier_rows(sheet, partial, cells, at, plan.scope.count)
    }

    proof filling_keeps_the_earlier_tables(sheet, before, cells, at)
  }
}

// Fills an instruction's rows for `n` of its settings, from the one at `index` on.
inline fn fill_rows<n>(
  edit cells: [Cell],
  at: Int,
  op: Op,
  plan: Plan,
  index: u32,
  code: Code,
  plans: [Plan],
  gauge: Gauge,
  scale: Scale,
) {
  spec sheet = Sheet { code, plans, gauge, scale }

  proved require sheet.is_ready_for(cells, at) and op == code.ops[at] and plan == plans[at]
  claim agree_below(cells, old cells, plan.row_start(index))
  claim every i in 0..n { sheet.has_low_row(cells, at, index + i) }

  row = plan.rows.span(index)
  (next, other) = (plans[op.next.to].rows.span(index), plans[op.other.to].rows.span(index))
  (next_lanes, other_lanes) = (op.next.penalty >> scale.shift, op.other.penalty >> scale.shift)
  words = code.words.list[op.run.first..op.run.end]
  rulers = gauge.rulers[plan.scope.first + index..][..n]

  spec setting = plan.scope.first + index
  for number in 0..row.size / block {
    invariant every i in 0..n {
      every lane in 0..number * block {
        sheet.is_low(at, setting + i, 0, lane, cell(cells, row.start + i * row.size + lane))
      }
    }

    lane = number * block
    var positions: [Block; n] = [[0; block]; n]
    if op.action is :jump {
      for i in 0..n {
        invariant every done in 0..i {
          sheet.starts_block(cells, at, index + done, lane, positions[done])
        }

        positions[i] = load(cells, next.start + i * next.size + lane)
      }
    } else if plan.station != at {
      for i in 0..n {
        invariant every done in 0..i {
          sheet.starts_block(cells, at, index + done, lane, positions[done])
        }

        first = shifted(cells, next, i, lane - next_lanes)
        positions[i] = lower_of(first, shifted(cells, other, i, lane - other_lanes))
      }
    }

    proof filling_keeps_the_earlier_tables(sheet, old cells, cells, at)
    prove every i in 0..n {
      every k in 0..block {
        sheet.is_low_after(at, setting + i, lane + k, positions[i][k])
      }
    } by {
      a_start_is_low(sheet, cells, at, index + i, lane + k)
    }

    spec started = positions
    if op.ends_line { end_lines<n>(edit positions) }
    prove every i in 0..n {
      every k in 0..block {
        sheet.is_low(at, setting + i, words.size, lane + k, positions[i][k])
      }
    } by {
      an_ending_stays_low(sheet, at, setting + i, lane + k, started[i][k])
    }

    // A word that's in pieces may be broken between them, but it takes its trail to a new line.
    var trail: Size = plan.trail
    for word in reverse 0..words.size {
      invariant trail == if word == words.size { plan.trail } else { 0 }
      invariant every i in 0..n {
        every k in 0..block {
          sheet.is_low(at, setting + i, word, lane + k, positions[i][k])
        }
      }

      gap = if (word == 0) & op.run.is_joined { 0 } else { gauge.gap_width }
      spec later = positions
      set_before_each<n>(edit positions, words[word].width + gap, trail, rulers)
      trail = 0
      prove every i in 0..n {
        every k in 0..block {
          sheet.is_low(at, setting + i, word, lane + k, positions[i][k])
        }
      } by {
        a_word_stays_low(sheet, at, setting + i, word, lane + k, later[i][k])
      }
    }

    store_each<n>(edit cells, row, lane, positions)
  }
}

inline fn lower_of(first: Block, second: Block) -> Block {
  claim every k in 0..block { result[k] == min(first[k], second[k]) }

  var lanes: Block = [0; block]
  for k in 0..block { lanes[k] = min(first[k], second[k]) }
  lanes
}

inline fn end_lines<n>(edit positions: [Block; n]) {
  claim every i in 0..n {
    every k in 0..block { positions[i][k] == with_line_ended((old positions)[i][k]) }
  }

  for i in 0..n {
    for k in 0..block { positions[i][k] = min(positions[i][k] | full_line, too_much) }
  }
}

inline fn set_before_each<n>(
  edit positions: [Block; n],
  width: Size,
  trail: Size,
  rulers: [Ruler],
) {
  require rulers.size == n
  claim every i in 0..n {
    every k in 0..block {
      positions[i][k] == with_word_by(rulers[i], (old positions)[i][k], width, trail)
    }
  }

  for i in 0..n {
    ruler = rulers[i]
    narrow = ruler.narrowed(width)
    set_before(edit positions[i], narrow, ruler.empty_line + narrow + ruler.narrowed(trail))
  }
}

// Stores a block in each of some rows.
inline fn store_each<n>(edit cells: [Cell], rows: Span, lane: Int, blocks: [Block; n]) {
  proved require 0 <= lane <= rows.size - block
  claim agree_below(cells, old cells, rows.start)
  claim every i in 0..n {
    every own in 0..lane + block {
      cell(cells, rows.start + i * rows.size + own)
        == if own < lane {
          cell(old cells, rows.start + i * rows.size + own)
        } else {
          Int(blocks[i][own - lane])
        }
    }
  }

  for i in 0..n {
    store(edit cells, rows.start + i * rows.size + lane, blocks[i])
  }
}

// Returns a block of one of some rows, from any lane. There's no way to pay less than nothing, and
// paying more than the last lane gains nothing.
inline fn shifted(cells: [Cell], rows: Span, i: Int, lane: Int) -> Block {
  claim every k in 0..block {
    result[k] == at_any_lane(cells, rows.start + i * rows.size, rows.size, lane + k)
  }

  start = rows.start + i * rows.size
  first = min(max(lane, -block), rows.size)
  last = cells[start + rows.size - 1]
  (before, within) = (i32(-min(first, 0)), i32(min(rows.size - first, block)))

  var lanes = load(cells, start + first)
  for k in 0..block {
    lanes[k] = if i32(k) < within { lanes[k] } else { last }
  }

  for k in 0..block {
    lanes[k] = if i32(k) < before { too_much } else { lanes[k] }
  }

  lanes
}

inline fn fill_curve(
  edit cells: [Cell],
  at: Int,
  op: Op,
  index: u32,
  code: Code,
  plans: [Plan],
  gauge: Gauge,
  scale: Scale,
) {
  spec sheet = Sheet { code, plans, gauge, scale }

  proved require sheet.is_ready_for(cells, at) and op == code.ops[at] and plans[at].station == at
  claim agree_below(cells, old cells, plans[at].curve_start(index))
  claim sheet.has_low_curve(cells, at, index)

  curve = plans[at].curve_span(index)
  if op.action is :accept {
    store(edit cells, curve.start, [0; block])
  } else {
    edges = [op.next, op.other][..1 + Int(op.action is :fork)]
    for done, edge in edges {
      invariant every earlier in 0..done {
        every setting in sheet.settings_by(at, edges[earlier]).first
            ..sheet.settings_by(at, edges[earlier]).first
              + sheet.settings_by(at, edges[earlier]).count {
          sheet.allows_way(cells, at, index, edges[earlier], setting)
        }
      }

      proof filling_keeps_the_earlier_tables(sheet, old cells, cells, at)
      lower_by_edge(edit cells, at, op, edge, index, curve, code, plans, gauge, scale)
    }

    proof every_way_is_allowed_for(sheet, cells, at, index)
  }

  // The block before the curve is still too much, and the one after it repeats its last lane.
  spec unpadded = cells
  end = curve.start + curve.size
  store(edit cells, end, [cells[end - 1]; block])
  proof padding_stays_low(sheet, unpadded, cells, at, index)
}

// Lowers a station's curve to allow for one of its edges, in each setting that can follow.
inline fn lower_by_edge(
  edit cells: [Cell],
  at: Int,
  op: Op,
  edge: Edge,
  index: u32,
  curve: Span,
  code: Code,
  plans: [Plan],
  gauge: Gauge,
  scale: Scale,
) {
  spec sheet = Sheet { code, plans, gauge, scale }

  proved require sheet.is_ready_for(cells, at) and op == code.ops[at] and plans[at].station == at
  proved require curve.start == plans[at].curve_start(index)
    and curve.size == plans[at].curve.blocks * block
  claim agree_below(cells, old cells, curve.start) and is_no_higher(cells, old cells)
  claim sheet.allows_edge(cells, at, index, edge)

  after = plans[edge.to]
  station = plans[after.station]
  scope = if op.action is :enter { Scope { first: op.operand } } else { after.scope }
  for setting in scope.first..scope.first + scope.count {
    invariant agree_below(cells, old cells, curve.start) and is_no_higher(cells, old cells)
    invariant every done in Int(scope.first)..Int(setting) {
      sheet.allows_way(cells, at, index, edge, done)
    }

    nest = code.nests[setting]
    if op.action is not :enter and not nest.is_around(index) { continue }

    context = if op.action is :enter { index } else { nest.outside(index) }
    rest = station.curve_span(station.curve_index(nest, context))
    proof filling_keeps_the_earlier_tables(sheet, old cells, cells, at)
    spec before = cells
    (row, line_height) = (after.row(setting), gauge.rulers[setting].line_height)
    lower_curve(
      edit cells,
      curve,
      edge.penalty >> scale.shift,
      row,
      rest,
      line_height,
      gauge.height,
    )
    proof a_lowered_curve_allows_its_way(
      sheet, before, cells, at, index, edge, setting, curve, row, rest,
    )
  }
}

// Lowers a curve to allow for paying `penalty`, setting a passage by its row, and then the rest.
inline fn lower_curve(
  edit cells: [Cell],
  curve: Span,
  penalty: Size,
  row: Span,
  rest: Span,
  line_height: PositiveLength,
  height: Length,
) {
  claim agree_below(cells, old cells, curve.start) and is_no_higher(cells, old cells)
  claim every way: Way {
    if way.is_open(old cells, curve, row, rest, line_height, height) {
      way.is_allowed(cells, curve, penalty, line_height)
    }
  }

  fewest = Int(cells[row.start + row.size - 1]) >> width_bits
  var paid = 0
  while paid < row.size {
    invariant paid >= 0
      and agree_below(cells, old cells, curve.start)
      and is_no_higher(cells, old cells)
    invariant every way: Way {
      if way.is_open(old cells, curve, row, rest, line_height, height) {
        paid <= way.lane or way.is_allowed(cells, curve, penalty, line_height)
      }
    }

    decreases row.size - paid

    // Counts that are far above the fewest are rounded down, so that there aren't too many to try.
    var lines = Int(cells[row.start + paid]) >> width_bits
    lines -= (lines - fewest) >> 6
    if lines * line_height <= height {
      lower_lanes(edit cells, curve, penalty + paid, rest, Length(lines * line_height))
    }

    if lines == fewest { break }
    table = cells[row.start..row.start + row.size]
    prove every way: Way {
      if way.is_open(old cells, curve, row, rest, line_height, height) and way.lines < lines {
        is_below_from(table, way.lane, lines << width_bits)
      }
    }

    paid = max(first_below(table, lines << width_bits), paid + 1)
  }
}

// Lowers each lane of a curve from `paid` on, to the height of a passage and of the rest after it.
inline fn lower_lanes(edit cells: [Cell], curve: Span, paid: Int, rest: Span, passage: Length) {
  require paid >= 0
  claim agree_below(cells, old cells, curve.start) and is_no_higher(cells, old cells)
  claim if rest.start + rest.size + block <= curve.start {
    every lane in paid..curve.size {
      is_lowered(cells, old cells, curve, lane, paid, rest, passage)
    }
  }

  skipped = paid & -block
  var source = rest.start + skipped - paid
  for start in curve.start + skipped..curve.start + curve.size by block {
    invariant source == min(rest.start + start - curve.start - paid, rest.start + rest.size)
    invariant if rest.start + rest.size + block <= curve.start {
      every lane in paid..start - curve.start {
        is_lowered(cells, old cells, curve, lane, paid, rest, passage)
      }
    }

    var heights = load(cells, source)
    lowest = load(cells, start)
    for k in 0..block { heights[k] = min(heights[k] + i32(passage), lowest[k]) }
    store(edit cells, start, heights)
    source = min(source + block, rest.start + rest.size)
  }
}

// How far a branch has got, and the sizes that it's in and will go back to.
pub data Place {
  setting: Setting = 0,
  context: Context = 0,
  pen: Pen = Pen {},
  line_count: u32 = 0,
}

pub spec fn Place.is_of(self, here: Progress) -> Bool {
  @pen == here.pen and @line_count == here.line_count
}

pub spec fn Place.standing(self, at: Int, here: Progress, paid: Int) -> Standing {
  Standing { at, setting: @setting, context: @context, here, paid }
}

pub inline fn Tables.station(self, at: Address) -> Address { @plans.list[at].station }

pub spec fn Tables.row_of(self, at: Int, setting: Int) -> [Cell] {
  plan = @sheet().plan(at)
  @table(plan.row_start(setting - plan.scope.first), plan.rows.blocks * block)
}

pub spec fn Tables.curve_of(self, station: Int, setting: Int, context: Int) -> [Cell]? {
  (plan, index) = (@sheet().plan(station), @sheet().curve_index(station, setting, context))
  if index >= plan.curve_count { return none }
  @table(plan.curve_start(index), plan.curve.blocks * block)
}

spec fn Tables.table(self, start: Int, size: Int) -> [Cell] {
  if 0 <= start <= start + size <= @cells.size { @cells[start..start + size] } else { [] }
}

pub inline fn Tables.row(self, at: Address, setting: Setting) -> [Cell] {
  claim result == @row_of(at, setting)

  Span { start, size } = @plans.list[at].row(setting)
  @cells[start..start + size]
}

pub inline fn Tables.curve(self, station: Address, place: Place) -> [Cell] {
  claim @curve_of(station, place.setting, place.context) is some(curve) and result == curve

  plan = @plans.list[station]
  Span { start, size } = plan.curve_span(plan.curve_index(@nests[place.setting], place.context))
  @cells[start..start + size]
}

pub inline fn Tables.line_height(self, setting: Setting) -> Int {
  @gauge.rulers[setting].line_height
}

pub inline fn Tables.height(self) -> Length { @gauge.height }

// If this and a position add up to `n + 1` lines and a bit, what's left needs `n` more lines.
pub inline fn Tables.offset(self, setting: Setting, pen: Pen) -> Int {
  Int(@gauge.rulers[setting].narrowed(pen.width + @gauge.gap_width))
}
