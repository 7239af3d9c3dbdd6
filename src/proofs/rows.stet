// Why no row says that a passage needs more lines than it does.
part of tables

// All that the tables are filled from.
pub spec data Sheet { code: Code, plans: List<Plan>, gauge: Gauge, scale: Scale }

pub spec fn Sheet.is_planned(self) -> Bool { are_plans_for(@plans, @code) }

pub spec fn Sheet.plan(self, at: Int) -> Plan {
  @plans.get(at) else Plan { station: 0, scope: Scope {} }
}

pub spec fn Sheet.grid(self, setting: Int) -> Grid {
  @gauge.grids.get(setting) else Grid { line_width: 0, gap_width: 0, line_height: 1, height: 0 }
}

// Whether a route fits, for a branch that has just set the words at `at`.
pub spec fn Sheet.fits(self, route: Route, at: Int, setting: Int, here: Progress) -> Bool {
  here.is_on(@grid(setting)) and route.fits_after(@code, @gauge.grids, at, setting, here)
}

// Whether the tables have lanes for all that a route pays from here on.
pub spec fn Sheet.has_lanes_for(self, route: Route, at: Int) -> Bool {
  @scale.has_lane(route.lanes(@code, at, @scale.shift))
}

// The lanes that a route pays in the rest of this passage, and after it.
pub spec fn Sheet.lanes_within(self, route: Route, at: Int) -> Int {
  route.lanes(@code, at, @scale.shift) - @lanes_beyond(route, at)
}

pub spec fn Sheet.lanes_beyond(self, route: Route, at: Int) -> Int {
  route.lanes(@code, @plan(at).station, @scale.shift)
}

// How far that branch will have got when its passage ends.
pub spec fn Sheet.passage_end(
  self,
  route: Route,
  at: Int,
  setting: Int,
  here: Progress,
) -> Progress {
  decreases max(at, 0)

  to = route.edge(@code, at).to
  if @plan(at).station == at or to >= at { return here }
  @passage_end(route, to, setting, here.after_op(@code, to, @grid(setting)) else here)
}

// How many lines it will have finished by then. One that's still open is the next passage's.
pub spec fn Sheet.finished_lines(self, route: Route, at: Int, setting: Int, here: Progress) -> Int {
  end = @passage_end(route, at, setting, here)
  end.line_count - Int(not end.pen.is_ended())
}

pub spec fn Sheet.ruler(self, setting: Int) -> Ruler {
  @gauge.rulers.get(setting) else Ruler { shift: 0, empty_line: 0, line_height: 1 }
}

spec fn narrowed_by(ruler: Ruler, width: Int) -> Int { min(width >> ruler.shift, 1 << width_bits) }

spec fn with_word_by(ruler: Ruler, position: Int, width: Int, trail: Int) -> Int {
  narrow = narrowed_by(ruler, width)
  with_word(position, narrow, ruler.empty_line + narrow + narrowed_by(ruler, trail))
}

pub spec fn Sheet.offset(self, setting: Int, pen: Pen) -> Int {
  narrowed_by(@ruler(setting), pen.width + @gauge.gap_width)
}

// How many lines a position says that a branch will have finished.
spec fn Sheet.foreseen_lines(self, setting: Int, position: Int, here: Progress) -> Int {
  here.line_count + ((position + @offset(setting, here.pen)) >> width_bits) - 1
}

// Whether a position is low enough for every branch that has set the words at `at`, and will pay no
// more than `lane` in the passage.
spec fn Sheet.is_low_after(self, at: Int, setting: Int, lane: Int, position: Int) -> Bool {
  opaque

  every route: Route {
    every here: Progress {
      if @fits(route, at, setting, here) and @lanes_within(route, at) <= lane {
        @foreseen_lines(setting, position, here) <= @finished_lines(route, at, setting, here)
      }
    }
  }
}

// The same, for branches that have still to set those words from the one at `word` on.
spec fn Sheet.is_low(self, at: Int, setting: Int, word: Int, lane: Int, position: Int) -> Bool {
  opaque

  every route: Route {
    every here: Progress { @is_low_for(route, here, at, setting, word, lane, position) }
  }
}

spec fn Sheet.is_low_for(
  self,
  route: Route,
  here: Progress,
  at: Int,
  setting: Int,
  word: Int,
  lane: Int,
  position: Int,
) -> Bool {
  if here.is_on(@grid(setting))
      and @after_words_from(word, at, setting, here) is some(after)
      and @fits(route, at, setting, after)
      and @lanes_within(route, at) <= lane {
    @foreseen_lines(setting, position, here) <= @finished_lines(route, at, setting, after)
  }
}

spec fn Sheet.after_words_from(
  self,
  word: Int,
  at: Int,
  setting: Int,
  here: Progress,
) -> Progress? {
  (op, words) = (op_at(@code, at), words_at(@code, at))
  if not 0 <= word <= words.size { return none }
  (try here.after_words(
    words[word..],
    word == 0 and op.run.is_joined,
    @grid(setting),
  )).after_ending(op)
}

spec fn cell(cells: [Cell], at: Int) -> Int { cells.get(at) else 0 }

spec fn Sheet.has_low_row(self, cells: [Cell], at: Int, index: Int) -> Bool {
  plan = @plan(at)
  every lane in 0..plan.rows.blocks * block {
    @is_low(at, plan.scope.first + index, 0, lane, cell(cells, plan.row_start(index) + lane))
  }
}

spec fn Sheet.has_low_rows(self, cells: [Cell], at: Int) -> Bool {
  every index in 0..Int(@plan(at).scope.count) { @has_low_row(cells, at, index) }
}

// What `shifted` reads from a row.
spec fn at_any_lane(cells: [Cell], start: Int, size: Int, lane: Int) -> Int {
  if lane < 0 { too_much } else { cell(cells, start + min(lane, size - 1)) }
}

spec fn Sheet.by_edge(self, cells: [Cell], edge: Edge, index: Int, lane: Int) -> Int {
  next = @plan(edge.to)
  at_any_lane(
    cells,
    next.row_start(index),
    next.rows.blocks * block,
    lane - (edge.penalty >> @scale.shift),
  )
}

// Where a row's lane starts from, before the instruction's own words are put ahead of it.
spec fn Sheet.start(self, cells: [Cell], at: Int, index: Int, lane: Int) -> Int {
  op = op_at(@code, at)
  if op.action is :jump {
    cell(cells, @plan(op.next.to).row_start(index) + lane)
  } else if @plan(at).station != at {
    min(@by_edge(cells, op.next, index, lane), @by_edge(cells, op.other, index, lane))
  } else {
    0
  }
}

spec fn Sheet.starts_block(
  self,
  cells: [Cell],
  at: Int,
  index: Int,
  lane: Int,
  positions: Block,
) -> Bool {
  every k in 0..block { positions[k] == @start(cells, at, index, lane + k) }
}

pub proof fn shifts_round_down(a: Int, b: Int, shift: Shift) {
  require a >= 0, b >= 0

  claim 0 <= (a >> shift) and (a >> shift) + (b >> shift) <= (a + b) >> shift
  claim if a <= b { a >> shift <= b >> shift }
}

// A route that fits is still in its setting at its station, and pays no more than was planned.
proof fn a_passage_ends_at_its_station(
  sheet: Sheet,
  route: Route,
  at: Int,
  setting: Int,
  here: Progress,
) {
  spec plan = sheet.plan(at)
  spec end = sheet.passage_end(route, at, setting, here)

  require sheet.is_planned() and sheet.fits(route, at, setting, here)
  decreases max(at, 0)

  claim end.follows(here, sheet.grid(setting)) and sheet.fits(route, plan.station, setting, end)
  claim 0 <= sheet.lanes_within(route, at) <= plan.rows.most >> sheet.scale.shift

  if plan.station != at {
    edge = route.edge(sheet.code, at)
    prove allows_for(sheet.plans, at, edge)
    if here.after_op(sheet.code, edge.to, sheet.grid(setting)) is some(next) {
      a_passage_ends_at_its_station(sheet, route, edge.to, setting, next)
      shifts_round_down(edge.penalty, sheet.plan(edge.to).rows.most, sheet.scale.shift)
    }
  }
}

// One step of a route that fits.
pub proof fn a_step_fits(sheet: Sheet, route: Route, at: Int, setting: Int, here: Progress) {
  spec edge = route.edge(sheet.code, at)
  spec next_setting = route.setting_after(sheet.code, at, setting)

  require sheet.is_planned()
    and sheet.fits(route, at, setting, here)
    and op_at(sheet.code, at).action is not :accept

  claim allows_for(sheet.plans, at, edge) and here.is_on(sheet.grid(next_setting))
  claim next_setting == setting or here.pen.is_ended()
  claim route.lanes(sheet.code, at, sheet.scale.shift)
    == (edge.penalty >> sheet.scale.shift) + route.lanes(sheet.code, edge.to, sheet.scale.shift)
  claim here.after_op(sheet.code, edge.to, sheet.grid(next_setting)) is some(next)
    and sheet.fits(route, edge.to, next_setting, next)
    and if sheet.plan(at).station != at {
      next_setting == setting
        and sheet.plan(edge.to).scope == sheet.plan(at).scope
        and sheet.passage_end(route, at, setting, here)
          == sheet.passage_end(route, edge.to, setting, next)
    }
}

// What a row says of a branch that's about to run its instruction.
proof fn a_row_bounds_a_route(
  sheet: Sheet,
  cells: [Cell],
  route: Route,
  at: Int,
  setting: Int,
  here: Progress,
  after: Progress,
  lane: Int,
) {
  spec plan = sheet.plan(at)
  spec index = setting - plan.scope.first

  require sheet.is_planned() and plan.is_placed(at, sheet.scale) and sheet.has_low_rows(cells, at)
  require here.is_on(sheet.grid(setting))
    and here.after_op(sheet.code, at, sheet.grid(setting)) == some(after)
  require sheet.fits(route, at, setting, after)

  claim 0 <= index < plan.scope.count and 0 <= sheet.lanes_within(route, at)
  claim if sheet.scale.has_lane(sheet.lanes_within(route, at)) {
    sheet.lanes_within(route, at) < plan.rows.blocks * block
  }

  claim if sheet.lanes_within(route, at) <= lane < plan.rows.blocks * block {
    sheet.foreseen_lines(setting, cell(cells, plan.row_start(index) + lane), here)
      <= sheet.finished_lines(route, at, setting, after)
  }

  a_passage_ends_at_its_station(sheet, route, at, setting, after)
  prove sheet.has_low_row(cells, at, index)
  if 0 <= lane < plan.rows.blocks * block {
    position = cell(cells, plan.row_start(index) + lane)
    prove sheet.is_low_for(route, here, at, setting, 0, lane, position)
  }
}

spec fn Sheet.is_ready_for(self, cells: [Cell], at: Int) -> Bool {
  @is_planned()
    and are_placed(@plans, @scale, cells.size)
    and 0 <= at < @plans.size
    and every earlier in 0..at { @is_filled(cells, earlier) }
}

proof fn a_start_is_low(sheet: Sheet, cells: [Cell], at: Int, index: Int, lane: Int) {
  spec setting = sheet.plan(at).scope.first + index
  spec start = sheet.start(cells, at, index, lane)

  require sheet.is_ready_for(cells, at) and 0 <= lane < sheet.plan(at).rows.blocks * block

  claim sheet.is_low_after(at, setting, lane, start)

  prove every route: Route {
    every here: Progress {
      if sheet.fits(route, at, setting, here) and sheet.lanes_within(route, at) <= lane {
        sheet.foreseen_lines(setting, start, here) <= sheet.finished_lines(route, at, setting, here)
      }
    }
  } by {
    a_start_bounds_a_route(sheet, cells, route, here, at, index, lane)
  }
}

proof fn a_start_bounds_a_route(
  sheet: Sheet,
  cells: [Cell],
  route: Route,
  here: Progress,
  at: Int,
  index: Int,
  lane: Int,
) {
  spec setting = sheet.plan(at).scope.first + index
  spec start = sheet.start(cells, at, index, lane)

  require sheet.is_ready_for(cells, at) and 0 <= lane < sheet.plan(at).rows.blocks * block
  require sheet.fits(route, at, setting, here) and sheet.lanes_within(route, at) <= lane

  claim sheet.foreseen_lines(setting, start, here) <= sheet.finished_lines(route, at, setting, here)

  prove is_planned(sheet.plans, sheet.code, at)
  if sheet.plan(at).station != at {
    a_step_fits(sheet, route, at, setting, here)
    edge = route.edge(sheet.code, at)
    next = sheet.plan(edge.to)
    read = min(lane - (edge.penalty >> sheet.scale.shift), next.rows.blocks * block - 1)
    if here.after_op(sheet.code, edge.to, sheet.grid(setting)) is some(after) {
      a_row_bounds_a_route(sheet, cells, route, edge.to, setting, here, after, read)
    }
  }
}

proof fn an_offset_is_within_its_line(sheet: Sheet, setting: Int, here: Progress) {
  require 0 <= setting < sheet.gauge.grids.size and here.is_on(sheet.grid(setting))

  claim if here.pen.is_ended() {
    sheet.offset(setting, here.pen) == 1 << width_bits
  } else {
    0 <= sheet.offset(setting, here.pen) <= full_line
  }
}

spec fn with_line_ended(position: Int) -> Int {
  min((position >> width_bits << width_bits) + full_line, too_much)
}

proof fn an_ending_stays_low(sheet: Sheet, at: Int, setting: Int, lane: Int, position: Int) {
  spec ended = if op_at(sheet.code, at).ends_line { with_line_ended(position) } else { position }
  spec word = words_at(sheet.code, at).size

  require sheet.is_low_after(at, setting, lane, position)

  claim sheet.is_low(at, setting, word, lane, ended)

  prove every route: Route {
    every here: Progress {
      sheet.is_low_for(route, here, at, setting, word, lane, ended)
    }
  } by {
    after = here.after_ending(op_at(sheet.code, at))
    if sheet.fits(route, at, setting, after) and sheet.lanes_within(route, at) <= lane {
      an_offset_is_within_its_line(sheet, setting, after)
    }
  }
}

// A position, with the word at `word` put ahead of it.
spec fn Sheet.with_word_at(self, at: Int, setting: Int, word: Int, position: Int) -> Int {
  (op, words) = (op_at(@code, at), words_at(@code, at))
  if not (0 <= word < words.size and 0 <= setting < @gauge.rulers.size) { return position }

  width = words[word].width + if word == 0 and op.run.is_joined { 0 } else { @gauge.gap_width }
  trail = if word == words.size - 1 { @plan(at).trail } else { 0 }
  with_word_by(@ruler(setting), position, width, trail)
}

proof fn a_word_stays_low(
  sheet: Sheet,
  at: Int,
  setting: Int,
  word: Int,
  lane: Int,
  position: Int,
) {
  spec moved = sheet.with_word_at(at, setting, word, position)

  require sheet.is_planned() and 0 <= word < words_at(sheet.code, at).size and position >= 0
  require sheet.is_low(at, setting, word + 1, lane, position)

  claim sheet.is_low(at, setting, word, lane, moved)

  prove every route: Route {
    every here: Progress {
      sheet.is_low_for(route, here, at, setting, word, lane, moved)
    }
  } by {
    a_word_bounds_a_route(sheet, route, here, at, setting, word, lane, position)
  }
}

proof fn a_word_bounds_a_route(
  sheet: Sheet,
  route: Route,
  here: Progress,
  at: Int,
  setting: Int,
  word: Int,
  lane: Int,
  position: Int,
) {
  spec moved = sheet.with_word_at(at, setting, word, position)

  require sheet.is_planned() and 0 <= word < words_at(sheet.code, at).size and position >= 0
  require sheet.is_low(at, setting, word + 1, lane, position)

  claim sheet.is_low_for(route, here, at, setting, word, lane, moved)

  (op, words, grid) = (op_at(sheet.code, at), words_at(sheet.code, at), sheet.grid(setting))
  is_joined = word == 0 and op.run.is_joined
  if here.is_on(grid)
      and sheet.after_words_from(word, at, setting, here) is some(after)
      and sheet.fits(route, at, setting, after)
      and sheet.lanes_within(route, at) <= lane {
    prove words[word..][1..] == words[word + 1..]
    prove here.after_word(words[word].width, is_joined, grid) is not none
    if here.after_word(words[word].width, is_joined, grid) is some(next) {
      prove sheet.after_words_from(word + 1, at, setting, next) == some(after)
      prove is_planned(sheet.plans, sheet.code, at)
      trail = if word == words.size - 1 { sheet.plan(at).trail } else { 0 }
      width = words[word].width + if is_joined { 0 } else { grid.gap_width }
      unfold sheet.is_low(at, setting, word + 1, lane, position)
      if next.pen.width + trail <= grid.line_width {
        prove sheet.is_low_for(route, next, at, setting, word + 1, lane, position)
        a_word_is_foreseen(sheet, setting, here, next, width, trail, position)
      } else {
        prove next == after and next.open_width >= words[word].width
        a_trail_moves_its_word(sheet, route, at, setting, next)
        if moved_down(next, grid) is some(lower) {
          prove sheet.after_words_from(word + 1, at, setting, lower) == some(lower)
          prove sheet.is_low_for(route, lower, at, setting, word + 1, lane, position)
          a_word_is_foreseen(sheet, setting, here, lower, width, trail, position)
        }
      }
    }
  }
}

// The heart of it: putting a word ahead of a position foresees no more lines than setting that
// word does, however the widths are rounded. `width` has the word's gap, if it has one.
proof fn a_word_is_foreseen(
  sheet: Sheet,
  setting: Int,
  here: Progress,
  next: Progress,
  width: Int,
  trail: Int,
  position: Int,
) {
  spec (grid, ruler) = (sheet.grid(setting), sheet.ruler(setting))

  require 0 <= setting < sheet.gauge.rulers.size and width >= 0 and trail >= 0 and position >= 0
  require width <= next.pen.width + grid.gap_width and next.pen.width + trail <= grid.line_width
  require next.line_count == here.line_count + 1
    or (next.line_count == here.line_count and here.pen.width + width <= next.pen.width)

  claim sheet.foreseen_lines(setting, with_word_by(ruler, position, width, trail), here)
    <= sheet.foreseen_lines(setting, position, next)

  (gap, shift) = (grid.gap_width, ruler.shift)
  shifts_round_down(width, next.pen.width + gap, shift)
  shifts_round_down(next.pen.width + gap, trail, shift)
  shifts_round_down(here.pen.width + gap, width, shift)
  shifts_round_down(here.pen.width + gap + width, next.pen.width + gap, shift)
  prove narrowed_by(ruler, width) <= sheet.offset(setting, next.pen)
}

// The branch with its open word on a new line.
spec fn moved_down(here: Progress, grid: Grid) -> Progress? {
  if not 0 <= here.open_width <= grid.line_width { return none }
  Progress { ..here, pen: here.pen.end_line() }.after_word(here.open_width, false, grid)
}

// If the pieces that are sure to follow a word won't fit on its line, it might as well move now.
proof fn a_trail_moves_its_word(sheet: Sheet, route: Route, at: Int, setting: Int, here: Progress) {
  spec grid = sheet.grid(setting)
  spec trail = sheet.plan(at).trail

  require sheet.is_planned() and sheet.fits(route, at, setting, here)
  require here.open_width >= 0 and here.pen.width + trail > grid.line_width
  decreases max(at, 0)

  claim here.open_width + trail <= grid.line_width
  claim moved_down(here, grid) is some(lower)
    and sheet.fits(route, at, setting, lower)
    and sheet.passage_end(route, at, setting, lower) == sheet.passage_end(route, at, setting, here)

  prove is_planned(sheet.plans, sheet.code, at)
  a_step_fits(sheet, route, at, setting, here)
  to = route.edge(sheet.code, at).to
  words = words_at(sheet.code, to)
  prove is_planned(sheet.plans, sheet.code, to)
    and may_run(sheet.code, sheet.gauge.grids, to, setting)
  if words.size == 0 {
    prove here.after_op(sheet.code, to, grid) == some(here)
    a_trail_moves_its_word(sheet, route, to, setting, here)
    prove moved_down(here, grid) is some(lower)
      and lower.after_op(sheet.code, to, grid) == some(lower)
  } else if words[0].width < trail {
    // The next piece has a trail of its own, which is the rest of this one.
    prove words.size == 1 and op_at(sheet.code, to).run.is_joined
    prove words[0].width + sheet.plan(to).trail >= trail
      and not op_at(sheet.code, to).lets_line_end()
    prove here.after_op(sheet.code, to, grid) == here.after_word(words[0].width, true, grid)
    if here.after_op(sheet.code, to, grid) is some(next) {
      if next.pen.width + sheet.plan(to).trail > grid.line_width {
        a_trail_moves_its_word(sheet, route, to, setting, next)
      }

      prove here.open_width + trail <= grid.line_width
      if moved_down(here, grid) is some(lower) {
        prove lower.after_op(sheet.code, to, grid) == lower.after_word(words[0].width, true, grid)
        if here.pen.width + words[0].width <= grid.line_width {
          prove lower.after_word(words[0].width, true, grid) == moved_down(next, grid)
        } else {
          prove lower.after_word(words[0].width, true, grid) == some(next)
        }
      }
    }
  } else {
    prove op_at(sheet.code, to).run.is_joined
    prove here.after_word(words[0].width, true, grid) is not none
    prove moved_down(here, grid) is some(lower)
      and lower.after_word(words[0].width, true, grid)
        == here.after_word(words[0].width, true, grid)
    prove moved_down(here, grid) is some(lower)
      and lower.after_op(sheet.code, to, grid) == here.after_op(sheet.code, to, grid)
  }
}
