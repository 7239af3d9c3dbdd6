// Why no curve says that the rest of the copy needs more height than it does.
part of tables

// The height that a branch has left. A line that's still open is among that.
spec fn Sheet.room(self, setting: Int, here: Progress) -> Int {
  @gauge.height - here.pen.bottom + if here.pen.is_ended() { 0 } else { @grid(setting).line_height }
}

// Which of a station's curves is read by a branch in this setting and context.
pub spec fn Sheet.curve_index(self, at: Int, setting: Int, context: Int) -> Int {
  if @plan(at).is_leave { context } else { nest_at(@code.nests, setting).extends(context) }
}

// The context of the branches in this setting that read one of a station's curves.
spec fn Sheet.context_at(self, at: Int, setting: Int, index: Int) -> Int {
  if @plan(at).is_leave { index } else { index / nest_at(@code.nests, setting).base }
}

// Whether one of a station's curves has to allow for a route, if it fits.
spec fn Sheet.answers_for(self, route: Route, at: Int, setting: Int, index: Int) -> Bool {
  context = @context_at(at, setting, index)
  @has_lanes_for(route, at)
    and @curve_index(at, setting, context) == index
    and route.keeps_to(@code, at, setting, context)
}

// Whether every branch that will fit from a station, for no more than `lane`, has this much room.
spec fn Sheet.is_low_height(self, at: Int, index: Int, lane: Int, height: Int) -> Bool {
  opaque

  every route: Route {
    every here: Progress {
      every setting in 0..@gauge.grids.size {
        if @fits(route, at, setting, here)
            and @answers_for(route, at, setting, index)
            and route.lanes(@code, at, @scale.shift) <= lane {
          height <= @room(setting, here)
        }
      }
    }
  }
}

spec fn Sheet.has_low_lanes(self, cells: [Cell], at: Int, index: Int, count: Int) -> Bool {
  every lane in 0..count {
    @is_low_height(at, index, lane, cell(cells, @plan(at).curve_start(index) + lane))
  }
}

// This covers the block after the curve too.
spec fn Sheet.has_low_curve(self, cells: [Cell], at: Int, index: Int) -> Bool {
  @has_low_lanes(cells, at, index, (@plan(at).curve.blocks + 1) * block)
}

spec fn Sheet.is_filled(self, cells: [Cell], at: Int) -> Bool {
  @has_low_rows(cells, at)
    and if @plan(at).station == at {
      every index in 0..Int(@plan(at).curve_count) { @has_low_curve(cells, at, index) }
    }
}

spec fn agree_below(cells: [Cell], others: [Cell], end: Int) -> Bool {
  cells.size == others.size and every i in 0..cells.size { i >= end or cells[i] == others[i] }
}

spec fn is_no_higher(cells: [Cell], others: [Cell]) -> Bool {
  cells.size == others.size and every i in 0..cells.size { cells[i] <= others[i] }
}

proof fn rows_are_in_order(plan: Plan, index: Int, later: Int) {
  claim if index <= later { plan.row_start(index) <= plan.row_start(later) }
  claim if index < later {
    plan.row_start(index) + plan.rows.blocks * block <= plan.row_start(later)
  }
}

proof fn curves_are_in_order(plan: Plan, index: Int, later: Int) {
  claim if index <= later { plan.curve_start(index) <= plan.curve_start(later) }
  claim if index < later {
    plan.curve_start(index) + (plan.curve.blocks + 2) * block <= plan.curve_start(later)
  }
}

proof fn filling_keeps_the_earlier_curves(
  sheet: Sheet,
  before: [Cell],
  cells: [Cell],
  at: Int,
  count: Int,
) {
  require count >= 0 and agree_below(cells, before, sheet.plan(at).curve_start(count) - block)
  require every index in 0..count { sheet.has_low_curve(before, at, index) }

  claim every index in 0..count { sheet.has_low_curve(cells, at, index) }

  claim agree_below(cells, before, sheet.plan(at).curve_start(0) - block)
}

proof fn filling_keeps_the_earlier_rows(
  sheet: Sheet,
  before: [Cell],
  cells: [Cell],
  at: Int,
  count: Int,
) {
  require agree_below(cells, before, sheet.plan(at).row_start(count))
  require every index in 0..count { sheet.has_low_row(before, at, index) }

  claim every index in 0..count { sheet.has_low_row(cells, at, index) }
  claim if count >= 0 { agree_below(cells, before, sheet.plan(at).row_start(0)) }
}

proof fn filling_keeps_the_earlier_tables(sheet: Sheet, before: [Cell], cells: [Cell], at: Int) {
  require sheet.is_ready_for(before, at) and agree_below(cells, before, sheet.plan(at).row_start(0))

  claim sheet.is_ready_for(cells, at)

  prove every earlier in 0..at { sheet.is_filled(cells, earlier) } by {
    plan = sheet.plan(earlier)
    if plan.station == earlier {
      filling_keeps_the_earlier_curves(sheet, before, cells, earlier, plan.curve_count)
    }

    filling_keeps_the_earlier_rows(sheet, before, cells, earlier, plan.scope.count)
  }
}

// What the tables say of a route that fits, for a branch that's about to run `at`. From the lanes
// that the route pays on, they ask for no more lines and no more height than it takes.
proof fn the_tables_bound_a_route(
  sheet: Sheet,
  cells: [Cell],
  route: Route,
  branch: Standing,
  after: Progress,
) {
  spec (at, setting, context, here) = (branch.at, branch.setting, branch.context, branch.here)
  spec plan = sheet.plan(at)
  spec station = sheet.plan(plan.station)
  spec index = sheet.curve_index(plan.station, setting, context)
  spec lines = sheet.finished_lines(route, at, setting, after) - here.line_count
  spec room = sheet.gauge.height - here.pen.bottom - lines * sheet.grid(setting).line_height

  require sheet.is_planned() and are_placed(sheet.plans, sheet.scale, cells.size)
  require sheet.is_filled(cells, at) and sheet.is_filled(cells, plan.station)
  require here.is_on(sheet.grid(setting))
    and here.after_op(sheet.code, at, sheet.grid(setting)) == some(after)
  require sheet.fits(route, at, setting, after) and sheet.has_lanes_for(route, at)
  require route.keeps_to(sheet.code, at, setting, context)

  claim plan.scope.first <= setting < plan.scope.first + plan.scope.count and room >= 0
  claim 0 <= sheet.lanes_within(route, at) < plan.rows.blocks * block
  claim sheet.lanes_beyond(route, at) < station.curve.blocks * block
  claim every lane in sheet.lanes_within(route, at)..plan.rows.blocks * block {
    cell(cells, plan.row_start(setting - plan.scope.first) + lane) + sheet.offset(setting, here.pen)
      < (lines + 2) << width_bits
  }

  claim every lane in sheet.lanes_beyond(route, at)..(station.curve.blocks + 1) * block {
    index >= station.curve_count or cell(cells, station.curve_start(index) + lane) <= room
  }

  end = sheet.passage_end(route, at, setting, after)
  a_passage_ends_at_its_station(sheet, route, at, setting, after)
  a_curve_has_a_lane_for_a_route(sheet, route, plan.station, setting, end)
  prove room == sheet.room(setting, end)
  a_passage_keeps_its_context(sheet, route, Standing { ..branch, here: after })

  // The curve that the branch reads gives its context back, so it was filled for this route.
  a_digit_comes_off_again(nest_at(sheet.code.nests, setting), context)
  prove index >= 0 and sheet.answers_for(route, plan.station, setting, index)
  a_row_bounds_a_route(sheet, cells, route, at, setting, here, after, 0)
  prove every lane in sheet.lanes_within(route, at)..plan.rows.blocks * block {
    cell(cells, plan.row_start(setting - plan.scope.first) + lane) + sheet.offset(setting, here.pen)
      < (lines + 2) << width_bits
  } by {
    a_row_bounds_a_route(sheet, cells, route, at, setting, here, after, lane)
  }

  prove every lane in sheet.lanes_beyond(route, at)..(station.curve.blocks + 1) * block {
    index >= station.curve_count or cell(cells, station.curve_start(index) + lane) <= room
  } by {
    if index < station.curve_count {
      prove sheet.is_low_height(
        plan.station,
        index,
        lane,
        cell(cells, station.curve_start(index) + lane),
      )
    }
  }
}

proof fn a_passage_keeps_its_context(sheet: Sheet, route: Route, branch: Standing) {
  spec (at, setting, context) = (branch.at, branch.setting, branch.context)

  require sheet.is_planned() and sheet.fits(route, at, setting, branch.here)
  require route.keeps_to(sheet.code, at, setting, context)
  decreases max(branch.at, 0)

  claim route.keeps_to(sheet.code, sheet.plan(at).station, setting, context)

  if sheet.plan(at).station != at {
    edge = route.edge(sheet.code, at)
    if branch.here.after_op(sheet.code, edge.to, sheet.grid(setting)) is some(here) {
      a_passage_keeps_its_context(sheet, route, Standing { ..branch.by(edge), here })
    }
  }
}

// The same, for whoever reads the finished tables.
pub proof fn a_route_is_within_the_tables(
  tables: Tables,
  route: Route,
  branch: Standing,
  after: Progress,
) {
  spec (at, setting, context, here) = (branch.at, branch.setting, branch.context, branch.here)
  spec sheet = tables.sheet()
  spec lines = sheet.finished_lines(route, at, setting, after) - here.line_count
  spec room = sheet.gauge.height - here.pen.bottom - lines * sheet.grid(setting).line_height

  require here.is_on(sheet.grid(setting))
    and here.after_op(sheet.code, at, sheet.grid(setting)) == some(after)
  require sheet.fits(route, at, setting, after) and sheet.has_lanes_for(route, at)
  require route.keeps_to(sheet.code, at, setting, context)

  claim is_below_from(
    tables.row_of(at, setting),
    sheet.lanes_within(route, at),
    ((lines + 2) << width_bits) - sheet.offset(setting, here.pen),
  )
  claim if tables.curve_of(sheet.plan(at).station, setting, context) is some(curve) {
    is_below_from(curve, sheet.lanes_beyond(route, at), room + 1)
  }

  plan = sheet.plan(at)
  the_tables_bound_a_route(sheet, tables.cells, route, branch, after)
  station = sheet.plan(plan.station)
  index = sheet.curve_index(plan.station, setting, context)
  curves_are_in_order(station, index, station.curve_count)
  rows_are_in_order(plan, setting - plan.scope.first, plan.scope.count)
}

proof fn a_curve_has_a_lane_for_a_route(
  sheet: Sheet,
  route: Route,
  at: Int,
  setting: Int,
  here: Progress,
) {
  require sheet.is_planned()
    and sheet.fits(route, at, setting, here)
    and sheet.plan(at).station == at
  decreases max(at, 0)

  claim route.lanes(sheet.code, at, sheet.scale.shift)
    <= sheet.plan(at).curve.most >> sheet.scale.shift

  if op_at(sheet.code, at).action is not :accept {
    a_step_fits(sheet, route, at, setting, here)
    (edge, next_setting) =
      (route.edge(sheet.code, at), route.setting_after(sheet.code, at, setting))
    next = sheet.plan(edge.to)
    rest = sheet.plan(next.station).curve.most
    if here.after_op(sheet.code, edge.to, sheet.grid(next_setting)) is some(after) {
      a_passage_ends_at_its_station(sheet, route, edge.to, next_setting, after)
      a_curve_has_a_lane_for_a_route(
        sheet,
        route,
        next.station,
        next_setting,
        sheet.passage_end(route, edge.to, next_setting, after),
      )
      shifts_round_down(edge.penalty, next.rows.most, sheet.scale.shift)
      shifts_round_down(edge.penalty + next.rows.most, rest, sheet.scale.shift)
    }
  }
}

// A way through a passage that takes so many lines from one lane of its row on, and then leaves
// enough room from one lane of the next curve on.
spec data Way { lane: Int, lines: Int, rest_lane: Int, room: Int }

spec fn Way.is_open(
  self,
  cells: [Cell],
  curve: Span,
  row: Span,
  rest: Span,
  line_height: Int,
  height: Int,
) -> Bool {
  row.start + row.size <= curve.start
    and rest.start + rest.size + block <= curve.start
    and 0 <= @lane < row.size
    and 0 <= @rest_lane < rest.size
    and @lines * line_height <= height
    and (every i in row.start + @lane..row.start + row.size {
      cell(cells, i) >> width_bits <= @lines
    })
    and every i in rest.start + @rest_lane..rest.start + rest.size + block {
      cell(cells, i) <= @room
    }
}

spec fn Way.is_allowed(self, cells: [Cell], curve: Span, penalty: Int, line_height: Int) -> Bool {
  every lane in penalty + @lane + @rest_lane..curve.size {
    cell(cells, curve.start + lane) <= @lines * line_height + @room
  }
}

// Whether a lane is no higher than a passage and the matching lane of the next curve, or of the
// block that follows that.
spec fn is_lowered(
  cells: [Cell],
  before: [Cell],
  curve: Span,
  lane: Int,
  paid: Int,
  rest: Span,
  passage: Int,
) -> Bool {
  first = min(lane - lane % block - paid, rest.size)
  cell(cells, curve.start + lane) <= passage + cell(before, rest.start + first + lane % block)
}

// Whether a station's curve is low enough for the routes that leave it by this edge and setting.
spec fn Sheet.allows_way(
  self,
  cells: [Cell],
  at: Int,
  index: Int,
  edge: Edge,
  next_setting: Int,
) -> Bool {
  opaque

  every route: Route {
    every here: Progress {
      every setting in 0..@gauge.grids.size {
        if @leaves_by(route, at, index, setting, here, edge, next_setting) {
          @allows_route(cells, route, at, index, setting, here)
        }
      }
    }
  }
}

spec fn Sheet.leaves_by(
  self,
  route: Route,
  at: Int,
  index: Int,
  setting: Int,
  here: Progress,
  edge: Edge,
  next_setting: Int,
) -> Bool {
  @fits(route, at, setting, here)
    and @answers_for(route, at, setting, index)
    and op_at(@code, at).action is not :accept
    and route.edge(@code, at) == edge
    and route.setting_after(@code, at, setting) == next_setting
}

spec fn Sheet.allows_route(
  self,
  cells: [Cell],
  route: Route,
  at: Int,
  index: Int,
  setting: Int,
  here: Progress,
) -> Bool {
  plan = @plan(at)
  every lane in route.lanes(@code, at, @scale.shift)..plan.curve.blocks * block {
    cell(cells, plan.curve_start(index) + lane) <= @room(setting, here)
  }
}

spec fn Sheet.settings_by(self, at: Int, edge: Edge) -> Scope {
  op = op_at(@code, at)
  if op.action is :enter { Scope { first: op.operand } } else { @plan(edge.to).scope }
}

spec fn Sheet.allows_edge(self, cells: [Cell], at: Int, index: Int, edge: Edge) -> Bool {
  Scope { first, count } = @settings_by(at, edge)
  every setting in Int(first)..first + count { @allows_way(cells, at, index, edge, setting) }
}

spec fn Sheet.has_spans(
  self,
  at: Int,
  index: Int,
  edge: Edge,
  setting: Int,
  curve: Span,
  row: Span,
  rest: Span,
) -> Bool {
  (plan, next) = (@plan(at), @plan(edge.to))
  base = nest_at(@code.nests, setting).base
  context = if op_at(@code, at).action is :enter { index } else { index / base }
  rest_index = @curve_index(next.station, setting, context)
  index >= 0
    and rest_index < @plan(next.station).curve_count
    and curve.start == plan.curve_start(index)
    and curve.size == plan.curve.blocks * block
    and row.start == next.row_start(setting - next.scope.first)
    and row.size == next.rows.blocks * block
    and rest.start == @plan(next.station).curve_start(rest_index)
    and rest.size == @plan(next.station).curve.blocks * block
}

spec fn Sheet.is_lowered_by(
  self,
  before: [Cell],
  cells: [Cell],
  edge: Edge,
  setting: Int,
  curve: Span,
  row: Span,
  rest: Span,
) -> Bool {
  line_height = @grid(setting).line_height
  every way: Way {
    if way.is_open(before, curve, row, rest, line_height, @gauge.height) {
      way.is_allowed(cells, curve, edge.penalty >> @scale.shift, line_height)
    }
  }
}

proof fn a_lowered_curve_allows_its_way(
  sheet: Sheet,
  before: [Cell],
  cells: [Cell],
  at: Int,
  index: Int,
  edge: Edge,
  next_setting: Int,
  curve: Span,
  row: Span,
  rest: Span,
) {
  require sheet.is_ready_for(before, at) and sheet.plan(at).station == at
  require sheet.has_spans(at, index, edge, next_setting, curve, row, rest)
  require sheet.is_lowered_by(before, cells, edge, next_setting, curve, row, rest)

  claim sheet.allows_way(cells, at, index, edge, next_setting)

  prove every route: Route {
    every here: Progress {
      every setting in 0..sheet.gauge.grids.size {
        if sheet.leaves_by(route, at, index, setting, here, edge, next_setting) {
          sheet.allows_route(cells, route, at, index, setting, here)
        }
      }
    }
  } by {
    a_lowered_curve_allows_a_route(
      sheet, before, cells, route, here, at, index, setting, curve, row, rest,
    )
  }
}

proof fn a_lowered_curve_allows_a_route(
  sheet: Sheet,
  before: [Cell],
  cells: [Cell],
  route: Route,
  here: Progress,
  at: Int,
  index: Int,
  setting: Int,
  curve: Span,
  row: Span,
  rest: Span,
) {
  spec edge = route.edge(sheet.code, at)
  spec next_setting = route.setting_after(sheet.code, at, setting)

  require sheet.is_ready_for(before, at) and sheet.plan(at).station == at
  require sheet.has_spans(at, index, edge, next_setting, curve, row, rest)
  require sheet.is_lowered_by(before, cells, edge, next_setting, curve, row, rest)
  require sheet.leaves_by(route, at, index, setting, here, edge, next_setting)

  claim sheet.allows_route(cells, route, at, index, setting, here)

  a_step_fits(sheet, route, at, setting, here)
  (next, line_height) = (sheet.plan(edge.to), sheet.grid(next_setting).line_height)
  if here.after_op(sheet.code, edge.to, sheet.grid(next_setting)) is some(after) {
    context = route.context_after(sheet.code, at, setting, sheet.context_at(at, setting, index))
    station = sheet.plan(next.station)
    rest_index = sheet.curve_index(next.station, next_setting, context)
    prove is_planned(sheet.plans, sheet.code, at)
    prove route.keeps_to(sheet.code, edge.to, next_setting, context)
    prove rest.start == station.curve_start(rest_index) and rest_index < station.curve_count
    curves_are_in_order(station, rest_index, station.curve_count)
    curves_are_in_order(sheet.plan(at), 0, index)
    branch = Standing { at: edge.to, setting: next_setting, context, here }
    the_tables_bound_a_route(sheet, before, route, branch, after)
    an_offset_is_within_its_line(sheet, next_setting, here)
    lines = sheet.finished_lines(route, edge.to, next_setting, after)
      - here.line_count
      + Int(not here.pen.is_ended())
    way = Way {
      lane: sheet.lanes_within(route, edge.to),
      lines,
      rest_lane: sheet.lanes_beyond(route, edge.to),
      room: sheet.room(setting, here) - lines * line_height,
    }

    rows_are_in_order(next, next_setting - next.scope.first, next.scope.count)
    prove every i in row.start + way.lane..row.start + row.size {
      cell(before, i) >> width_bits <= lines
    }

    prove every i in rest.start + way.rest_lane..rest.start + rest.size + block {
      cell(before, i) <= way.room
    }
  }
}

proof fn every_way_is_allowed_for(sheet: Sheet, cells: [Cell], at: Int, index: Int) {
  spec op = op_at(sheet.code, at)

  require sheet.is_planned()
    and op.action is not :accept
    and sheet.allows_edge(cells, at, index, op.next)
  require op.action is not :fork or sheet.allows_edge(cells, at, index, op.other)

  claim sheet.has_low_lanes(cells, at, index, sheet.plan(at).curve.blocks * block)

  prove every route: Route {
    every here: Progress {
      every setting in 0..sheet.gauge.grids.size {
        if sheet.fits(route, at, setting, here) and sheet.answers_for(route, at, setting, index) {
          sheet.allows_route(cells, route, at, index, setting, here)
        }
      }
    }
  } by {
    (edge, next_setting) =
      (route.edge(sheet.code, at), route.setting_after(sheet.code, at, setting))
    prove sheet.allows_way(cells, at, index, edge, next_setting)
  }
}

// Paying more than a curve's last lane gains nothing.
proof fn padding_stays_low(sheet: Sheet, before: [Cell], cells: [Cell], at: Int, index: Int) {
  spec start = sheet.plan(at).curve_start(index)
  spec size = sheet.plan(at).curve.blocks * block

  require sheet.is_planned()
    and sheet.plan(at).station == at
    and sheet.plan(at).is_placed(at, sheet.scale)
  require sheet.has_low_lanes(before, at, index, size) and agree_below(cells, before, start + size)
  require every lane in size..size + block {
    cell(cells, start + lane) == cell(before, start + size - 1)
  }

  claim sheet.has_low_curve(cells, at, index)

  last = cell(before, start + (size - 1))
  prove every route: Route {
    every here: Progress {
      every setting in 0..sheet.gauge.grids.size {
        if sheet.fits(route, at, setting, here) and sheet.answers_for(route, at, setting, index) {
          last <= sheet.room(setting, here)
        }
      }
    }
  } by {
    a_curve_has_a_lane_for_a_route(sheet, route, at, setting, here)
  }
}
