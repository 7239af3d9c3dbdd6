// Why reading the tables never gives a forecast that's too high.
part of forecast

// Whether the tables allow for an ending, for a branch that's about to run `at`.
spec fn Forecast.admits(self, ending: Ending, at: Int, place: Place, paid: Int) -> Bool {
  sheet = @tables.sheet()
  lines = ending.lines - place.line_count
  room = sheet.gauge.height - place.pen.bottom - lines * sheet.grid(place.setting).line_height
  is_below_from(
    @tables.row_of(at, place.setting),
    ending.lane,
    ((lines + 2) << width_bits) - sheet.offset(place.setting, place.pen),
  )
    and ending.rest >= 0
    and (if @tables.curve_of(sheet.plan(at).station, place.setting, place.context) is some(curve) {
      is_below_from(curve, ending.rest, room + 1)
    })
    and paid + ((ending.lane + ending.rest) << sheet.scale.shift) <= ending.cost
    and (sheet.plan(at).station != at or ending.lane == 0)
}

// The least that a route costs if the tables have no lane for it.
spec fn Forecast.past_the_lanes(self, paid: Int) -> Int {
  end = @tables.scale.end_lane() else return hopeless
  paid + (end << @tables.scale.shift)
}

// Whether one of the targets is no worse than an ending.
spec fn reaches(targets: [Target], ending: Ending, most: Int) -> Bool {
  any target in targets {
    target.lines >= ending.lines and target.rest <= ending.rest and target.total <= most
  }
}

// Whether what `aim` kept allows for an ending.
spec fn Forecast.covers(self, ending: Ending) -> Bool {
  @beyond <= ending.cost or @overrun <= ending.rest or reaches(@targets, ending, hopeless)
}

// How a route ends its passage: with so many lines finished, after paying `lane` in it, which
// leaves `rest` to pay. `cost` is its whole penalty, and isn't in lanes.
spec data Ending { lines: Int, lane: Int, rest: Int, cost: Int }

spec fn Forecast.ending(self, route: Route, branch: Standing) -> Ending {
  Standing { at, setting, here, paid, .. } = branch
  sheet = @tables.sheet()
  Ending {
    lines: sheet.finished_lines(route, at, setting, here),
    lane: sheet.lanes_within(route, at),
    rest: sheet.lanes_beyond(route, at),
    cost: paid + route.penalty(sheet.code, at),
  }
}

spec fn Forecast.station_of(self, at: Int) -> Int { @tables.sheet().plan(at).station }

// Whether what `aim` kept allows for every route that fits from here.
spec fn Forecast.foresees(self, branch: Standing) -> Bool {
  every route: Route {
    if @fits_after(route, branch) { @covers(@ending(route, branch)) }
  }
}

proof fn the_tables_admit_a_route(
  forecast: Forecast,
  route: Route,
  at: Int,
  place: Place,
  here: Progress,
  paid: Int,
) {
  spec branch = place.standing(at, here, paid)

  require place.is_of(here)

  claim if forecast.after_op(branch) is some(after) and forecast.fits_after(route, after) {
    forecast.admits(forecast.ending(route, after), at, place, paid)
      or forecast.past_the_lanes(paid) <= paid + route.penalty(forecast.code(), at)
  }

  sheet = forecast.tables.sheet()
  if forecast.after_op(branch) is some(after) and forecast.fits_after(route, after) {
    if sheet.has_lanes_for(route, at) {
      a_route_is_within_the_tables(forecast.tables, route, branch, after.here)
    }

    lanes_round_down(route, sheet.code, at, sheet.scale.shift)
  }
}

proof fn lanes_round_down(route: Route, code: Code, at: Int, shift: Shift) {
  decreases max(at, 0)

  claim route.lanes(code, at, shift) << shift <= route.penalty(code, at)

  edge = route.edge(code, at)
  if edge.to < at { lanes_round_down(route, code, edge.to, shift) }
}

// A branch that has been aimed stays so for the rest of its passage.
pub proof fn a_step_keeps_the_aim(
  forecast: Forecast,
  branch: Standing,
  is_other: Bool,
  next: Standing,
) {
  spec op = op_at(forecast.code(), branch.at)
  spec edge = if is_other { op.other } else { op.next }

  require forecast.is_aimed(branch) and forecast.code().is_well_formed()
  require if is_other { op.action is :fork } else { op.action is not :accept | :call }
  require next == branch.by(edge) or (next.at == edge.to and op.action is :enter | :leave)

  claim forecast.is_ready(next)

  Standing { at, setting, context, here, .. } = branch
  (sheet, station) = (forecast.tables.sheet(), forecast.station_of(at))
  prove is_planned(sheet.plans, sheet.code, at) and allows_for(sheet.plans, at, edge)
  prove is_planned(sheet.plans, sheet.code, edge.to)
  if station != at and forecast.after_op(next) is some(after) {
    prove every route: Route {
      if forecast.fits_after(route, after) { forecast.covers(forecast.ending(route, after)) }
    } by {
      // The same route, but with this edge as its step from `at`.
      longer = route.by_way_of(at, is_other)
      prove longer.agrees_below(route, at) and longer.edge(sheet.code, at) == edge
      earlier_choices_do_not_matter(sheet, longer, route, at, edge.to, setting, after.here)
      a_penalty_ignores_earlier_choices(longer, route, sheet.code, at, edge.to, 0)
      a_penalty_ignores_earlier_choices(longer, route, sheet.code, at, station, sheet.scale.shift)
      a_context_ignores_earlier_choices(longer, route, sheet.code, at, edge.to, setting, context)
      prove forecast.fits_after(longer, branch)
      a_step_fits(sheet, longer, at, setting, here)
      prove forecast.covers(forecast.ending(longer, branch))
    }
  }
}

proof fn earlier_choices_do_not_matter(
  sheet: Sheet,
  route: Route,
  other: Route,
  end: Int,
  at: Int,
  setting: Int,
  here: Progress,
) {
  require route.agrees_below(other, end) and 0 <= at < end
  decreases at

  claim route.fits_after(sheet.code, sheet.gauge.grids, at, setting, here)
    == other.fits_after(sheet.code, sheet.gauge.grids, at, setting, here)
  claim sheet.passage_end(route, at, setting, here) == sheet.passage_end(other, at, setting, here)

  (to, next_setting) = (route.edge(sheet.code, at).to, route.setting_after(sheet.code, at, setting))
  if to < at {
    earlier_choices_do_not_matter(
      sheet,
      route,
      other,
      end,
      to,
      setting,
      here.after_op(sheet.code, to, sheet.grid(setting)) else here,
    )
    earlier_choices_do_not_matter(
      sheet,
      route,
      other,
      end,
      to,
      next_setting,
      here.after_op(sheet.code, to, sheet.grid(next_setting)) else here,
    )
  }
}

proof fn a_penalty_ignores_earlier_choices(
  route: Route,
  other: Route,
  code: Code,
  end: Int,
  at: Int,
  shift: Int,
) {
  require route.agrees_below(other, end) and 0 <= at < end
  decreases at

  claim route.lanes(code, at, shift) == other.lanes(code, at, shift)

  to = route.edge(code, at).to
  if to < at {
    a_penalty_ignores_earlier_choices(route, other, code, end, to, shift)
  }
}

proof fn a_context_ignores_earlier_choices(
  route: Route,
  other: Route,
  code: Code,
  end: Int,
  at: Int,
  setting: Int,
  context: Int,
) {
  require route.agrees_below(other, end) and 0 <= at < end
  decreases at

  claim route.keeps_to(code, at, setting, context) == other.keeps_to(code, at, setting, context)

  (to, next_setting) = (route.edge(code, at).to, route.setting_after(code, at, setting))
  if to < at {
    next_context = route.context_after(code, at, setting, context)
    a_context_ignores_earlier_choices(route, other, code, end, to, next_setting, next_context)
  }
}

proof fn an_edge_admits_a_route(
  forecast: Forecast,
  route: Route,
  at: Int,
  place: Place,
  here: Progress,
  paid: Int,
) {
  spec edge = route.edge(forecast.code(), at)
  spec branch = place.standing(at, here, paid)
  spec cost = paid + route.penalty(forecast.code(), at)

  require place.is_of(here) and op_at(forecast.code(), at).action is :fork
  require forecast.fits_after(route, branch)

  claim forecast.after_op(branch.by(edge)) is some(after)
    and (forecast.admits(forecast.ending(route, after), edge.to, place, paid + edge.penalty)
      or forecast.past_the_lanes(paid + edge.penalty) <= cost)
    and forecast.ending(route, after).cost == cost
    and if forecast.station_of(at) != at and forecast.foresees(branch) {
      forecast.covers(forecast.ending(route, after))
    }

  the_tables_admit_a_route(forecast, route, edge.to, place, here, paid + edge.penalty)
}
