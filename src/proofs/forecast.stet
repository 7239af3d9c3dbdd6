// Why reading the tables never gives a forecast that's too high.
part of forecast

// Whether the tables allow for an ending, for a branch that's about to run `at`.
spec fn Forecast.admits(self, ending: Ending, at: Int, place: Place, paid: Int) -> Bool {
  sheet = @tables.sheet()
  lines = ending.lines - place.line_count
  room = sheet.gauge.height - place.pen.bottom - lines * sheet.grid(place.setting).line_height
  is_below_from(
    @tables.row_of(at, place.setting),
    ending.lane,
    ((lines + 2) << width_bits) - sheet.offset(place.pen),
  )
    and is_below_from(@tables.curve_of(sheet.plan(at).station), ending.rest, room + 1)
    and paid + ((ending.lane + ending.rest) << sheet.shift) <= ending.cost
    and (sheet.plan(at).station != at or ending.lane == 0)
}

// Whether one of the targets is no worse than an ending.
spec fn reaches(targets: [Target], ending: Ending, most: Int) -> Bool {
  any target in targets {
    target.lines >= ending.lines and target.rest <= ending.rest and target.total <= most
  }
}

// Whether what `aim` kept allows for an ending.
spec fn Forecast.covers(self, ending: Ending) -> Bool {
  @beyond <= ending.cost or @overrun <= ending.rest or reaches(@targets, ending, hopeless)
}

// How a route ends its passage: with so many lines finished, after paying `lane` in it, which
// leaves `rest` to pay. `cost` is its whole penalty, and isn't in lanes.
spec data Ending { lines: Int, lane: Int, rest: Int, cost: Int }

spec fn Forecast.ending(
  self,
  route: Route,
  at: Int,
  setting: Int,
  here: Progress,
  paid: Int,
) -> Ending {
  sheet = @tables.sheet()
  Ending {
    lines: sheet.finished_lines(route, at, setting, here),
    lane: sheet.lanes_within(route, at),
    rest: sheet.lanes_beyond(route, at),
    cost: paid + route.penalty(sheet.code, at),
  }
}

proof fn the_tables_admit_a_route(
  forecast: Forecast,
  route: Route,
  at: Int,
  place: Place,
  here: Progress,
  paid: Int,
) {
  require place.is_of(here)

  claim if forecast.after_op(at, place.setting, here) is some(after)
      and forecast.fits_after(route, at, place.setting, after) {
    forecast.admits(forecast.ending(route, at, place.setting, after, paid), at, place, paid)
  }

  sheet = forecast.tables.sheet()
  if forecast.after_op(at, place.setting, here) is some(after)
      and forecast.fits_after(route, at, place.setting, after) {
    a_route_is_within_the_tables(forecast.tables, route, at, place.setting, here, after)
    lanes_round_down(route, sheet.code, at, sheet.shift)
  }
}

proof fn lanes_round_down(route: Route, code: Code, at: Int, shift: Shift) {
  decreases max(at, 0)

  claim route.lanes(code, at, shift) << shift <= route.penalty(code, at)

  edge = route.edge(code, at)
  if edge.to < at { lanes_round_down(route, code, edge.to, shift) }
}

// A branch that has been aimed stays so for the rest of its passage.
pub proof fn a_step_keeps_the_aim(
  forecast: Forecast,
  route: Route,
  at: Int,
  setting: Int,
  here: Progress,
  paid: Int,
) {
  spec edge = route.edge(forecast.code(), at)
  spec next_setting = route.setting_after(forecast.code(), at, setting)

  require forecast.fits_after(route, at, setting, here)
    and op_at(forecast.code(), at).action is not :accept

  claim route.penalty(forecast.code(), at) == edge.penalty + route.penalty(forecast.code(), edge.to)
  claim forecast.after_op(edge.to, next_setting, here) is some(after)
    and forecast.fits_after(route, edge.to, next_setting, after)
    and if not forecast.is_station(at) and forecast.foresees(route, at, setting, here, paid) {
      forecast.foresees(route, edge.to, next_setting, after, paid + edge.penalty)
    }

  a_step_fits(forecast.tables.sheet(), route, at, setting, here)
}

proof fn an_edge_admits_a_route(
  forecast: Forecast,
  route: Route,
  at: Int,
  place: Place,
  here: Progress,
  paid: Int,
) {
  spec edge = route.edge(forecast.code(), at)

  require place.is_of(here) and op_at(forecast.code(), at).action is :fork
  require forecast.fits_after(route, at, place.setting, here)

  claim forecast.after_op(edge.to, place.setting, here) is some(after)
    and forecast.admits(
      forecast.ending(route, edge.to, place.setting, after, paid + edge.penalty),
      edge.to,
      place,
      paid + edge.penalty,
    )
    and forecast.ending(route, edge.to, place.setting, after, paid + edge.penalty).cost
      == paid + route.penalty(forecast.code(), at)
    and if not forecast.is_station(at) and forecast.foresees(route, at, place.setting, here, paid) {
      forecast.covers(forecast.ending(route, edge.to, place.setting, after, paid + edge.penalty))
    }

  a_step_keeps_the_aim(forecast, route, at, place.setting, here, paid)
  the_tables_admit_a_route(forecast, route, edge.to, place, here, paid + edge.penalty)
}

// The most lines after which the rest still has the room that it needs.
proof fn lines_that_leave_room(room: Int, needed: Int, line_height: Int, lines: Int) {
  require line_height >= 1

  claim if needed <= room - lines * line_height {
    lines <= (room + line_height - needed) / line_height - 1
  }
}
