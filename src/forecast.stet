// Tells the machine what a branch is certain to cost: what it has paid, and the least that it will
// have to pay for the rest of the copy to fit. A forecast is never too high. It's nearly always
// exact if the tables have a lane for every penalty, and then the machine takes no wrong turning.
part proofs/forecast

import ./bytecode { Address, Code, Edge, Op }
import ./cells {
  Cell, Shift, block, cell_bytes, count_from, first_below, is_below_from, width_bits,
}
import ./layout { Grid }
import ./plan { Scale, allows_for, is_planned }
import ./queue { Cost }
import ./route { Progress, Route, Standing, op_at }
import ./tables { Place, Sheet, Tables, a_route_is_within_the_tables, a_step_fits }

// The cost of a branch that can't fit.
pub const hopeless = Int.max_value()

// Forks are forecast exactly if they cost up to this many lanes more than their branch. The others
// get a lower figure for now, and a better one if their turn comes.
const horizon = 4

const no_station = Address.max_value()

// A way to finish a passage: with so many lines in all, which leaves `rest` to pay after it.
// `total` adds what the passage would cost. These penalties are in lanes.
type Target { lines: LineCount, rest: Size, total: Int }
type LineCount = Int where -1 <= it < 1 << 33

pub type Forecast {
  tables: Tables,
  // The rest is about the passage that the running branch is in, and is set by `aim`.
  station: Address = no_station,
  targets: List<Target> = [],
  overrun: Int = hopeless,  // Taking more lines than any target leaves this many lanes to pay.
  beyond: Int = hopeless,   // No way that was left out costs less than this in all.
}

// What the forecast was made for.
pub spec fn Forecast.code(self) -> Code { @tables.sheet().code }
pub spec fn Forecast.grids(self) -> List<Grid> { @tables.sheet().gauge.grids }

// The branch once it has set its instruction's words, if they fit.
pub spec fn Forecast.after_op(self, branch: Standing) -> Standing? {
  Standing { at, setting, here, .. } = branch
  if not (0 <= setting < @grids().size and here.is_on(@grids()[setting])) { return none }
  Standing { ..branch, here: try here.after_op(@code(), at, @grids()[setting]) }
}

pub spec fn Forecast.fits_after(self, route: Route, branch: Standing) -> Bool {
  Standing { at, setting, context, here, .. } = branch
  0 <= setting < @grids().size
    and route.keeps_to(@code(), at, setting, context)
    and here.is_on(@grids()[setting])
    and route.fits_after(@code(), @grids(), at, setting, here)
}

// Whether the forecast has been aimed for a branch that has just set its instruction's words.
pub spec fn Forecast.is_aimed(self, branch: Standing) -> Bool {
  station = @station_of(branch.at)
  @station >= station and (station == branch.at or (@station == station and @foresees(branch)))
}

// Whether it will be, for one that's about to set them, unless `is_new_passage` says to aim again.
pub spec fn Forecast.is_ready(self, branch: Standing) -> Bool {
  station = @station_of(branch.at)
  @station >= station
    and if station != branch.at and @station == station and @after_op(branch) is some(after) {
      @foresees(after)
    }
}

pub spec fn Forecast.needs_aim(self, at: Int) -> Bool {
  @station_of(at) != @station and @station_of(at) != at
}

// src/sharpness.stet chooses the tables.
pub fn Forecast.new(take tables: Tables) -> Forecast {
  var forecast = Forecast { tables }
  forecast.targets.reserve(8)
  forecast
}

// The memory that the tables' cells take.
pub fn Forecast.bytes(self) -> Int { @tables.cell_count() * cell_bytes }

pub fn Forecast.scale(self) -> Scale { @tables.scale }

// Whether a branch has come to a new passage, and has to `aim` before it forks.
pub inline fn Forecast.is_new_passage(self, at: Address) -> Bool {
  claim result == @needs_aim(at)

  station = @tables.station(at)
  station != @station and station != at
}

// Returns the cost of a branch that's about to run `at`, and gets ready for its forks.
pub simd fn Forecast.aim(edit self, at: Address, place: Place, paid: Size, edit steps: Int) -> Int {
  // No route that fits from here costs less.
  claim every route: Route {
    every here: Progress {
      if place.is_of(here)
          and @after_op(place.standing(at, here, paid)) is some(after)
          and @fits_after(route, after) {
        result <= paid + route.penalty(@code(), at) and @covers(@ending(route, after))
      }
    }
  } by {
    the_tables_admit_a_route(self, route, at, place, here, paid)
  }

  claim every ending: Ending {
    if @admits(ending, at, place, paid) { result <= ending.cost and @covers(ending) }
  }

  claim result <= @past_the_lanes(paid) and @beyond <= @past_the_lanes(paid)
  claim steps >= old steps
  claim identical(@tables, old @tables) and @station == @station_of(at)

  Place { setting, pen, line_count, .. } = place
  (@station, @overrun, @beyond) = (@tables.station(at), hopeless, hopeless)
  (row, curve) = (@tables.row(at, setting), @tables.curve(@station, place))
  (offset, line_height) = (@tables.offset(setting, pen), @tables.line_height(setting))
  room = @tables.height() - pen.bottom
  @targets.clear()

  spec original = old self
  prove offset == @tables.sheet().offset(setting, pen)
    and line_height == @tables.sheet().grid(setting).line_height
  var lines = lines_for(row[row.size - 1], offset)
  var best = hopeless
  var left_out = hopeless
  while room - lines * line_height >= curve[curve.size - 1] {
    invariant every ending: Ending {
      if original.admits(ending, at, place, paid) {
        lines <= ending.lines - line_count
          or (best <= ending.lane + ending.rest
            and reaches(@targets, ending, ending.lane + ending.rest))
      }
    }

    decreases room - lines * line_height

    rest = first_below(curve, room - lines * line_height + 1)
    prove every ending: Ending {
      if original.admits(ending, at, place, paid) and lines <= ending.lines - line_count {
        rest <= ending.rest
      }
    }

    if rest - horizon > best {
      left_out = rest
      break
    }

    lines = max((room + line_height - Int(curve[rest])) / line_height - 1, lines)
    here = first_below(row, limit(lines, offset))

    // This target is no worse than an ending that takes no more lines. One that takes more has to
    // pay more after the passage.
    prove every ending: Ending {
      if original.admits(ending, at, place, paid) {
        if lines >= ending.lines - line_count { here <= ending.lane } else { rest < ending.rest }
      }
    }

    @targets.push(Target { lines: lines + line_count, rest, total: here + rest })
    best = min(best, here + rest)
    if here == 0 {
      if curve[rest] > curve[curve.size - 1] { @overrun = rest + 1 }
      break
    }

    lines += 1
  }

  prove every ending: Ending {
    if original.admits(ending, at, place, paid) {
      best <= ending.lane + ending.rest
        and (left_out <= ending.rest
          or @overrun <= ending.rest
          or reaches(@targets, ending, ending.lane + ending.rest))
    }
  } by {
    prove if lines <= ending.lines - line_count {
      lines * line_height <= (ending.lines - line_count) * line_height
    }
  }

  steps += @targets.size / 2
  spec first_left_out = left_out
  for target in @targets {
    invariant left_out <= first_left_out

    if target.total - horizon > best { left_out = min(left_out, target.total) }
  }

  @targets.retain(target => target.total < left_out)
  prove every ending: Ending {
    if original.admits(ending, at, place, paid) {
      left_out <= ending.lane + ending.rest
        or @overrun <= ending.rest
        or reaches(@targets, ending, hopeless)
    }
  }

  @beyond = plus_lanes(paid, left_out, @tables.scale)
  plus_lanes(paid, best, @tables.scale)
}

// How many more lines a position needs. It's -1 if the passage may end on the pen's line, which
// then counts as the next passage's.
inline fn lines_for(position: Cell, offset: Int) -> Int {
  ((Int(position) + offset) >> width_bits) - 1
}

// A position has to be below this to be set in so many more lines.
inline fn limit(lines: Int, offset: Int) -> Int { ((lines + 2) << width_bits) - offset }

// Wherever the tables are cut short, paying one lane more than they have might be enough.
inline fn plus_lanes(paid: Int, lanes: Int, scale: Scale) -> Int {
  claim every more in min(lanes, scale.end_lane() else lanes)..hopeless {
    result <= paid + (more << scale.shift)
  }

  claim if scale.end_lane() is some(end) { result <= paid + (end << scale.shift) }

  least = min(lanes, scale.end_lane() else lanes)
  if least == hopeless { hopeless } else { paid + (least << scale.shift) }
}

// Returns the cost of taking each edge of the fork at `at`, for a branch that costs `cost`.
pub inline fn Forecast.weigh(
  edit self,
  at: Address,
  op: Op,
  place: Place,
  paid: Size,
  cost: Cost,
  edit steps: Int,
) -> (Int, Int) {
  spec before = old self

  claim result.0 >= cost and result.1 >= cost

  // No route that fits by an edge costs less, unless it costs less than the branch.
  claim every route: Route {
    every here: Progress {
      if op == op_at(@code(), at)
          and op.action is :fork
          and place.is_of(here)
          and @fits_after(route, place.standing(at, here, paid))
          and before.is_aimed(place.standing(at, here, paid)) {
        (if route.is_other(@code(), at) { result.1 } else { result.0 })
          <= max(cost, paid + route.penalty(@code(), at))
      }
    }
  } by {
    an_edge_admits_a_route(before, route, at, place, here, paid)
  }

  claim steps >= old steps
  claim identical(@tables, old @tables)
    and if @station_of(at) == at { @station == no_station } else { identical(self, before) }

  if @tables.station(at) == at {
    next = @out_of_station(op.next, place, paid, cost, edit steps)
    other = @out_of_station(op.other, place, paid, cost, edit steps)
    @station = no_station
    return (max(next, cost), max(other, cost))
  }

  steps += @targets.size / 4
  (@by_edge(op.next, place, paid, cost), @by_edge(op.other, place, paid, cost))
}

// An edge that leads straight to another station needs just one block of that one's curve.
inline fn Forecast.out_of_station(
  edit self,
  edge: Edge,
  place: Place,
  paid_before: Size,
  cost: Cost,
  edit steps: Int,
) -> Int {
  claim every ending: Ending {
    if @admits(ending, edge.to, place, paid_before + edge.penalty) {
      result <= max(cost, ending.cost)
    }
  }

  claim result <= @past_the_lanes(paid_before + edge.penalty)
  claim steps >= old steps
  claim identical(@tables, old @tables)

  paid = paid_before + edge.penalty
  if @tables.station(edge.to) != edge.to { return @aim(edge.to, place, paid, edit steps) }

  lines =
    lines_for(@tables.row(edge.to, place.setting)[0], @tables.offset(place.setting, place.pen))
  room = @tables.height() - place.pen.bottom - lines * @tables.line_height(place.setting)
  curve = @tables.curve(edge.to, place)
  rest = first_below_near(curve, room + 1, (cost - paid) >> @tables.scale.shift)
  prove every ending: Ending {
    if @admits(ending, edge.to, place, paid) {
      rest <= max(ending.rest, (cost - paid) >> @tables.scale.shift) and rest < hopeless
    }
  }

  plus_lanes(paid, rest, @tables.scale)
}

// Looks for a table's first lane that's below the limit, in the block from the lane that would keep
// a branch's cost as it is. If it's not in that block, this returns the nearer end.
inline fn first_below_near(table: [Cell], limit: Int, lane: Int) -> Int {
  claim every low in 0..table.size {
    if is_below_from(table, low, limit) { result <= max(low, lane) and result < table.size }
  }

  first = min(max(lane, 0), table.size - block)
  found = first + count_from(table, first, limit)
  if found < table.size { found } else { hopeless }
}

inline fn Forecast.by_edge(self, edge: Edge, place: Place, paid_before: Size, cost: Cost) -> Int {
  claim cost <= result <= max(cost, @past_the_lanes(paid_before + edge.penalty))
  claim every ending: Ending {
    if @admits(ending, edge.to, place, paid_before + edge.penalty) and @covers(ending) {
      result <= max(cost, ending.cost)
    }
  }

  (row, paid) = (@tables.row(edge.to, place.setting), paid_before + edge.penalty)
  offset = @tables.offset(place.setting, place.pen) + (Int(place.line_count) << width_bits)
  spare = (cost - paid) >> @tables.scale.shift
  var best = @overrun
  for done, target in @targets {
    invariant best <= @overrun
    invariant every ending: Ending {
      if @admits(ending, edge.to, place, paid) and reaches(@targets[..done], ending, hopeless) {
        best <= max(spare, ending.lane + ending.rest) and best < hopeless
      }
    }

    here = first_below_near(row, limit(target.lines, offset), spare - target.rest)

    best = min(best, if here == hopeless { hopeless } else { here + target.rest })
  }

  max(min(plus_lanes(paid, best, @tables.scale), @beyond), max(paid, cost))
}
