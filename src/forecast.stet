// Tells the machine what a branch is certain to cost: what it has paid, and the least that it will
// have to pay for the rest of the copy to fit. A forecast is never too high. It's nearly always
// exact if the tables have a lane for every penalty, and then the machine takes no wrong turning.
import ./bytecode { Address, Code, Edge, Op, Setting }
import ./cells { Cell, Shift, block, cell_bytes, count_from, first_below, max_shift, width_bits }
import ./layout { Grid, Pen }
import ./plan { Plans, are_plans_for, placing_keeps_the_plans }
import ./route { are_alike }
import ./tables { Tables }

// The cost of a branch that can't fit.
pub const hopeless = Int.max_value()

// Forks are forecast exactly if they cost up to this many lanes more than their branch. The others
// get a lower figure for now, and a better one if their turn comes.
const horizon = 4

const no_station = Address.max_value()

// A way to finish a passage: with so many lines in all, which leaves `rest` to pay after it.
// `total` adds what the passage would cost. These penalties are in lanes.
type Target { lines: Int, rest: Int, total: Int }

// How far a branch has got.
pub data Place { setting: Setting, pen: Pen, line_count: u32 }

pub type Forecast {
  tables: Tables,
  // The rest is about the passage that the running branch is in, and is set by `aim`.
  station: Address = no_station,
  targets: List<Target> = [],
  overrun: Int = hopeless,  // Taking more lines than any target leaves this many lanes to pay.
  beyond: Int = hopeless,   // No way that was left out costs less than this in all.
}

// Returns the sharpest forecast that takes about this many operations on blocks, and no more than
// `max_bytes`, unless there's none that has a shift below `coarse`. There's a grid for each
// setting.
pub fn Forecast.new(
  code: Code,
  grids: [Grid],
  work: Int,
  max_bytes: Int,
  coarse: Int,
) -> Forecast? {
  proved require are_alike(grids)
  claim if result is some(forecast) { forecast.bytes() <= max_bytes }

  var plans = Plans.new(code)
  finest = try plans.shift_within(work)
  for shift in finest..min(coarse, max_shift + 1) {
    invariant are_plans_for(plans.list, code)

    spec unplaced = plans.list
    cell_count = plans.place(shift)
    proof placing_keeps_the_plans(plans.list, unplaced, code)
    if cell_count * cell_bytes > max_bytes { continue }

    var forecast = Forecast { tables: Tables.new(code, grids, plans, shift, cell_count) }
    forecast.targets.reserve(8)
    return forecast
  }

  none
}

// The memory that the tables' cells take.
pub fn Forecast.bytes(self) -> Int { @tables.cell_count() * cell_bytes }

pub fn Forecast.shift(self) -> Shift { @tables.shift }

// Whether a branch has come to a new passage, and has to `aim` before it forks.
pub inline fn Forecast.is_new_passage(self, at: Address) -> Bool {
  station = @tables.station(at)
  station != @station and station != at
}

// Returns the cost of a branch that's about to run `at`, and gets ready for its forks.
pub simd fn Forecast.aim(edit self, at: Address, place: Place, paid: Int, edit steps: Int) -> Int {
  Place { setting, pen, line_count } = place
  (@station, @overrun, @beyond) = (@tables.station(at), hopeless, hopeless)
  (row, curve) = (@tables.row(at, setting), @tables.curve(@station))
  (offset, line_height) = (@tables.offset(pen), @tables.line_height(setting))
  room = @tables.height() - pen.bottom
  @targets.clear()

  var lines = lines_for(row[row.size - 1], offset)
  var best = hopeless
  var left_out = hopeless
  while room - lines * line_height >= curve[curve.size - 1] {
    rest = first_below(curve, room - lines * line_height + 1)
    if rest - horizon > best {
      left_out = rest
      break
    }

    lines = (room + line_height - Int(curve[rest])) / line_height - 1
    here = first_below(row, limit(lines, offset))
    @targets.push(Target { lines: lines + line_count, rest, total: here + rest })
    best = min(best, here + rest)
    if here == 0 {
      if curve[rest] > curve[curve.size - 1] { @overrun = rest + 1 }
      break
    }

    lines += 1
  }

  steps += @targets.size / 2
  for target in @targets {
    if target.total - horizon > best { left_out = min(left_out, target.total) }
  }

  @targets.retain(target => target.total < left_out)
  @beyond = plus_lanes(paid, left_out, @tables.shift)
  plus_lanes(paid, best, @tables.shift)
}

// How many more lines a position needs. It's -1 if the passage may end on the pen's line, which
// then counts as the next passage's.
inline fn lines_for(position: Cell, offset: Int) -> Int {
  ((Int(position) + offset) >> width_bits) - 1
}

// A position has to be below this to be set in so many more lines.
inline fn limit(lines: Int, offset: Int) -> Int { ((lines + 2) << width_bits) - offset }

inline fn plus_lanes(paid: Int, lanes: Int, shift: Shift) -> Int {
  if lanes == hopeless { hopeless } else { paid + (lanes << shift) }
}

// Returns the cost of taking each edge of the fork at `at`, for a branch that costs `cost`.
pub inline fn Forecast.weigh(
  edit self,
  at: Address,
  op: Op,
  place: Place,
  paid: Int,
  cost: Int,
  edit steps: Int,
) -> (Int, Int) {
  if @tables.station(at) == at {
    next = @out_of_station(op.next, place, paid, cost, edit steps)
    other = @out_of_station(op.other, place, paid, cost, edit steps)
    @station = no_station
    return (max(next, cost), max(other, cost))
  }

  steps += @targets.size / 4
  Place { setting, pen, line_count } = place
  offset = @tables.offset(pen) + (Int(line_count) << width_bits)
  (@by_edge(op.next, setting, offset, paid, cost), @by_edge(op.other, setting, offset, paid, cost))
}

// An edge that leads straight to another station needs just one block of that one's curve.
inline fn Forecast.out_of_station(
  edit self,
  edge: Edge,
  place: Place,
  paid_before: Int,
  cost: Int,
  edit steps: Int,
) -> Int {
  paid = paid_before + edge.penalty
  if @tables.station(edge.to) != edge.to { return @aim(edge.to, place, paid, edit steps) }

  lines = lines_for(@tables.row(edge.to, place.setting)[0], @tables.offset(place.pen))
  room = @tables.height() - place.pen.bottom - lines * @tables.line_height(place.setting)
  rest = first_below_near(@tables.curve(edge.to), room + 1, (cost - paid) >> @tables.shift)
  plus_lanes(paid, rest, @tables.shift)
}

// Looks for a table's first lane that's below the limit, in the block from the lane that would keep
// a branch's cost as it is. If it's not in that block, this returns the nearer end.
inline fn first_below_near(table: [Cell], limit: Int, lane: Int) -> Int {
  first = min(max(lane, 0), table.size - block)
  found = first + count_from(table, first, limit)
  if found < table.size { found } else { hopeless }
}

inline fn Forecast.by_edge(
  self,
  edge: Edge,
  setting: Setting,
  offset: Int,
  paid_before: Int,
  cost: Int,
) -> Int {
  (row, paid) = (@tables.row(edge.to, setting), paid_before + edge.penalty)
  spare = (cost - paid) >> @tables.shift
  var best = @overrun
  for target in @targets {
    here = first_below_near(row, limit(target.lines, offset), spare - target.rest)
    best = min(best, if here == hopeless { hopeless } else { here + target.rest })
  }

  max(min(plus_lanes(paid, best, @tables.shift), @beyond), max(paid, cost))
}
