// Chooses how sharp a forecast a search gets.
//
// The first takes time in proportion to the copy, which is enough to make it exact unless the
// penalties add up to thousands. If the search drags on, sharper ones take about as long as it has.
// They aren't counted as steps, but the budget limits them too.
//
// Those have a ceiling, so a huge penalty that the search hasn't paid costs them nothing. If it
// gets that far, they're replaced, even by a coarser one.
import ./bytecode { Code }
import ./cells { Shift, cell_bytes, max_shift }
import ./forecast { Forecast }
import ./layout { Grid }
import ./plan { Plans, Scale, are_plans_for, placing_keeps_the_plans }
import ./route { are_alike }
import ./tables { Tables }

// A search's effort is its steps so far, but at least this many for each instruction and word.
const least_effort_per_item = 2

// The forecast is reviewed each time that the effort has grown by this factor.
const growth_between_reviews = 4

// Work is counted in operations on blocks, and about this many take as long as a step.
const work_per_step = 16

// The budget allows a forecast one operation for so many of its steps, and so many bytes for each.
const budget_per_operation = 4
const bytes_per_step = 16

// What the default budget allows. A larger one buys larger tables only if the copy is very long.
const ample_bytes = 160_000_000

// Tables of up to this size for each instruction and word are always worth a try.
const modest_bytes_per_item = 16 * 1024

// A ceiling is this many times the cost that the search has come to. Tables with one below
// `lowest_ceiling` would save little work.
const ceiling_headroom = 2
const lowest_ceiling = 256

// What a forecast has to keep to.
pub data Limits {
  work: Int,
  max_bytes: Int,
  sharper_than: Shift? = none,
  ceiling: Size? = none,  // A branch with more than this still to pay may be forecast about this.
}

// Returns the limits on a search's next forecast. `current` is the scale of any that it has, and
// `cost` is what its cheapest branch's choices come to.
pub fn Limits.of_search(code: Code, budget: Int, steps: Int, cost: Int, current: Scale?) -> Limits {
  work = min(work_per_step * effort(code, steps), budget / budget_per_operation)
  max_bytes = min(max(ample_bytes, modest_bytes(code)), bytes_per_step * budget)
  scale = current else return Limits { work, max_bytes }

  Limits {
    work,
    max_bytes,
    sharper_than: if scale.stops_short_of(cost) { none } else { scale.shift },
    ceiling: max(ceiling_headroom * cost, lowest_ceiling),
  }
}

// Returns the step at which a forecast that's just been reviewed is due again.
pub fn next_review(code: Code, steps: Int) -> Int { growth_between_reviews * effort(code, steps) }

fn effort(code: Code, steps: Int) -> Int { max(steps, least_effort_per_item * item_count(code)) }

pub fn modest_bytes(code: Code) -> Int { modest_bytes_per_item * item_count(code) }

fn item_count(code: Code) -> Int { code.ops.size + code.words.list.size }

// Returns the sharpest forecast that keeps to the limits, if any does. There's a grid for each
// setting.
pub fn sharpest_forecast(code: Code, grids: [Grid], limits: Limits) -> Forecast? {
  proved require are_alike(grids)
  claim if result is some(forecast) { forecast.bytes() <= limits.max_bytes }
  claim if result is some(forecast) {
    identical(forecast.code(), code) and forecast.grids() == grids
  }

  Limits { work, max_bytes, sharper_than, ceiling } = limits
  var plans = Plans.new(code, ceiling)
  finest = try plans.shift_within(work)
  for shift in finest..=max_shift {
    invariant are_plans_for(plans.list, code)

    if sharper_than is some(coarse) and shift >= coarse { break }

    spec unplaced = plans.list
    scale = plans.scale(shift, ceiling, code.start.to)
    cell_count = plans.place(scale)

    // Each try lays the same plans out afresh.
    proof placing_keeps_the_plans(plans.list, unplaced, code)
    bytes = cell_count * cell_bytes
    if bytes > max_bytes or (bytes > modest_bytes(code) and is_blind(code, shift)) { continue }

    return Forecast.new(Tables.new(code, grids, plans, scale, cell_count))
  }

  none
}

// Whether most of the penalties round down to nothing. The tables are then large only for the sake
// of a few huge ones, and would say little about the rest.
fn is_blind(code: Code, shift: Shift) -> Bool {
  penalties = code.ops.map(op => max(op.next.penalty, op.other.penalty))
  penalties.count(penalty => penalty >> shift > 0) * 2 < penalties.count(penalty => penalty > 0)
}
