// Compares each forecast with what the branch really has to pay, which is found by trying every way
// on. A search shows a forecast that's too high only if it happens to hide one of the best
// versions.
import random
import ./samples { Point, Sample }

fn edges(op: Op) -> List<Edge> {
  if op.action is :fork { [op.next, op.other] } else { [op.next] }
}

type Truth { sample: Sample, known: Map<Point, Int?> = Map() }

// Returns the least that's left to pay from this point, or none if nothing fits.
fn Truth.least(edit self, point: Point) -> Int? {
  if @known.get(point) is some(least) { return least }

  var line_count: u32 = 0
  op = @sample.code.ops[point.at]
  after = try point.after_words(@sample, edit line_count)
  if op.action is :accept { return 0 }

  least = edges(op).filter_map(edge => edge.penalty + try @least(after.by_edge(op, edge))).min()
  @known[point] = least
  least
}

fn Truth.cost(edit self, point: Point, paid: Int) -> Int {
  paid + (@least(point) else return hopeless)
}

// Takes a branch through random choices, and asks for forecasts wherever the machine would. The
// branch may be suspended and resumed before any instruction.
fn check_a_branch(
  edit forecast: Forecast,
  edit truth: Truth,
  sample: Sample,
  edit rng: random.Rng,
) {
  var point = Point { at: sample.code.start.to, settings: [0] }, paid = sample.code.start.penalty
  var cost = 0, line_count: u32 = 0, steps = 0, is_resumed = true
  loop {
    if is_resumed or forecast.is_new_passage(point.at) {
      place = Place { setting: point.setting(), pen: point.pen, line_count }
      cost = max(cost, forecast.aim(point.at, place, paid, edit steps))
      expect paid <= cost <= truth.cost(point, paid)
    }

    op = sample.code.ops[point.at]
    if cost == hopeless or op.action is :accept { return }

    after = point.after_words(sample, edit line_count) else return
    var edge = op.next
    is_resumed = rng.below(8) == 0
    if op.action is :fork {
      place = Place { setting: after.setting(), pen: after.pen, line_count }
      (next, other) = forecast.weigh(point.at, op, place, paid, cost, edit steps)
      expect next <= truth.cost(after.by_edge(op, op.next), paid + op.next.penalty)
      expect other <= truth.cost(after.by_edge(op, op.other), paid + op.other.penalty)

      takes_other = next == hopeless or (other != hopeless and rng.below(2) == 0)
      taken = if takes_other { other } else { next }
      if takes_other { edge = op.other }
      if taken == hopeless { return }
      (cost, is_resumed) = (taken, is_resumed or taken > cost)
    }

    (point, paid) = (after.by_edge(op, edge), paid + edge.penalty)
  }
}

test "no forecast is too high, at any point that a branch reaches" (seed: u64) {
  var rng = random.new(seed)
  sample = Sample.new(seed, choices: 3 + rng.below(18))
  var truth = Truth { sample }, coarse = Int.max_value()
  for work in [100, 200, 400, 1000, 3000] {
    var forecast = Forecast.new(sample.code, sample.grids, work, 1 << 30, coarse) else continue
    coarse = forecast.shift()
    for _ in 0..12 { check_a_branch(edit forecast, edit truth, sample, edit rng) }
  }

  for ceiling in [0, 15, 16, 40, 300, 100_000_000] {
    var forecast =
      Forecast.new(sample.code, sample.grids, 3000, 1 << 30, Int.max_value(), ceiling) else continue
    for _ in 0..6 { check_a_branch(edit forecast, edit truth, sample, edit rng) }
  }
}
