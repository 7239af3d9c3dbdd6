// Compares each forecast with what the branch really has to pay, which is found by trying every way
// on. A search shows a forecast that's too high only if it happens to hide one of the best
// versions.
import random
import ./layout { TypeSize }
import ./part { Part, Penalty }
import ./samples { Point, Sample }

fn edges(op: Op) -> List<Edge> {
  if op.action is :fork { [op.next, op.other] } else { [op.next] }
}

fn place_of(point: Point, code: Code, line_count: u32) -> Place {
  Place { setting: point.setting(), context: point.context(code), pen: point.pen, line_count }
}

type Truth { sample: Sample, known: Map<Point, Int?> = Map() }

// Returns the least that's left to pay from this point, or none if nothing fits.
fn Truth.least(edit self, point: Point) -> Int? {
  if @known.get(point) is some(least) { return least }

  var line_count: u32 = 0
  op = @sample.code.ops[point.at]
  after = try point.after_words(@sample, edit line_count)
  if op.action is :accept { return 0 }

  least = edges(op).filter_map(edge => edge.penalty + try @least(after.by_edge(op, edge))).min()
  @known[point] = least
  least
}

fn Truth.cost(edit self, point: Point, paid: Int) -> Int {
  paid + (@least(point) else return hopeless)
}

// Takes a branch through random choices, and asks for forecasts wherever the machine would. The
// branch may be suspended and resumed before any instruction.
fn check_a_branch(
  edit forecast: Forecast,
  edit truth: Truth,
  sample: Sample,
  edit rng: random.Rng,
) {
  var point = Point { at: sample.code.start.to, settings: [0] }, paid = sample.code.start.penalty
  var cost = 0, line_count: u32 = 0, steps = 0, is_resumed = true
  loop {
    if is_resumed or forecast.is_new_passage(point.at) {
      place = place_of(point, sample.code, line_count)
      cost = max(cost, forecast.aim(point.at, place, paid, edit steps))
      expect paid <= cost <= truth.cost(point, paid)
    }

    op = sample.code.ops[point.at]
    if cost == hopeless or op.action is :accept { return }

    after = point.after_words(sample, edit line_count) else return
    var edge = op.next
    is_resumed = rng.below(8) == 0
    if op.action is :fork {
      place = place_of(after, sample.code, line_count)
      (next, other) = forecast.weigh(point.at, op, place, paid, cost, edit steps)
      expect next <= truth.cost(after.by_edge(op, op.next), paid + op.next.penalty)
      expect other <= truth.cost(after.by_edge(op, op.other), paid + op.other.penalty)

      takes_other = next == hopeless or (other != hopeless and rng.below(2) == 0)
      taken = if takes_other { other } else { next }
      if takes_other { edge = op.other }
      if taken == hopeless { return }
      (cost, is_resumed) = (taken, is_resumed or taken > cost)
    }

    (point, paid) = (after.by_edge(op, edge), paid + edge.penalty)
  }
}

test "no forecast is too high, at any point that a branch reaches" (seed: u64) {
  var rng = random.new(seed)
  sample = Sample.random(seed, choices: 3 + rng.below(18))
  var truth = Truth { sample }, sharper_than: Shift? = none
  for work in [100, 200, 400, 1000, 3000] {
    var forecast = sample.forecast(work, sharper_than) else continue
    sharper_than = forecast.scale().shift
    for _ in 0..12 { check_a_branch(edit forecast, edit truth, sample, edit rng) }
  }

  for ceiling in [0, 15, 16, 40, 300, 100_000_000] {
    var forecast = sample.forecast(3000, ceiling: ceiling) else continue
    for _ in 0..6 { check_a_branch(edit forecast, edit truth, sample, edit rng) }
  }
}

// Words and choices of them, in three levels of `sized` parts, with wording on any side of each.
fn nested_part(edit rng: random.Rng, depth: Int) -> Part {
  words = List.filled_by(2, _ => Part.text(" " + "x".repeat(1 + rng.below(5))))
  match if depth == 0 { rng.below(2) } else { rng.below(5) } {
    0 => words[0]
    1 => :choice([(:sequence(words), 0), (:text(""), rng.below(9))])
    else => {
      sizes = List.filled_by(1 + rng.below(3), _ => {
        (TypeSize { em: 1 + rng.below(3), line_height: 1 + rng.below(4) }, Penalty(rng.below(9)))
      })

      :sized(sizes, :sequence(List.filled_by(rng.below(4), _ => nested_part(edit rng, depth - 1))))
    }
  }
}

test "with whole words, the forecast is exact however sized parts are nested" (seed: u64) {
  var rng = random.new(seed)
  part: Part = :sequence(List.filled_by(2, _ => nested_part(edit rng, 3)))
  sample = Sample.new(part, 10 + rng.below(20), rng.below(25))
  code = sample.code
  var truth = Truth { sample }
  var forecast = sample.forecast(1 << 30, sharper_than: 1) else panic("there's work enough")

  // Every branch knows just what it will cost, whichever choices it has made.
  for _ in 0..4 {
    var point = Point { at: code.start.to, settings: [0] }, line_count: u32 = 0, steps = 0
    loop {
      place = place_of(point, code, line_count)
      expect forecast.aim(point.at, place, 0, edit steps) == truth.cost(point, 0)

      op = code.ops[point.at]
      after = point.after_words(sample, edit line_count) else break
      if op.action is :accept { break }
      point = after.by_edge(op, edges(op)[rng.below(edges(op).size)])
    }
  }
}
