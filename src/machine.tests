import random
import ./font { Font }
import ./layout { TypeSize }
import ./part { Part, Penalty }
import ./samples { Sample, plain, sized_blocks }
import ./sharpness { modest_bytes }
import ./version { Line }

const ample_budget = 10_000_000

fn machine_for(sample: Sample, count: Count = 5, budget: Budget = ample_budget) -> Machine {
  Machine.new(sample.program, sample.code, sample.space, count, budget)
}

// What a machine found, and how it ended up.
data Search { outcome: Outcome, steps: Int, forecast: Forecast? }

fn search(sample: Sample, budget: Budget = ample_budget) -> Search {
  var machine = machine_for(sample, budget: budget)
  Search { outcome: machine.run(), steps: machine.steps, forecast: machine.forecast.take() }
}

fn run(part: Part, width: Int, height: Int, budget: Budget = 100) -> Outcome {
  search(Sample.new(part, width, height), budget).outcome
}

// Runs the machine with one forecast until it passes any ceiling, or with none if that much work
// isn't enough for one.
fn with_forecast(
  sample: Sample,
  work: Int,
  ceiling: Size? = none,
  count: Count = 5,
  fruitless_turns: Int = 0,
) -> Outcome {
  var machine = machine_for(sample, count)
  machine.forecast = sample.forecast(work, ceiling: ceiling)
  (machine.next_review, machine.fruitless_turns) = (Int.max_value(), fruitless_turns)
  machine.run()
}

// Writes "Open Monday", or "Open Mon" for a penalty of 2, and then "!".
fn opening_day() -> Part {
  :sequence([:text("Open Mon"), :choice([(:text("day"), 0), (:text(""), 2)]), :text("!")])
}

fn version(penalty: Int, texts: [Str]) -> Version {
  Version { penalty, lines: texts.map(text => Line { text, size: plain }) }
}

test "each branch that fits is a version, cheapest first" {
  expect run(opening_day(), 9, 2)
    == :found([version(0, ["Open", "Monday!"]), version(2, ["Open Mon!"])])
  expect run(opening_day(), 9, 1) == :found([version(2, ["Open Mon!"])])
  expect run(opening_day(), 8, 1) == :nothing_fits
}

fn ross_on_wye() -> Part {
  :sequence([:text("In Ross-"), :choice([(:text("on-Wye"), 0)])])
}

fn with_break_after_ross(width: Int, height: Int) -> Outcome {
  var sample = Sample.new(ross_on_wye(), width, height)
  sample.code.ops[sample.code.start.to].allows_break = true
  search(sample, budget: 100).outcome
}

test "where an instruction allows a break, only the rest of the word goes down to the next line" {
  expect run(ross_on_wye(), 10, 2) == :nothing_fits

  var broken = version(0, ["In Ross-", "on-Wye"])
  broken.lines[0].carries_on = true
  expect with_break_after_ross(each(8, 13), 2) == :found([broken])
  expect with_break_after_ross(14, 1) == :found([version(0, ["In Ross-on-Wye"])])
  expect with_break_after_ross(5, 9) == :nothing_fits
}

test "a branch that pays waits for the cheaper ones" {
  part: Part = :choice([(:text("dear"), 3), (:text("cheap"), 1)])
  expect run(part, 9, 1) == :found([version(1, ["cheap"]), version(3, ["dear"])])
}

test "a program that's longer than the budget runs out of it, even with no choices" {
  part: Part = :sequence(List.filled(200, Part.sequence([:text("a"), :line_break])))
  expect run(part, 9, 200) == :out_of_budget([])
}

// Sixty words, any of which may be left out.
fn long_list(penalty: fn(Int) -> Int) -> Part {
  :sequence(List.filled_by(60, i => {
    Part.choice([(:text(" {"x".repeat(i % 7)}{i}"), 0), (:text(""), penalty(i))])
  }))
}

test "with an exact forecast, each version takes one pass through the code" {
  sample = Sample.new(long_list(i => 1 + i * 5 % 9), 30, each(2, 5, 8, 20))
  expect search(sample).steps < 5 * 2 * sample.code.ops.size
}

test "if the forecast shows that nothing fits, there's no search" {
  expect search(Sample.new(:sequence([:text("Wolverhampton"), :text(" x")]), 9, 2)).steps <= 2
}

test "duplicate states are dropped, when there are a trillion ways to write a few wordings" {
  part: Part = :sequence(List.filled(40, Part.choice([(:text(" x"), 0), (:text(""), 0)])))
  expect run(part, 79, 1, budget: 10_000) is :found(versions)
    and versions.map(version => version.lines[0].text.size) == [79, 77, 75, 73, 71]
}

// This copy has far too many choices for the model in tests/, and its tables have many blocks.
test "no forecast, however sharp or coarse, changes what's found" (seed: u64) {
  var rng = random.new(seed)
  sample = Sample.new(sized_blocks(rng.next()), 8 + rng.below(40), rng.below(70))
  expected = with_forecast(sample, 0)
  for work in [700, 1500, 3000, 1_000_000] { expect with_forecast(sample, work) == expected }
  expect search(sample).outcome == expected
}

// Most small searches end before the machine starts to record its states.
test "dropping states from the first turn on changes nothing that's found" (seed: u64) {
  (sample, count) = (Sample.random(seed, choices: 8), each(1, 2, 5))
  expected = with_forecast(sample, 0, count: count, fruitless_turns: Int.min_value())
  expect expected is not :out_of_budget(_)
  for work in [0, 150, 3000] {
    expect with_forecast(sample, work, count: count, fruitless_turns: patience) == expected
  }
}

test "a forecast whose ceiling is too low is replaced, and changes nothing that's found" (
  seed: u64,
) {
  sample = Sample.random(seed, choices: 8)
  expected = with_forecast(sample, 3000)
  expect expected is not :out_of_budget(_)
  for ceiling in [0, 15, 40] { expect with_forecast(sample, 3000, ceiling) == expected }
}

test "a search that drags on gets a sharper forecast" {
  sample = Sample.new(long_list(i => 1_000_000 + i * i * 7919 % 100_003), 30, 5)
  var brief = machine_for(sample)
  brief.review_forecast()

  Search { outcome, forecast, .. } = search(sample)
  expect outcome == with_forecast(sample, 0)
  expect brief.forecast is some(first)
    and forecast is some(last)
    and last.scale().shift < first.scale().shift
}

test "a forecast allows for passages that vary by hundreds of lines, or have thousands" {
  lines = each(300, 9000)
  long: Part =
    :choice(List.filled_by(4, i => (Part.text(" word".repeat(lines - i * 99)), Penalty(i))))
  part: Part = :sequence([:choice([(:text("a"), 0), (:text(""), 1)]), :sized([(plain, 0)], long)])
  for height in [lines - 298, lines - 297, lines - 99, lines, lines + 1] {
    sample = Sample.new(part, 5, height)
    expect with_forecast(sample, 1_000_000) == with_forecast(sample, 0)
  }
}

// One phrase is to be kept at almost any price, and the forecast is too low for the rest.
fn with_one_huge_penalty(groups: Int) -> Part {
  var parts: List<Part> = [:choice([(:text("Keep this"), 0), (:text(""), 1_000_000_000)])]
  for group in 0..groups {
    for i in 0..4 {
      word = " {"x".repeat((group + i) % 6)}{group}{i}"
      parts.push(:choice([(:text(word), 0), (:text(""), 1 + (7 * group + 5 * i) % 9)]))
    }

    heading: Part = :sized([(TypeSize { em: 1, line_height: 2 }, 0)], :text("No. {group}"))
    parts.push(:choice([(heading, 0), (:text(""), 1 + group % 9)]))
  }

  :sequence(parts)
}

test "one huge penalty doesn't make the forecast's tables large, whatever the budget" {
  sample = Sample.new(with_one_huge_penalty(12), 30, 12)
  budget = each(20_000, 100_000_000, 4_000_000_000)
  Search { steps, forecast, .. } = search(sample, budget)

  // The search was long enough to ask for sharper forecasts several times.
  expect steps >= 20_000
  size = sample.code.ops.size + sample.code.words.list.size
  expect forecast is some(last) and last.bytes() <= min(16_384 * size, 16 * budget)
}

// Each word's penalty is nearly in proportion to its width, so very many versions are almost best.
test "the tables may be large if that helps" {
  sample = Sample.new(long_list(i => 100_000 * (i % 7 + 3) + i * i * 7919 % 10_007), 30, 7)
  Search { outcome, forecast, .. } = search(sample)
  expect outcome is :found(_)
  expect forecast is some(last) and last.bytes() > modest_bytes(sample.code)
}

test "words cost steps even if the last of them doesn't fit" {
  sample = Sample.new(:text(" a".repeat(1000) + " Wolverhampton"), 9, 9000)
  Search { outcome, steps, forecast } = search(sample, budget: 10_000)
  expect outcome == :nothing_fits and forecast is none
  expect steps >= 1000
}

// The budget is small enough to cut some of these searches short.
test "a size that nothing is set in changes neither the outcome nor the steps" (seed: u64) {
  var rng = random.new(seed)
  part = sized_blocks(rng.next(), magnification: 1000)

  // To an em of 1, a line is far more of this font's units than to those that are used.
  font = Font.monospaced(units_per_em: 4000, column_width: 3999)
  (width, height) = (1000 * (8 + rng.below(20)), 1000 * rng.below(70))
  results = [1, 1000, 1_000_000_000].map(length => {
    size = TypeSize { em: length, line_height: [1, length][rng.below(2)] }
    Search { outcome, steps, .. } = search(Sample.new(part, width, height, font, size), 2000)
    (outcome, steps)
  })

  expect results.all(other => other == results[0])
}
