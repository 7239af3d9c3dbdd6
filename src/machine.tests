import random
import ./compiler { compile }
import ./font { Font }
import ./layout { TypeSize }
import ./part { Part, Penalty }
import ./samples { Sample }
import ./sharpness { modest_bytes }
import ./version { Line }

const one = TypeSize { em: 1, line_height: 1 }

fn compiled(part: Part) -> Program { compile(part, Font.monospaced(), one) }

// Writes "Open Monday", or "Open Mon" for a penalty of 2, and then "!".
fn opening_day() -> Program {
  compiled(:sequence([:text("Open Mon"), :choice([(:text("day"), 0), (:text(""), 2)]), :text("!")]))
}

fn run(program: Program, width: Int, height: Int, budget: Budget = 100) -> Outcome {
  var machine = Machine.new(program, program.code, Space { width, height }, 5, budget)
  machine.run()
}

fn version(penalty: Int, texts: [Str]) -> Version {
  Version { penalty, lines: texts.map(text => Line { text, size: one }) }
}

test "each branch that fits is a version, cheapest first" {
  expect run(opening_day(), 9, 2)
    == :found([version(0, ["Open", "Monday!"]), version(2, ["Open Mon!"])])
  expect run(opening_day(), 9, 1) == :found([version(2, ["Open Mon!"])])
  expect run(opening_day(), 8, 1) == :nothing_fits
}

test "where an instruction allows a break, only the rest of the word goes down to the next line" {
  var program = compiled(:sequence([:text("In Ross-"), :choice([(:text("on-Wye"), 0)])]))
  expect run(program, 10, 2) == :nothing_fits

  program.code.ops[program.code.start.to].allows_break = true
  var broken = version(0, ["In Ross-", "on-Wye"])
  broken.lines[0].carries_on = true
  expect run(program, each(8, 13), 2) == :found([broken])
  expect run(program, 14, 1) == :found([version(0, ["In Ross-on-Wye"])])
  expect run(program, 5, 9) == :nothing_fits
}

test "a branch that pays waits for the cheaper ones" {
  program = compiled(:choice([(:text("dear"), 3), (:text("cheap"), 1)]))
  expect run(program, 9, 1) == :found([version(1, ["cheap"]), version(3, ["dear"])])
}

test "a program that's longer than the budget runs out of it, even with no choices" {
  program = compiled(:sequence(List.filled(200, Part.sequence([:text("a"), :line_break]))))
  expect run(program, 9, 200) == :out_of_budget([])
}

// Sixty words, any of which may be left out.
fn long_list(penalty: fn(Int) -> Int) -> Program {
  compiled(:sequence(List.filled_by(60, i => {
    Part.choice([(:text(" {"x".repeat(i % 7)}{i}"), 0), (:text(""), penalty(i))])
  })))
}

fn steps_taken(program: Program, width: Int, height: Int) -> Int {
  var machine = Machine.new(program, program.code, Space { width, height }, 5, 10_000_000)
  _ = machine.run()
  machine.steps
}

test "with an exact forecast, each version takes one pass through the code" {
  program = long_list(i => 1 + i * 5 % 9)
  expect steps_taken(program, 30, each(2, 5, 8, 20)) < 5 * 2 * program.code.ops.size
}

test "if the forecast shows that nothing fits, there's no search" {
  expect steps_taken(compiled(:sequence([:text("Wolverhampton"), :text(" x")])), 9, 2) <= 2
}

test "duplicate states are dropped, when there are a trillion ways to write a few wordings" {
  program = compiled(:sequence(List.filled(40, Part.choice([(:text(" x"), 0), (:text(""), 0)]))))
  expect run(program, 79, 1, budget: 10_000) is :found(versions)
    and versions.map(version => version.lines[0].text.size) == [79, 77, 75, 73, 71]
}

// Runs the machine with one forecast throughout, or none if that much work isn't enough for one.
fn with_forecast(program: Program, space: Space, work: Int) -> Outcome {
  var machine = Machine.new(program, program.code, space, 5, 10_000_000)
  machine.forecast =
    sharpest_forecast(program.code, machine.grids, Limits { work, max_bytes: 1 << 30 })
  machine.next_review = Int.max_value()
  machine.run()
}

fn random_sizes(edit rng: random.Rng) -> List<(TypeSize, Penalty)> {
  List.filled_by(1 + rng.below(5), _ => {
    (TypeSize { em: 1 + rng.below(3), line_height: 2 + rng.below(3) }, rng.below(20))
  })
}

fn random_part(edit rng: random.Rng, depth: Int) -> Part {
  match if depth == 0 { 0 } else { rng.below(20) } {
    0..=3 => :text([" a", " bb cc", " dddd ", "e", " ff g hhhhhhh", ""][rng.below(6)])
    4 => :line_break
    5 => :sized(random_sizes(edit rng), random_part(edit rng, depth - 1))
    6..=8 => :sequence(List.filled_by(3, _ => random_part(edit rng, depth - 1)))
    else => :choice(List.filled_by(2, _ => (random_part(edit rng, depth - 1), rng.below(40))))
  }
}

// This copy has far too many choices for tests/model.tests, and its tables have many blocks.
test "no forecast, however sharp or coarse, changes what's found" (seed: u64) {
  var rng = random.new(seed)
  program = compiled(:sequence(List.filled_by(3, _ => {
    parts = List.filled_by(rng.below(14), _ => random_part(edit rng, 2))
    Part.sized(random_sizes(edit rng), :sequence(parts))
  })))

  space = Space { width: 8 + rng.below(40), height: rng.below(70) }
  expected = with_forecast(program, space, 0)
  for work in [700, 1500, 3000, 1_000_000] {
    expect with_forecast(program, space, work) == expected
  }

  expect run(program, space.width, space.height, 10_000_000) == expected
}

// Most small searches end before the machine starts to record its states.
test "dropping states from the first turn on changes nothing that's found" (seed: u64) {
  Sample { program, code, space, grids } = Sample.new(seed, choices: 8)
  count = each(1, 2, 5)
  outcomes = [(Int.min_value(), 0), (patience, 0), (patience, 150), (patience, 3000)].map(
    ((turns, work)) => {
      var machine = Machine.new(program, code, space, count, 10_000_000)
      machine.forecast = sharpest_forecast(code, grids, Limits { work, max_bytes: 1 << 30 })
      (machine.next_review, machine.fruitless_turns) = (Int.max_value(), turns)
      machine.run()
    }
  )

  expect outcomes[0] is not :out_of_budget(_)
  expect outcomes.all(outcome => outcome == outcomes[0])
}

test "a forecast whose ceiling is too low is replaced, and changes nothing that's found" (
  seed: u64,
) {
  Sample { program, code, space, grids } = Sample.new(seed, choices: 8)
  ceilings: List<Size?> = [none, 0, 15, 40]
  outcomes = ceilings.map(ceiling => {
    var machine = Machine.new(program, code, space, 5, 10_000_000)
    machine.forecast =
      sharpest_forecast(code, grids, Limits { work: 3000, max_bytes: 1 << 30, ceiling })
    machine.next_review = Int.max_value()
    machine.run()
  })

  expect outcomes[0] is not :out_of_budget(_)
  expect outcomes.all(outcome => outcome == outcomes[0])
}

test "a search that drags on gets a sharper forecast" {
  program = long_list(i => 1_000_000 + i * i * 7919 % 100_003)
  space = Space { width: 30, height: 5 }
  var brief = Machine.new(program, program.code, space, 5, 10_000_000)
  brief.review_forecast()

  var machine = Machine.new(program, program.code, space, 5, 10_000_000)
  expect machine.run() == with_forecast(program, space, 0)
  expect brief.forecast is some(first)
    and machine.forecast is some(last)
    and last.scale().shift < first.scale().shift
}

test "a forecast allows for passages that vary by hundreds of lines, or have thousands" {
  lines = each(300, 9000)
  long: Part =
    :choice(List.filled_by(4, i => (Part.text(" word".repeat(lines - i * 99)), Penalty(i))))
  program =
    compiled(:sequence([:choice([(:text("a"), 0), (:text(""), 1)]), :sized([(one, 0)], long)]))
  for height in [lines - 298, lines - 297, lines - 99, lines, lines + 1] {
    space = Space { width: 5, height }
    expect with_forecast(program, space, 1_000_000) == with_forecast(program, space, 0)
  }
}

// One phrase is to be kept at almost any price, and the forecast is too low for the rest.
fn with_one_huge_penalty(groups: Int) -> Program {
  var parts: List<Part> = [:choice([(:text("Keep this"), 0), (:text(""), 1_000_000_000)])]
  for group in 0..groups {
    for i in 0..4 {
      word = " {"x".repeat((group + i) % 6)}{group}{i}"
      parts.push(:choice([(:text(word), 0), (:text(""), 1 + (7 * group + 5 * i) % 9)]))
    }

    heading: Part = :sized([(TypeSize { em: 1, line_height: 2 }, 0)], :text("No. {group}"))
    parts.push(:choice([(heading, 0), (:text(""), 1 + group % 9)]))
  }

  compiled(:sequence(parts))
}

test "one huge penalty doesn't make the forecast's tables large, whatever the budget" {
  program = with_one_huge_penalty(12)
  budget = each(20_000, 100_000_000, 4_000_000_000)
  var machine = Machine.new(program, program.code, Space { width: 30, height: 12 }, 5, budget)
  _ = machine.run()

  // The search was long enough to ask for sharper forecasts several times.
  expect machine.steps >= 20_000
  size = program.code.ops.size + program.code.words.list.size
  expect machine.forecast is some(forecast) and forecast.bytes() <= min(16_384 * size, 16 * budget)
}

// Each word's penalty is nearly in proportion to its width, so very many versions are almost best.
test "the tables may be large if that helps" {
  program = long_list(i => 100_000 * (i % 7 + 3) + i * i * 7919 % 10_007)
  var machine = Machine.new(program, program.code, Space { width: 30, height: 7 }, 5, 10_000_000)
  expect machine.run() is :found(_)
  expect machine.forecast is some(forecast) and forecast.bytes() > modest_bytes(program.code)
}

test "words cost steps even if the last of them doesn't fit" {
  program = compiled(:text(" a".repeat(1000) + " Wolverhampton"))
  var machine = Machine.new(program, program.code, Space { width: 9, height: 9000 }, 5, 10_000)
  expect machine.run() == :nothing_fits and machine.forecast is none
  expect machine.steps >= 1000
}

// The budget is small enough to cut some of these searches short.
test "a size that nothing is set in changes neither the outcome nor the steps" (seed: u64) {
  var rng = random.new(seed)
  part: Part = :sequence(List.filled_by(3, _ => {
    parts = List.filled_by(rng.below(14), _ => random_part(edit rng, 2))
    Part.sized(random_sizes(edit rng), :sequence(parts))
  }))

  // To an em of 1, a line is far more of this font's units than to those that are used.
  font = Font.monospaced(units_per_em: 4000, column_width: 3999)
  space = Space { width: 8 + rng.below(20), height: rng.below(70) }
  searches = [1, 1000, 1_000_000_000].map(length => {
    size = TypeSize { em: length, line_height: [1, length][rng.below(2)] }
    program = compile(in_thousandths(part), font, size)
    fine = Space { width: 1000 * space.width, height: 1000 * space.height }
    var machine = Machine.new(program, program.code, fine, 5, 2000)
    (machine.run(), machine.steps)
  })

  expect searches.all(search => search == searches[0])
}

fn in_thousandths(part: Part) -> Part {
  match part {
    :sequence(parts) => :sequence(parts.map(in_thousandths))
    :choice(options) => :choice(options.map(((inner, cost)) => (in_thousandths(inner), cost)))
    :sized(sizes, inner) => :sized(
      sizes.map(((size, cost)) => {
        (TypeSize { em: 1000 * size.em, line_height: 1000 * size.line_height }, cost)
      }),
      in_thousandths(inner),
    )
    else => part
  }
}
