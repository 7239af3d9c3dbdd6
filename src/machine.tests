import ./compiler { compile }
import ./font { Font }
import ./layout { TypeSize }
import ./part { Part }
import ./version { Line }

const one = TypeSize { em: 1, line_height: 1 }

fn compiled(part: Part) -> Program { compile(part, Font.monospaced(), one) }

// Writes "Open Monday", or "Open Mon" for a penalty of 2, and then "!".
fn opening_day() -> Program {
  compiled(:sequence([:text("Open Mon"), :choice([(:text("day"), 0), (:text(""), 2)]), :text("!")]))
}

fn run(program: Program, width: Int, height: Int, budget: Budget = 100) -> Outcome {
  var machine = Machine.new(program, program.code, Space { width, height }, 5, budget)
  machine.run()
}

fn version(penalty: Int, texts: [Str]) -> Version {
  Version { penalty, lines: texts.map(text => Line { text, size: one }) }
}

test "each branch that fits is a version, cheapest first" {
  expect run(opening_day(), 9, 2)
    == :found([version(0, ["Open", "Monday!"]), version(2, ["Open Mon!"])])
  expect run(opening_day(), 9, 1) == :found([version(2, ["Open Mon!"])])
  expect run(opening_day(), 8, 1) == :nothing_fits
}

test "a branch that pays waits for the cheaper ones" {
  program = compiled(:choice([(:text("dear"), 3), (:text("cheap"), 1)]))
  expect run(program, 9, 1) == :found([version(1, ["cheap"]), version(3, ["dear"])])
}

test "a program that's longer than the budget runs out of it, even with no choices" {
  program = compiled(:sequence(List.filled(200, Part.sequence([:text("a"), :line_break]))))
  expect run(program, 9, 200) == :out_of_budget([])
}

// Sixty words, any of which may be left out.
fn long_list(penalty: fn(Int) -> Int) -> Program {
  compiled(:sequence(List.filled_by(60, i => {
    Part.choice([(:text(" {"x".repeat(i % 7)}{i}"), 0), (:text(""), penalty(i))])
  })))
}

fn steps_taken(program: Program, width: Int, height: Int) -> Int {
  var machine = Machine.new(program, program.code, Space { width, height }, 5, 10_000_000)
  _ = machine.run()
  machine.steps
}

test "with an exact forecast, each version takes one pass through the code" {
  program = long_list(i => 1 + i * 5 % 9)
  expect steps_taken(program, 30, each(2, 5, 8, 20)) < 5 * 2 * program.code.ops.size
}

test "if the forecast shows that nothing fits, there's no search" {
  expect steps_taken(compiled(:sequence([:text("Wolverhampton"), :text(" x")])), 9, 9) <= 2
}

test "duplicate states are dropped, when there are a trillion ways to write a few wordings" {
  program = compiled(:sequence(List.filled(40, Part.choice([(:text(" x"), 0), (:text(""), 0)]))))
  expect run(program, 79, 1, budget: 10_000) is :found(versions)
    and versions.map(version => version.lines[0].text.size) == [79, 77, 75, 73, 71]
}
