import ./font { Font }
import ./layout { TypeSize }

const one = TypeSize { em: 1, line_height: 1 }

// Writes "Open Monday", or "Open Mon" for a penalty of 2, and then "!".
fn opening_day() -> Program {
  var program = Program.new(Font.monospaced(), one)
  program.write("Open Mon")
  program.code.push(:fork(4, 2))
  program.write("day")
  program.write("!")
  program.code.push(:accept)
  program
}

fn run(take program: Program, width: Int, height: Int, budget: Budget = 100) -> Outcome {
  var machine = Machine.new(program, Space { width, height }, 5, budget)
  machine.run()
}

fn version(penalty: Int, texts: [Str]) -> Version {
  Version { penalty, lines: texts.map(text => Line { text, size: one }) }
}

test "each branch that fits is a version, cheapest first" {
  expect run(opening_day(), 9, 2)
    == :found([version(0, ["Open", "Monday!"]), version(2, ["Open Mon!"])])
  expect run(opening_day(), 9, 1) == :found([version(2, ["Open Mon!"])])
  expect run(opening_day(), 8, 1) == :nothing_fits
}

test "a branch that pays waits for the cheaper ones" {
  var program = Program.new(Font.monospaced(), one)
  program.code.extend([:fork(4, 1), :pay(3)])
  program.write("dear")
  program.code.push(:jump(5))
  program.write("cheap")
  program.code.push(:accept)
  expect run(program, 9, 1) == :found([version(1, ["cheap"]), version(3, ["dear"])])
}

test "a program that never ends runs out of budget" {
  var program = Program.new(Font.monospaced(), one)
  program.code.push(:jump(0))
  expect run(program, 9, 1) == :out_of_budget([])
}
