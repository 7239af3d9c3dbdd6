import ./bytecode { Op }
import ./compiler { compile }
import ./font { Font }
import ./layout { TypeSize }
import ./part { Part }
import ./version { Line }

const one = TypeSize { em: 1, line_height: 1 }

fn compiled(part: Part) -> Program { compile(part, Font.monospaced(), one) }

// Writes "Open Monday", or "Open Mon" for a penalty of 2, and then "!".
fn opening_day() -> Program {
  compiled(:sequence([:text("Open Mon"), :choice([(:text("day"), 0), (:text(""), 2)]), :text("!")]))
}

fn run(program: Program, width: Int, height: Int, budget: Budget = 100) -> Outcome {
  var machine = Machine.new(program, program.code, Space { width, height }, 5, budget)
  machine.run()
}

fn version(penalty: Int, texts: [Str]) -> Version {
  Version { penalty, lines: texts.map(text => Line { text, size: one }) }
}

test "each branch that fits is a version, cheapest first" {
  expect run(opening_day(), 9, 2)
    == :found([version(0, ["Open", "Monday!"]), version(2, ["Open Mon!"])])
  expect run(opening_day(), 9, 1) == :found([version(2, ["Open Mon!"])])
  expect run(opening_day(), 8, 1) == :nothing_fits
}

test "a branch that pays waits for the cheaper ones" {
  program = compiled(:choice([(:text("dear"), 3), (:text("cheap"), 1)]))
  expect run(program, 9, 1) == :found([version(1, ["cheap"]), version(3, ["dear"])])
}

test "a program that never ends runs out of budget" {
  var program = compiled(:text(""))
  program.code.ops[0] = Op.jump_to(0)
  expect run(program, 9, 1) == :out_of_budget([])
}
