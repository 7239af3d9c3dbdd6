import ./font { Font }
import ./words { Words }

const here = State { at: 7, setting: 0, stack: 0, phase: 0, open_width: 1, unpaid: 0 }

fn digits() -> Words {
  font = Font.monospaced()
  var words = Words.new(font)
  _ = words.add("0 1 2 3 4 5", font)
  words
}

fn written(edit outputs: Outputs, digit: Int) -> Output {
  var output = Output {}
  outputs.resume(edit output)
  outputs.start_line(edit output, 0, 0)
  outputs.write(edit output, digits(), digits().run(digit, digit + 1), false, 0)
  output
}

// Has branches arrive in turn, each with one word and a line of some width.
fn admitted(count: Int, branches: [(Int, Int)]) -> List<Bool> {
  var seen = Seen.new(count), outputs = Outputs.new(digits()), steps = 0
  branches.map(((word, width)) => {
    output = written(edit outputs, word)
    seen.admit(here, Pen { bottom: 1, width }, output, outputs, edit steps)
  })
}

test "the same wording is admitted again only if it leaves more room" {
  expect admitted(3, [(1, 5), (1, 5), (1, 6), (1, 4)]) == [true, false, false, true]
}

test "a branch is dropped once enough other wordings have left as much room" {
  expect admitted(2, [(1, 5), (2, 7), (3, 7), (4, 6), (5, 6)]) == [true, true, false, true, false]
}

test "a wording counts once, however often it's admitted" {
  expect admitted(2, [(1, 5), (1, 4), (2, 9)]) == [true, true, true]
}

test "different wordings with the same hash are both admitted" {
  var seen = Seen.new(2), outputs = Outputs.new(digits()), steps = 0
  first = written(edit outputs, 1)
  second = Output { ..written(edit outputs, 2), hash: first.hash }
  expect seen.admit(here, Pen {}, first, outputs, edit steps)
  expect seen.admit(here, Pen {}, second, outputs, edit steps)
}
