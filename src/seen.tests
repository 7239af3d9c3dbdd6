import ./output { SetWord, no_output }

const here = State { next: 7, stack: 0, open_word: 0, phase: 0 }

// Has branches arrive in turn, each with one word and a line of some width.
fn admitted(count: Int, branches: [(Word, Int)]) -> List<Bool> {
  var seen = Seen.new(count), outputs = Outputs.new(), steps = 0
  branches.map(((word, width)) => {
    output = outputs.append(no_output, SetWord { word, size: 0, starts_line: true })
    seen.admit(here, Pen { bottom: 1, width }, output, outputs, edit steps)
  })
}

test "the same wording is admitted again only if it leaves more room" {
  expect admitted(3, [(1, 5), (1, 5), (1, 6), (1, 4)]) == [true, false, false, true]
}

test "a branch is dropped once enough other wordings have left as much room" {
  expect admitted(2, [(1, 5), (2, 7), (3, 7), (4, 6), (5, 6)]) == [true, true, false, true, false]
}

test "a wording counts once, however often it's admitted" {
  expect admitted(2, [(1, 5), (1, 4), (2, 9)]) == [true, true, true]
}

test "different wordings with the same hash are both admitted" {
  var seen = Seen.new(2), outputs = Outputs.new(), steps = 0
  first = outputs.append(no_output, SetWord { word: 1 << 24, size: 0, starts_line: true })
  second = outputs.append(no_output, SetWord { word: 0, size: 1, starts_line: true })
  expect outputs.hash(first) == outputs.hash(second)
  expect seen.admit(here, Pen {}, first, outputs, edit steps)
  expect seen.admit(here, Pen {}, second, outputs, edit steps)
}
