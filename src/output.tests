import ./font { Font }

const sizes: List<TypeSize> = [
  TypeSize { em: 1, line_height: 1 },
  TypeSize { em: 2, line_height: 2 },
]

const long = "from the first thing in the morning until the last thing at night on Mon"

const vocabulary: List<Text> = [
  "",
  " Open Mon",
  "day",
  " only",
  " Open Monday",
  " Open",
  " Mon",
  " Shut Monday",
  " Monday",
  " " + long,
]

// Returns all the words that these tests write, and this text's run of them.
fn from_vocabulary(text: Str) -> (Words, Run) {
  font = Font.monospaced()
  var words = Words.new(font)
  runs = vocabulary.map(phrase => words.add(phrase, font))
  (words, runs[vocabulary.find(text) else panic("add it to the vocabulary")])
}

// Gives a branch a turn, in which it writes a text. A "/" first stands for a space that starts a
// line.
fn Outputs.turn(edit self, start: Output, text: Str, type_size: TypeSizeId = 0) -> Output {
  var output = start
  (words, run) = from_vocabulary(text.replace("/", " "))
  @resume(edit output)
  if text.starts_with("/") { @start_line(edit output, output.size, type_size) }
  if not run.is_empty() { @write(edit output, words, run, run.is_joined, type_size) }
  output
}

fn Outputs.shown(self, output: Output) -> Text {
  @lines(output, Set.of(sizes)).map(line => "{line.size.em} {line.text}").join("/")
}

test "forks share what was written before them" {
  var outputs = Outputs.new(from_vocabulary("").0)
  shared = outputs.turn(Output {}, "/Open Mon")
  left = outputs.turn(outputs.turn(shared, ""), "day")
  right = outputs.turn(shared, "/only", type_size: 1)
  expect outputs.shown(left) == "1 Open Monday"
  expect outputs.shown(right) == "1 Open Mon/2 only"
  expect outputs.tape[..outputs.end].ends_with(" Open Monday only".bytes)
}

test "runs of any length are written whole, and the tape grows to hold them" {
  var outputs = Outputs.new(from_vocabulary("").0), output = Output {}
  for _ in 0..20 {
    output = outputs.turn(outputs.turn(output, "/{long}"), "day")
  }

  expect outputs.shown(output) == List.filled(20, "1 {long}day").join("/")
}

test "wording is the same if the words and their sizes are, however it was put together" {
  var outputs = Outputs.new(from_vocabulary("").0)
  one = outputs.turn(Output {}, "/Open Monday")
  start = outputs.turn(Output {}, "/Open")
  rebroken = outputs.turn(outputs.turn(start, "/Mon"), "day")
  expect outputs.compare(one, rebroken).is_same
  expect outputs.compare(rebroken, one).is_same

  other = match each(0..5) {
    0 => outputs.turn(Output {}, "/Shut Monday")
    1 => outputs.turn(Output {}, "/Monday")
    2 => outputs.turn(Output {}, "/Open Monday", type_size: 1)
    3 => outputs.turn(start, "/Monday", type_size: 1)
    else => Output {}
  }

  // They differ even if their hashes happen to be the same.
  colliding = Output { ..other, hash: one.hash }
  expect other.hash != one.hash
  expect not outputs.compare(one, colliding).is_same
  expect not outputs.compare(colliding, one).is_same
}
