test "a run has its words' width on one line, and knows whether spaces surround it" {
  font = Font.monospaced()
  var words = Words.new(font)
  run = words.add("Open \t daily ", font)
  expect words.spelling(run.first, run.end) == "Open daily" and run.width == 10
  expect run.is_joined and run.ends_word

  next = words.add("\nin Ely", font)
  expect words.list[next.first..next.end].map(word => word.width) == [2, 3]
  expect not next.is_joined and not next.ends_word
}

test "a blank text has no words, and ends the word before it unless it's empty" {
  font = Font.monospaced()
  var words = Words.new(font)
  expect words.add("", font) == Run {}
  expect words.add(" ", font) == Run { ends_word: true }
}
