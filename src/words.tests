test "a word has one number, however it was put together" {
  var words = Words.new(), steps = 0
  font = Font.monospaced()
  whole = words.add("Monday", font)
  start = words.add("Mon", font)
  end = words.add("day", font)
  expect words.join(start, end, edit steps) == whole
  expect words.join(no_word, whole, edit steps) == whole
  expect words.add("", font) == no_word
}

test "a joined word is as wide as its pieces, and is paid for once" {
  var words = Words.new(), steps = 0
  town = words.add("Ely", Font.monospaced())
  comma = words.add(",", Font.monospaced())
  joined = words.join(town, comma, edit steps)
  expect words.spelling(joined) == "Ely," and words.width(joined) == 4
  expect words.join(town, comma, edit steps) == joined
  expect steps == 4
}
