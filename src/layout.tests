const grid = Grid { line_width: 10, gap_width: 1, line_height: 3, height: 6 }

fn after_words(widths: [Size]) -> Pen? {
  var pen = Pen {}
  for width in widths { pen = try pen.after(width, grid) }
  pen
}

test "a word stays on the line if it fits exactly, and otherwise starts the next" {
  expect after_words([4, 5]) == Pen { bottom: 3, width: 10 }
  expect after_words([4, 6]) == Pen { bottom: 6, width: 6 }
}

test "a word doesn't fit if it's wider than a line, or below the last" {
  expect after_words([11]) is none
  expect after_words([10, 10]) is not none
  expect after_words([10, 10, 0]) is none
}

test "a piece that makes a word too long for its line takes the whole word down" {
  pen = Pen { bottom: 3, width: 9 }
  expect pen.after_piece(4, 1, grid) == Pen { bottom: 3, width: 10 }
  expect pen.after_piece(4, 2, grid) == Pen { bottom: 6, width: 6 }
  expect pen.after_piece(9, 2, grid) is none
}

test "ending a line sends the next word down, and ending it twice leaves no blank line" {
  pen = Pen { bottom: 3, width: 1 }
  expect pen.end_line().end_line().after(1, grid) == Pen { bottom: 6, width: 1 }
}

test "a line's width is rounded down to whole font units" {
  size = TypeSize { em: 12, line_height: 14 }
  expect Grid.new(Space { width: 100, height: 50 }, size, 1000, 278).line_width == 8333
}
