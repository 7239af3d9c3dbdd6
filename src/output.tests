fn Outputs.write(edit self, start: Output, words: [Word], size: u32 = 0) -> Output {
  var output = start
  for word in words {
    output = @append(output, SetWord { word, size, starts_line: false })
  }

  output
}

test "forks share what was written before them" {
  var outputs = Outputs.new()
  shared = outputs.write(no_output, [1, 2, 3])
  left = outputs.write(shared, [4])
  right = outputs.write(shared, [5])
  expect outputs.list(left).map(set => set.word) == [1, 2, 3, 4]
  expect outputs.list(right).map(set => set.word) == [1, 2, 3, 5]
  expect outputs.nodes.size == 1 + 5
}

test "wording is the same if the words and their sizes are" {
  var outputs = Outputs.new(), steps = 0
  one = outputs.write(no_output, [1, 2])
  start = outputs.write(no_output, [1])
  rebroken = outputs.append(start, SetWord { word: 2, size: 0, starts_line: true })
  expect outputs.same_wording(one, rebroken, edit steps)
  expect outputs.hash(one) == outputs.hash(rebroken)

  other = match each(0..4) {
    0 => outputs.write(no_output, [3, 2])
    1 => outputs.write(no_output, [2])
    2 => outputs.write(no_output, [1, 2], size: 1)
    else => no_output
  }

  expect not outputs.same_wording(one, other, edit steps)
  expect not outputs.same_wording(other, one, edit steps)
}

test "what a dead branch wrote is freed, but not what it had shared" {
  var outputs = Outputs.new()
  shared = outputs.write(no_output, [1, 2])
  outputs.share()
  _ = outputs.write(shared, [3, 4])
  outputs.drop_unshared()
  expect outputs.nodes.size == 1 + 2
  expect outputs.list(shared).map(set => set.word) == [1, 2]
}
