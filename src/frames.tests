test "equal stacks are stored once, and unequal ones differ" {
  var frames = Frames.new()
  outer = frames.push(Frame { below: empty_stack, setting: 0 })
  inner = frames.push(Frame { below: outer, setting: 0 })
  expect outer != empty_stack and inner != outer
  expect frames.push(Frame { below: outer, setting: 0 }) == inner
  expect frames.top(inner).below == outer and frames.top(outer).below == empty_stack
}
