test "a steady turnover needs no more pages" {
  var sweep = Sweep.new(0)
  for cost in 0..100 { sweep.push(cost, 0, is_ahead: false) }
  for turn in 0..10_000 {
    _ = sweep.pop()
    sweep.push(sweep.cost + turn % 7, 0, is_ahead: false)
  }

  expect sweep.pages.items.size <= 20
}
