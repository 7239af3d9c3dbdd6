import ./samples { compiled }

// Returns the limits for copy of one instruction and nine words.
fn limits(
  steps: Int = 0,
  cost: Int = 0,
  current: Scale? = none,
  budget: Int = 10_000_000,
) -> Limits {
  Limits.of_search(compiled(:text(" a".repeat(9))).code, budget, steps, cost, current)
}

test "a forecast's work goes by the copy at first, and then by the search, within the budget" {
  expect limits() == Limits { work: 320, max_bytes: 160_000_000 }
  expect limits(steps: 1000, budget: 4_000_000_000)
    == Limits { work: 16_000, max_bytes: 160_000_000 }
  expect limits(steps: 1000, budget: 2000) == Limits { work: 500, max_bytes: 32_000 }
}

test "a later forecast has to be sharper, unless the search is past the ceiling's lane" {
  scale = Scale { shift: 3, ceiling: 256 }
  expect limits(cost: 9, current: scale) == Limits { ..limits(), sharper_than: 3, ceiling: 256 }
  expect limits(cost: 263, current: scale) == Limits { ..limits(), sharper_than: 3, ceiling: 526 }
  expect limits(cost: 264, current: scale) == Limits { ..limits(), ceiling: 528 }
}
