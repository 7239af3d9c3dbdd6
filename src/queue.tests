import random

// The same queue as a plain list, which is searched from the start.
type PlainQueue { entries: List<(Int, Int)> = [], cursor: Int = 0, penalty: Int = 0 }

fn PlainQueue.push(edit self, extra: Int, item: Int, is_ahead: Bool) {
  @entries.insert(@cursor, (@penalty + extra, item))
  @cursor += Int(is_ahead)
}

fn PlainQueue.pop(edit self) -> Int? {
  @cursor = try @entries.find_min_by(entry => entry.0)
  (penalty, item) = @entries.remove(@cursor)
  @penalty = penalty
  item
}

test "the cheapest comes first, and a fork takes its parent's place among equals" {
  var queue = Queue<Char>.new()
  queue.push(2, 'c')
  queue.push(1, 'b')
  queue.push(2, 'a')
  expect queue.pop() == 'b' and queue.penalty == 1

  queue.push(1, 'B')
  expect [queue.pop(), queue.pop(), queue.pop()] == ['a', 'B', 'c']
  expect queue.pop() is none
}

// Each round grows the tree to three levels, and then empties it.
test "it agrees with a plain list as it grows and shrinks" (seed: u64, spread: u8) {
  var rng = random.new(seed), queue = Queue<Int>.new(), plain = PlainQueue {}, next = 0
  for _ in 0..2 {
    for turn in 0..1000 {
      forks = if turn < 300 { rng.below(6) } else if turn < 500 { rng.below(2) } else { 0 }
      for _ in 0..forks {
        extra = rng.below(Int(spread) + 1)
        is_ahead = extra > 0 and rng.below(3) == 0
        queue.push(extra, next, is_ahead)
        plain.push(extra, next, is_ahead)
        next += 1
      }

      expect queue.pop() == plain.pop()
      expect queue.penalty == plain.penalty
    }
  }
}

test "a steady turnover needs no more memory" {
  var queue = Queue<Int>.new()
  for item in 0..100 { queue.push(item, item) }
  for item in 0..10_000 {
    _ = queue.pop()
    queue.push(item % 7, item)
  }

  expect queue.slots.items.size == 100
  expect queue.pages.items.size <= 20
}
