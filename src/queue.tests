import random

// The same queue as a plain list, which is searched from the start.
type PlainQueue { entries: List<(Int, Int)> = [], cursor: Int = 0, cost: Int = 0 }

fn PlainQueue.push(edit self, extra: Int, item: Int, is_ahead: Bool) {
  @entries.insert(@cursor, (@cost + extra, item))
  @cursor += Int(is_ahead)
}

fn PlainQueue.pop(edit self) -> Int? {
  @cursor = try @entries.find_min_by(entry => entry.0)
  (cost, item) = @entries.remove(@cursor)
  @cost = cost
  item
}

test "the cheapest comes first, and a fork takes its parent's place among equals" {
  var queue = Queue<Char>.new()
  queue.push(2, 'c')
  queue.push(1, 'b')
  queue.push(2, 'a')
  expect queue.pop() == 'b' and queue.cost == 1

  queue.push(2, 'B')
  expect [queue.pop(), queue.pop(), queue.pop()] == ['a', 'B', 'c']
  expect queue.pop() is none
}

test "a fork may go ahead of those that its turn makes later" {
  var queue = Queue<Char>.new()
  queue.push(1, 'd')
  queue.push(1, 'a', is_ahead: true)
  queue.push(1, 'c')
  queue.push(1, 'b', is_ahead: true)
  expect [queue.pop(), queue.pop(), queue.pop(), queue.pop()] == ['a', 'b', 'c', 'd']
}

// Each round grows the tree to three levels, and then empties it.
test "it agrees with a plain list as it grows and shrinks" (seed: u64, spread: u8) {
  var rng = random.new(seed), queue = Queue<Int>.new(), plain = PlainQueue {}, next = 0
  for _ in 0..2 {
    for turn in 0..1200 {
      most = if turn == 20 { 200 } else if turn < 300 { 6 } else if turn < 500 { 2 } else { 1 }
      for _ in 0..rng.below(most) {
        extra = rng.below(Int(spread) + 1)
        is_ahead = extra > 0 and rng.below(3) == 0
        queue.push(queue.cost + extra, next, is_ahead)
        plain.push(extra, next, is_ahead)
        next += 1
      }

      expect queue.pop() == plain.pop()
      expect queue.cost == plain.cost
    }
  }
}

test "a steady turnover needs no more memory" {
  var queue = Queue<Int>.new()
  for item in 0..100 { queue.push(item, item) }
  for item in 0..10_000 {
    _ = queue.pop()
    queue.push(queue.cost + item % 7, item)
  }

  expect queue.slots.items.size < 100 + plain_pops
}
