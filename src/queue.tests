import random

// The same queue as a plain list, which is searched from the start.
type PlainQueue { entries: List<(Int, Int)> = [], cursor: Int = 0, penalty: Int = 0 }

fn PlainQueue.push(edit self, extra: Int, item: Int, is_ahead: Bool) {
  @entries.insert(@cursor, (@penalty + extra, item))
  @cursor += Int(is_ahead)
}

fn PlainQueue.pop(edit self) -> Int? {
  @cursor = try @entries.find_min_by(entry => entry.0)
  (penalty, item) = @entries.remove(@cursor)
  @penalty = penalty
  item
}

test "the cheapest comes first, and a fork takes its parent's place among equals" {
  var queue = Queue<Char>.new()
  queue.push(2, 'c')
  queue.push(1, 'b')
  queue.push(2, 'a')
  expect queue.pop() == 'b' and queue.penalty == 1

  queue.push(1, 'B')
  expect [queue.pop(), queue.pop(), queue.pop()] == ['a', 'B', 'c']
  expect queue.pop() is none
}

test "a fork may go ahead of those that its turn makes later" {
  var queue = Queue<Char>.new()
  queue.push(1, 'd')
  queue.push(1, 'a', is_ahead: true)
  queue.push(1, 'c')
  queue.push(1, 'b', is_ahead: true)
  expect [queue.pop(), queue.pop(), queue.pop(), queue.pop()] == ['a', 'b', 'c', 'd']
}

test "an item that costs billions more comes out early, and never late" {
  var queue = Queue<Char>.new()
  queue.push(1 << 40, 'b')
  queue.push(4_000_000_000, 'a')
  expect queue.pop() == 'a' and queue.penalty == 4_000_000_000
  expect queue.pop() == 'b' and 4_000_000_000 < queue.penalty <= 1 << 40
}

// Each round grows a deep tree of turns, some with several groups of forks, and then empties it.
test "it agrees with a plain list as it grows and shrinks" (seed: u64, spread: u8) {
  var rng = random.new(seed), queue = Queue<Int>.new(), plain = PlainQueue {}, next = 0
  for _ in 0..2 {
    for turn in 0..1200 {
      most = if turn == 20 { 200 } else if turn < 300 { 6 } else if turn < 500 { 2 } else { 1 }
      for _ in 0..rng.below(most) {
        (extra, is_ahead) = (rng.below(Int(spread) + 1), rng.below(3) == 0)
        queue.push(extra, next, is_ahead)
        plain.push(extra, next, is_ahead)
        next += 1
      }

      expect queue.pop() == plain.pop()
      expect queue.penalty == plain.penalty
    }
  }
}
