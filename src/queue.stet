// The branches that are waiting for their turn. `pop` takes the cheapest, and of those the first in
// the order of their choices.
//
// A branch forks many times in its turn, and few of those forks ever run. So a push only adds to a
// list, and just the best of each group of a turn's forks goes into a heap. The turns form a tree,
// and a tie is settled at the turn where two branches' histories part.

const group_size = 64

// Where a fork stands among its turn's. Those that go ahead of the running branch count up from 0,
// and those that go behind it count down from the top.
type Rank = u32

const last_rank = u32.max_value()

// A key is how much more a fork costs than its turn, and then its rank.
const max_extra = (1 << 32) - 2
const popped = u64.max_value()

// A turn that began with its parent's fork of this rank. Its own forks are listed from `first` on.
// `skip` is an ancestor, spaced as in a skew-binary list so that any can be reached in few hops.
type Turn { penalty: Int, first: u32, parent: u32, rank: Rank, depth: u32, skip: u32 }

// The best fork that's left among those from `first` up to `end`.
type Group { penalty: Int, turn: u32, rank: Rank, first: u32, end: u32 }

pub type Queue<T: Plain> {
  items: List<T> = [],
  keys: List<u64> = [],
  turns: List<Turn> = [],
  groups: Heap<Group> = Heap(),
  forks: u32 = 0,                 // The turn that's running has pushed this many.
  pub readonly penalty: Int = 0,  // That of the last item that was popped.
}

// Returns an empty queue, with room for this many items to start with.
pub fn Queue.new(capacity: Size = 0) -> Queue<T> {
  var queue = Queue<T> {}
  queue.items.reserve(capacity)
  queue.keys.reserve(capacity)
  queue.turns.reserve(8)
  queue.groups.reserve(8)
  queue.turns.push(Turn { penalty: 0, first: 0, parent: 0, rank: 0, depth: 0, skip: 0 })
  queue
}

// Adds an item that costs `extra` more than the last one that was popped. It goes where that one
// was, between those that have been pushed ahead of it since and those pushed behind. If `extra` is
// over four billion, the item comes out early, to be pushed again for the rest.
pub inline fn Queue.push(edit self, extra: Int, item: T, is_ahead: Bool = false) {
  rank = if is_ahead { @forks } else { last_rank - @forks }
  @keys.push((u64(min(extra, max_extra)) << 32) | u64(rank))
  @items.push(item)
  @forks += 1
}

// Removes the first of the cheapest items, and starts its turn.
pub fn Queue.pop(edit self) -> T? {
  for first in @keys.size - Int(@forks)..@keys.size by group_size {
    @offer(u32(@turns.size - 1), u32(first), u32(min(first + group_size, @keys.size)))
  }

  @forks = 0
  Group { penalty, turn, rank, first, end } = try @groups.pop((a, b) => is_before(a, b, @turns))
  parent = @turns[turn]
  index = parent.first + min(rank, last_rank - rank)
  @keys[index] = popped
  @offer(turn, first, end)

  hop = @turns[parent.skip]
  skip = if parent.depth - hop.depth == hop.depth - @turns[hop.skip].depth {
    hop.skip
  } else {
    turn
  }

  depth = parent.depth + 1
  @turns.push(Turn { penalty, first: u32(@keys.size), parent: turn, rank, depth, skip })
  @penalty = penalty
  @items[index]
}

// Puts a group in the heap, if any of its forks are left.
fn Queue.offer(edit self, turn: u32, first: u32, end: u32) {
  var best = popped
  for key in @keys[first..end] { best = min(best, key) }
  if best == popped { return }

  penalty = @turns[turn].penalty + Int(best >> 32)
  group = Group { penalty, turn, rank: u32.wrap(best), first, end }
  @groups.push(group, (a, b) => is_before(a, b, @turns))
}

fn is_before(first: Group, second: Group, turns: [Turn]) -> Bool {
  if first.penalty != second.penalty { return first.penalty < second.penalty }

  // A skip never lands on the turn where the two part, so each rank is right by the time they meet.
  var a = first.turn, rank_a = first.rank, b = second.turn, rank_b = second.rank
  while a != b {
    (turn_a, turn_b) = (turns[a], turns[b])
    if turns[turn_a.skip].depth > turn_b.depth {
      a = turn_a.skip
    } else if turns[turn_b.skip].depth > turn_a.depth {
      b = turn_b.skip
    } else if turn_a.depth == turn_b.depth and turn_a.skip != turn_b.skip {
      (a, b) = (turn_a.skip, turn_b.skip)
    } else {
      if turn_a.depth >= turn_b.depth { (a, rank_a) = (turn_a.parent, turn_a.rank) }
      if turn_b.depth >= turn_a.depth { (b, rank_b) = (turn_b.parent, turn_b.rank) }
    }
  }

  rank_a < rank_b
}
