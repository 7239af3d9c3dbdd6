// The branches that are waiting for their turn.
//
// They're kept in the order of their choices, and not of their penalties, so a tie never has to be
// settled by comparing two branches' histories. `pop` takes the first of the cheapest and leaves a
// cursor in its place, and `push` puts that branch's forks there.
//
// Most searches fork many times in a few turns. So the queue starts as two plain lists that meet at
// the cursor, which are quick to add to and slow to search. If it's popped often, it becomes a
// tree.
import ./pool { Pool }
import ./sweep { Sweep }

const plain_pops = 16

type Entry { penalty: Int, slot: u32 }

pub type Queue<T: Plain> {
  slots: Pool<T> = Pool {},
  // Each of these ends with the entry that's next to the cursor.
  ahead: List<Entry> = [],
  behind: List<Entry> = [],
  pops: Int = 0,
  sweep: Sweep? = none,
  pub readonly penalty: Int = 0,  // This is that of the last item that was popped.
}

// Returns an empty queue, with room for this many items to start with.
pub fn Queue.new(capacity: Size = 0) -> Queue<T> {
  var queue = Queue<T> {}
  queue.slots.items.reserve(capacity)
  queue.ahead.reserve(capacity)
  queue.behind.reserve(capacity)
  queue
}

// Adds an item where the last one that was popped was, after any that have been pushed ahead of
// that one since, and before the others. It can't be cheaper than that one, or go ahead of it in a
// tie.
pub inline fn Queue.push(edit self, penalty: Int, item: T, is_ahead: Bool = false) {
  slot = @slots.add(item)
  if edit @sweep is some(sweep) {
    sweep.push(penalty, slot, is_ahead)
  } else if is_ahead {
    @ahead.push(Entry { penalty, slot })
  } else {
    @behind.push(Entry { penalty, slot })
  }
}

// Removes the first of the cheapest items.
pub fn Queue.pop(edit self) -> T? {
  @pops += 1
  if @pops == plain_pops {
    var sweep = Sweep.new(@penalty)
    for entry in @ahead { sweep.push(entry.penalty, entry.slot, is_ahead: true) }
    for entry in @behind { sweep.push(entry.penalty, entry.slot, is_ahead: false) }
    (@ahead, @behind, @sweep) = ([], [], sweep)
  }

  var first: (Int, u32)? = none
  if edit @sweep is some(sweep) {
    first = sweep.pop()
    if first is some((_, slot)) { @slots.vacant.push(slot) }
  } else {
    first = pop_plainly(edit @ahead, edit @behind)
  }

  (penalty, slot) = try first
  @penalty = penalty
  @slots.items[slot]
}

fn pop_plainly(edit ahead: List<Entry>, edit behind: List<Entry>) -> (Int, u32)? {
  (least_ahead, least_behind) = (least(ahead), least(behind))
  if least_behind < least_ahead {
    return pop_up_to(
      edit behind,
      edit ahead,
      behind.find_last_where(entry => entry.penalty == least_behind),
    )
  }

  pop_up_to(edit ahead, edit behind, ahead.find_where(entry => entry.penalty == least_ahead))
}

// Moves the cursor to an entry of one list, and removes that entry.
inline fn pop_up_to(edit from: List<Entry>, edit to: List<Entry>, found: Int?) -> (Int, u32)? {
  at = try found
  for passed in reverse from[at + 1..] { to.push(passed) }
  Entry { penalty, slot } = from[at]
  from.truncate(at)
  (penalty, slot)
}

fn least(entries: [Entry]) -> Int {
  var penalty = Int.max_value()
  for entry in entries { penalty = min(penalty, entry.penalty) }
  penalty
}
