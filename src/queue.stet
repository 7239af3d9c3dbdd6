// The branches that are waiting for their turn. Each has a cost, which is the penalty that it has
// paid and what it's forecast to pay.
//
// They're kept in the order of their choices, and not of their costs, so a tie never has to be
// settled by comparing two branches' histories. `pop` takes the first of the cheapest and leaves a
// cursor in its place, and `push` puts that branch's forks there.
//
// Most searches fork many times in a few turns. So the queue starts as two plain lists that meet at
// the cursor, which are quick to add to and slow to search. If it's popped often, it becomes a
// tree.

must only panic explicitly

import ./pool { Pool }
import ./sweep { Entry, Sides, Sweep }

const plain_pops = 16

pub type Cost = Int where it >= 0

pub type Queue<T: Plain> {
  slots: Pool<T> = Pool {},
  // Each of these ends with the entry that's next to the cursor.
  ahead: List<Entry> = [],
  behind: List<Entry> = [],
  pops: Int = 0,
  sweep: Sweep? = none,
  pub readonly cost: Cost = 0,  // This is that of the last item that was popped.
}
  claim if @sweep is some(sweep) {
    sweep.is_valid() and sweep.cost == @cost and @pops >= plain_pops
  }
  claim @sides().come_after(@cost)
  claim every entry in @sides().all() { entry.cost < Int.max_value() }
  claim are_apart(@sides().all(), @slots.vacant, @slots.items.size)

// The waiting items on each side of the cursor, with their costs, in the order of the choices.
pub spec fn Queue.items_ahead(self) -> List<(Int, T?)> { items_of(@sides().ahead, @slots.items) }
pub spec fn Queue.items_behind(self) -> List<(Int, T?)> { items_of(@sides().behind, @slots.items) }

pub spec fn Queue.has(self, cost: Int, item: T) -> Bool {
  opaque

  any waiting in @items_ahead() + @items_behind() { identical(waiting, (cost, some(item))) }
}

spec fn items_of<T: Plain>(entries: [Entry], items: [T]) -> List<(Int, T?)> {
  entries.map(entry => (entry.cost, items.get(entry.slot)))
}

spec fn Queue.sides(self) -> Sides {
  if @sweep is some(sweep) { sweep.sides() } else { plain_sides(@ahead, @behind) }
}

spec fn plain_sides(ahead: [Entry], behind: [Entry]) -> Sides {
  Sides { ahead, behind: behind.reversed() }
}

// Whether each entry has a slot to itself, which isn't vacant.
spec fn are_apart(entries: [Entry], vacant: [u32], slot_count: Int) -> Bool {
  every slot: u32 {
    entries.count(entry => entry.slot == slot) + vacant.count_of(slot) <= Int(slot < slot_count)
  }
}

// Returns an empty queue, with room for this many items to start with.
pub fn Queue.new(capacity: Size = 0) -> Queue<T> {
  claim result.items_ahead().size == 0 and result.items_behind().size == 0 and result.cost == 0
  claim every cost: Int {
    every item: T { not result.has(cost, item) }
  }

  var queue = Queue<T> {}
  queue.slots.items.reserve(capacity)
  queue.ahead.reserve(capacity)
  queue.behind.reserve(capacity)
  queue
}

// Adds an item where the last one that was popped was, after any that have been pushed ahead of
// that one since, and before the others. It can't be cheaper than that one, or go ahead of it in a
// tie.
pub inline fn Queue.push(edit self, cost: Int, item: T, is_ahead: Bool = false) {
  spec added = [(cost, some(item))]

  proved require @cost + Int(is_ahead) <= cost < Int.max_value()
  claim identical(@items_ahead(), (old self).items_ahead() + if is_ahead { added } else { [] })
  claim identical(@items_behind(), (if is_ahead { [] } else { added }) + (old self).items_behind())
  claim @cost == old @cost and @has(cost, item)
  claim every other_cost: Int {
    every other: T {
      @has(other_cost, other)
        == ((old self).has(other_cost, other) or (other_cost == cost and identical(other, item)))
    }
  }

  slot = @slots.add(item)
  if edit @sweep is some(sweep) {
    sweep.push(cost, slot, is_ahead)
  } else if is_ahead {
    @ahead.push(Entry { cost, slot })
  } else {
    @behind.push(Entry { cost, slot })
  }

  spec before = (old self).sides()
  prove @sides() == before.with_entry(Entry { cost, slot }, is_ahead)
  prove before.all().count(entry => entry.slot == slot) == 0
  prove every entry in before.all() {
    identical(@slots.items.get(entry.slot), (old @slots.items).get(entry.slot))
  }

  prove identical(items_of(before.behind, @slots.items), (old self).items_behind())
}

// Removes the first of the cheapest items.
pub fn Queue.pop(edit self) -> T? {
  spec all = (old self).items_ahead() + (old self).items_behind()

  claim (result is none) == (all.size == 0)
  claim if result is not none {
    identical(all, @items_ahead() + [(@cost, result)] + @items_behind())
  }

  claim if result is none { @items_ahead().size == 0 and @items_behind().size == 0 }
  claim every item in @items_ahead() { item.0 > @cost }
  claim every item in @items_behind() { item.0 >= @cost }
  claim @cost >= old @cost and if result is some(item) { (old self).has(@cost, item) }
  claim every cost: Int {
    every item: T {
      (old self).has(cost, item)
          == (@has(cost, item) or (cost == @cost and identical(result, some(item))))
        and if (old self).has(cost, item) { result is not none and cost >= @cost }
    }
  }

  @pops += 1
  if @pops == plain_pops {
    (@sweep, @ahead, @behind) = (as_sweep(@ahead, @behind, @cost), [], [])
  }

  var first: (Int, u32)? = none
  if edit @sweep is some(sweep) {
    first = sweep.pop()
    if first is some((_, slot)) { @slots.vacant.push(slot) }
  } else {
    first = pop_plainly(edit @ahead, edit @behind)
  }

  (cost, slot) = try first
  @cost = cost
  @slots.items[slot]
}

fn as_sweep(ahead: [Entry], behind: [Entry], cost: Int) -> Sweep {
  proved require plain_sides(ahead, behind).come_after(cost)
  claim result.is_valid() and result.cost == cost and result.sides() == plain_sides(ahead, behind)

  var sweep = Sweep.new(cost)
  for i, entry in ahead {
    invariant sweep.is_valid()
      and sweep.cost == cost
      and sweep.sides() == plain_sides(ahead[..i], [])

    sweep.push(entry.cost, entry.slot, is_ahead: true)
  }

  for i, entry in behind {
    invariant sweep.is_valid()
      and sweep.cost == cost
      and sweep.sides() == plain_sides(ahead, behind[..i])

    sweep.push(entry.cost, entry.slot, is_ahead: false)
  }

  sweep
}

fn pop_plainly(edit ahead: List<Entry>, edit behind: List<Entry>) -> (Int, u32)? {
  spec all = plain_sides(old ahead, old behind).all()

  proved require every entry in all { entry.cost < Int.max_value() }
  claim if result is some((cost, slot)) {
    all == ahead + [Entry { cost, slot }] + behind.reversed()
      and plain_sides(ahead, behind).come_after(cost)
  } else {
    all == [] and ahead == [] and behind == []
  }

  (least_ahead, least_behind) = (least(ahead), least(behind))
  if least_behind < least_ahead {
    return pop_up_to(
      edit behind,
      edit ahead,
      behind.find_last_where(entry => entry.cost == least_behind),
    )
  }

  pop_up_to(edit ahead, edit behind, ahead.find_where(entry => entry.cost == least_ahead))
}

// Moves the cursor to an entry of one list, and removes that entry.
inline fn pop_up_to(edit from: List<Entry>, edit to: List<Entry>, found: Int?) -> (Int, u32)? {
  claim if found is some(at) and 0 <= at < old from.size {
    result == ((old from)[at].cost, (old from)[at].slot)
      and from == (old from)[..at]
      and to == old to + (old from)[at + 1..].reversed()
  }

  claim if found is none { result is none and from == old from and to == old to }

  at = try found
  for passed in reverse from[at + 1..] { to.push(passed) }
  Entry { cost, slot } = from[at]
  from.truncate(at)
  (cost, slot)
}

fn least(entries: [Entry]) -> Int {
  claim every entry in entries { result <= entry.cost }
  claim result == Int.max_value() or entries.any(entry => entry.cost == result)

  var cost = Int.max_value()
  for entry in entries { cost = min(cost, entry.cost) }
  cost
}
