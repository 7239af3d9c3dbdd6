// A long queue of costs, each with its branch's slot, kept in the order of the choices.
//
// It's a B-tree, in which each entry of an inner page has the least cost below it. Costs never
// fall, so its cursor sweeps from left to right once for each cost, and skips the pages that have
// nothing so cheap.

must only panic explicitly

part proofs/sweep

import ./pool { Pool }

const page_capacity = 16
const unreachable = Int.max_value()

pub data Entry { cost: Int, slot: u32 }

// A slot is a place in a Pool. In a leaf it's a branch's, and in an inner page it's another page's.
type Page {
  size: Int = 0,
  costs: [Int; page_capacity] = [0; page_capacity],
  slots: [u32; page_capacity] = [0; page_capacity],
  limbs: ProofOnly<List<Limb>> = proof_only([]),
  height: ProofOnly<Int> = proof_only(0),
} where 0 <= size <= page_capacity
  claim @limbs.size == @size
  claim every i in 0..@size { @limbs[i].cost == @costs[i] and @limbs[i].slot == @slots[i] }

type Position { page: u32, at: Int, outside: ProofOnly<Sides> = proof_only(Sides {}) }

pub type Sweep {
  pages: Pool<Page>,
  // The cursor, from its leaf up to the root. The entries that lead to it may have stale costs,
  // which are brought up to date as it leaves them.
  path: List<Position>,
  // The cost of the last entry that was popped. Everything before the cursor costs more.
  pub readonly cost: Int,
  parents: ProofOnly<List<Int>>,
}

// The entries on each side of a cursor, in the order of their choices.
pub spec data Sides { ahead: List<Entry> = [], behind: List<Entry> = [] }

pub spec fn Sides.all(self) -> List<Entry> { @ahead + @behind }

pub spec fn Sides.with_entry(self, entry: Entry, is_ahead: Bool) -> Sides {
  if is_ahead {
    Sides { ..self, ahead: @ahead + [entry] }
  } else {
    Sides { ..self, behind: [entry] + @behind }
  }
}

// Whether an entry at the cursor with this cost would be the first of the cheapest.
pub spec fn Sides.come_after(self, cost: Int) -> Bool {
  (every entry in @ahead { entry.cost > cost }) and every entry in @behind { entry.cost >= cost }
}

pub spec fn Sweep.sides(self) -> Sides { @sides_at(0) }

pub spec fn Sweep.is_valid(self) -> Bool { @is_tree(0) and @sides().come_after(@cost) }

pub fn Sweep.new(cost: Int) -> Sweep {
  claim result.is_valid() and result.cost == cost and result.sides() == Sides {}

  var pages = Pool<Page> {}
  path: List<Position> = [Position { page: pages.add(Page {}), at: 0 }]
  Sweep { pages, path, cost, parents: proof_only([no_parent]) }
}

// Adds an entry just ahead of the cursor, or just behind it.
pub fn Sweep.push(edit self, cost: Int, slot: u32, is_ahead: Bool) {
  require cost - Int(is_ahead) >= @cost
  proved require @is_valid()
  claim @is_valid() and @cost == old @cost
  claim @sides() == (old self).sides().with_entry(Entry { cost, slot }, is_ahead)

  var full = 0
  while full < @path.size and @pages.items[@path[full].page].size == page_capacity { full += 1 }

  if full == @path.size { @add_root() }
  for level in reverse 0..full {
    invariant every lower in 0..level { @limbs_at(lower).size == page_capacity }

    @split(level)
  }

  @insert(cost, slot, is_ahead)
}

inline fn Sweep.insert(edit self, cost: Int, slot: u32, is_ahead: Bool) {
  proved require @is_tree(0) and cost >= @cost and @limbs_at(0).size < page_capacity
  claim @is_tree(0) and @cost == old @cost
  claim @sides() == (old self).sides().with_entry(Entry { cost, slot }, is_ahead)

  cursor = @path[0]
  @pages.items[cursor.page].insert(cursor.at, cost, slot, proof_only([Entry { cost, slot }]))
  @path[0].at += Int(is_ahead)
}

// Removes the first of the cheapest entries, and leaves the cursor in its place.
pub fn Sweep.pop(edit self) -> (Int, u32)? {
  spec all = (old self).sides().all()

  proved require @is_valid()
  claim @is_valid()
  claim if result is some((cost, slot)) {
    cost == @cost and all == @sides().ahead + [Entry { cost, slot }] + @sides().behind
  } else {
    all == [] and @sides() == Sides {} and @cost == old @cost
  }

  var level = 0
  while not @seek(level) {
    invariant @sides_at(level).all() == all and @sides_at(level).come_after(@cost)
    decreases @path.size - level

    if level + 1 < @path.size {
      @leave(level)
      level += 1
    } else if @pages.items[@path[level].page].size == 0 {
      @reset()
      return none
    } else {
      @rewind()
      if not @seek(level) { panic("an entry has the least cost of the root") }
      break
    }
  }

  for below in reverse 0..level {
    invariant @sides_at(below).all() == all and @sides_at(below).come_after(@cost)

    @descend(below)
    if not @seek(below) { panic("an entry has the least cost of its page") }
  }

  (@cost, @remove())
}

inline fn Sweep.remove(edit self) -> u32 {
  proved require @is_tree(0) and @is_found(0)
  claim @is_tree(0) and @cost == old @cost
  claim (old self).sides() == @sides().with_entry(Entry { cost: @cost, slot: result }, false)

  cursor = @path[0]
  @pages.items[cursor.page].remove(cursor.at)
}

// Makes an empty root a leaf.
fn Sweep.reset(edit self) {
  proved require @is_tree(@path.size - 1) and @limbs_at(@path.size - 1).size == 0
  claim @is_tree(0) and @sides() == Sides {}

  root = @path[@path.size - 1].page
  @pages.items[root].height = proof_only(0)
  @path = [Position { page: root, at: 0 }]
}

// Goes back to the start of the root, for the next cost.
inline fn Sweep.rewind(edit self) {
  spec top = old @path.size - 1

  proved require @is_tree(top)
  claim @is_tree(top) and @path.size == old @path.size
  claim @sides_at(top) == Sides { behind: (old self).sides_at(top).all() }
  claim @sides_at(top).come_after(@cost)

  edit root = @path[@path.size - 1]
  @cost = @pages.items[root.page].least()
  root.at = 0
}

// Moves the cursor down to the start of the page that it's at.
inline fn Sweep.descend(edit self, level: Int) {
  proved require level >= 0 and @is_tree(level + 1) and @is_found(level + 1)
  claim @is_tree(level) and @cost == old @cost
  claim @sides_at(level) == (old self).sides_at(level + 1)

  above = @path[level + 1]
  spec limb = @limbs_at(level + 1)[above.at]
  @pages.items[above.page].update(above.at, @cost, proof_only([]))
  page = @pages.items[above.page].slots[above.at]
  @path[level] = Position { page, at: 0, outside: proof_only(@sides_at(level + 1)) }

  proof entries_around((old self).limbs_at(level + 1), above.at)
  proof entries_around(@limbs_at(level + 1), above.at)
  prove @limbs_at(level + 1)[above.at + 1..] == (old self).limbs_at(level + 1)[above.at + 1..]
  prove limb.entries == entries_of(@limbs_at(level))
}

// Moves the cursor on to its page's next entry that has the current cost, if there is one.
fn Sweep.seek(edit self, level: Int) -> Bool {
  proved require @is_tree(level) and @sides_at(level).come_after(@cost)
  claim @is_tree(level) and @sides_at(level).come_after(@cost) and @cost == old @cost
  claim @sides_at(level).all() == (old self).sides_at(level).all() and @path.size == old @path.size
  claim if result { @is_found(level) } else { identical(self, old self) and @is_spent(level) }

  cursor = @path[level]
  page = @pages.items[cursor.page]
  for at in cursor.at..page.size {
    invariant every passed in cursor.at..at { page.limbs[passed].cost > @cost }

    if page.costs[at] == @cost {
      @path[level].at = at
      return true
    }
  }

  false
}

// Moves the cursor out of a page, to the next entry of its parent. A page that's empty, or that
// fits in its left neighbor with room to spare, is freed.
fn Sweep.leave(edit self, level: Int) {
  proved require @is_tree(level) and level + 1 < @path.size
  claim @is_tree(level + 1) and @cost == old @cost and @path.size == old @path.size
  claim @sides_at(level + 1) == (old self).sides_past(level)

  id = @path[level].page
  Position { page: parent, at, .. } = @path[level + 1]
  size = @pages.items[id].size
  left = @pages.items[parent].slots[max(at - 1, 0)]
  if size == 0 {
    @free(level)
  } else if at == 0 or @pages.items[left].size + size > page_capacity * 3 / 4 {
    @close(level)
  } else {
    @merge(level)
    @free(level)
  }
}

inline fn Sweep.close(edit self, level: Int) {
  proved require @is_tree(level) and level + 1 < @path.size
  claim @is_tree(level + 1) and @cost == old @cost and @path.size == old @path.size
  claim @sides_at(level + 1) == (old self).sides_past(level)

  Position { page: parent, at, .. } = @path[level + 1]
  least = @pages.items[@path[level].page].least()
  @pages.items[parent].update(at, least, proof_only(entries_of(@limbs_at(level))))
  @path[level + 1].at = at + 1

  proof only_one_differs((old self).limbs(parent), @limbs(parent), at)
}

// Moves all the entries of the cursor's page to the end of its left neighbor.
inline fn Sweep.merge(edit self, level: Int) {
  proved require @is_tree(level) and level + 1 < @path.size and @path[level + 1].at > 0
  claim @is_tree(level) and @cost == old @cost and @path.size == old @path.size
  claim @limbs_at(level).size == 0 and @sides_past(level) == (old self).sides_past(level)

  id = @path[level].page
  Position { page: parent, at, .. } = @path[level + 1]
  left = @pages.items[parent].slots[at - 1]
  least = min(@pages.items[parent].costs[at - 1], @pages.items[id].least())
  @parents = proof_only(adopted(@parents, @pages.items[id], left))
  @pages.items.edit_two(left, id, (to, from) => from.move_tail(0, edit to))
  @pages.items[parent].update(at - 1, least, proof_only(entries_of(@limbs(left))))
  @path[level] = Position { page: id, at: 0, outside: proof_only(@sides_at(level + 1)) }

  proof only_one_differs((old self).limbs(parent), @limbs(parent), at - 1)
  prove entries_of(@limbs(left))
    == (old self).limbs(parent)[at - 1].entries + entries_of((old self).limbs(id))
}

inline fn Sweep.free(edit self, level: Int) {
  proved require @is_tree(level) and level + 1 < @path.size and @limbs_at(level).size == 0
  claim @is_tree(level + 1) and @cost == old @cost and @path.size == old @path.size
  claim @sides_at(level + 1) == (old self).sides_past(level)

  Position { page: parent, at, .. } = @path[level + 1]
  id = @pages.items[parent].remove(at)
  @pages.vacant.push(id)
  @parents = proof_only(@parents.with_item_at(id, freed))
}

fn Sweep.add_root(edit self) {
  proved require @is_tree(0)
  claim @is_tree(0) and @sides() == (old self).sides() and @cost == old @cost
  claim @path.size == old @path.size + 1 and @limbs_at(old @path.size).size == 1
  claim every level in 0..old @path.size {
    @limbs_at(level).size == (old self).limbs_at(level).size
  }

  below = @path[@path.size - 1].page
  var root = Page { height: proof_only(@path.size) }
  root.insert(0, @cost, below, proof_only([]))
  id = @pages.add(root)
  @path.push(Position { page: id, at: 0 })
  @parents = proof_only(with_parent(@parents, id, no_parent).with_item_at(below, id))
}

// Splits the cursor's full page at this level in two. Its parent has to have room.
fn Sweep.split(edit self, level: Int) {
  proved require @is_tree(0) and 0 <= level and level + 1 < @path.size
  proved require @limbs_at(level).size == page_capacity
    and @limbs_at(level + 1).size < page_capacity
  claim @is_tree(0) and @sides() == (old self).sides() and @cost == old @cost
  claim @path.size == old @path.size and @limbs_at(level).size < page_capacity
  claim every lower in 0..level { @limbs_at(lower).size == (old self).limbs_at(lower).size }

  half = page_capacity / 2
  Position { page: left, at, .. } = @path[level]
  var tail = Page { height: proof_only(level) }
  @pages.items[left].move_tail(half, edit tail)
  right = @pages.add(tail)

  above = @path[level + 1]
  @parents = proof_only(adopted(with_parent(@parents, right, above.page), tail, right))
  spec (head_entries, tail_entries) = (entries_of(@limbs(left)), entries_of(tail.limbs))
  least = @pages.items[left].least()
  edit parent = @pages.items[above.page]
  parent.update(above.at, least, proof_only(if at >= half { head_entries } else { [] }))
  parent.insert(
    above.at + 1,
    tail.least(),
    right,
    proof_only(if at >= half { [] } else { tail_entries }),
  )
  if at >= half {
    @path[level] = Position { page: right, at: at - half }
    @path[level + 1].at += 1
  }

  @path[level].outside = proof_only(@sides_at(level + 1))

  proof a_split_keeps_the_tree(old self, self, level, right)
}

fn Page.least(self) -> Int {
  claim every limb in @limbs { result <= limb.cost }
  claim every entry in entries_of(@limbs) { result <= entry.cost }
  claim result == unreachable or any limb in @limbs { result == limb.cost }

  var least = unreachable
  for cost in @costs[..@size] { least = min(least, cost) }
  least
}

inline fn Page.update(edit self, at: Int, cost: Int, entries: ProofOnly<List<Entry>>) {
  require 0 <= at < @size
  proved require every entry in entries { entry.cost >= cost }
  claim @limbs
    == (old @limbs)[..at]
      + [Limb { cost, slot: (old @slots)[at], entries }]
      + (old @limbs)[at + 1..]
  claim @height == old @height

  @costs[at] = cost
  @limbs = proof_only(@limbs[..at] + [Limb { cost, slot: @slots[at], entries }] + @limbs[at + 1..])
}

fn Page.insert(edit self, at: Int, cost: Int, slot: u32, entries: ProofOnly<List<Entry>>) {
  require 0 <= at <= @size < page_capacity
  proved require every entry in entries { entry.cost >= cost }
  claim @limbs == (old @limbs)[..at] + [Limb { cost, slot, entries }] + (old @limbs)[at..]
  claim @height == old @height

  for i in reverse at..@size {
    @costs[i + 1] = @costs[i]
    @slots[i + 1] = @slots[i]
  }

  @costs[at] = cost
  @slots[at] = slot
  @size += 1
  @limbs = proof_only(@limbs[..at] + [Limb { cost, slot, entries }] + @limbs[at..])
}

// Removes an entry, and returns its slot.
fn Page.remove(edit self, at: Int) -> u32 {
  require 0 <= at < @size
  claim @limbs == (old @limbs).without(at) and result == (old @limbs)[at].slot
  claim @height == old @height

  slot = @slots[at]
  for i in at + 1..@size {
    invariant every k in 0..@size {
      if at <= k < i - 1 {
        @costs[k] == (old @costs)[k + 1] and @slots[k] == (old @slots)[k + 1]
      } else {
        @costs[k] == (old @costs)[k] and @slots[k] == (old @slots)[k]
      }
    }

    @costs[i - 1] = @costs[i]
    @slots[i - 1] = @slots[i]
  }

  @size -= 1
  @limbs = proof_only(@limbs.without(at))
  slot
}

// Moves the entries from `start` on to the end of another page.
fn Page.move_tail(edit self, start: Int, edit to: Page) {
  require 0 <= start <= @size, to.size + @size - start <= page_capacity
  claim @limbs == (old @limbs)[..start] and to.limbs == old to.limbs + (old @limbs)[start..]
  claim @height == old @height and to.height == old to.height

  for at in start..@size {
    to.insert(to.size, @costs[at], @slots[at], proof_only(@limbs[at].entries))
  }

  @size = start
  @limbs = proof_only(@limbs[..start])
}
