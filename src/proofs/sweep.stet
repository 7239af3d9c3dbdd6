// What makes a sweep's pages a tree, and which entries that holds.
part of sweep

// An entry of a page, with all the waiting entries that are below it. One that leads to the cursor
// has none, since they're counted at the lower levels of the path.
spec type Limb { cost: Int, slot: u32, entries: List<Entry> }
  claim every entry in @entries { entry.cost >= @cost }

// What `parents` has for the root, and for a vacant page.
const no_parent = -1
const freed = -2

spec fn entries_of(limbs: [Limb]) -> List<Entry> { limbs.flat_map(limb => limb.entries) }

spec fn Sweep.limbs(self, id: Int) -> List<Limb> {
  if 0 <= id < @pages.items.size { @pages.items[id].limbs } else { [] }
}

spec fn Sweep.limbs_at(self, level: Int) -> List<Limb> {
  if 0 <= level < @path.size { @limbs(@path[level].page) } else { [] }
}

// The entries on each side of the cursor, if it stops at this level.
spec fn Sweep.sides_at(self, level: Int) -> Sides {
  if not 0 <= level < @path.size { return Sides {} }
  sides_of(@path[level].outside, @limbs_at(level), @path[level].at)
}

spec fn sides_of(outside: Sides, limbs: [Limb], at: Int) -> Sides {
  if not 0 <= at <= limbs.size { return outside }
  Sides {
    ahead: outside.ahead + entries_of(limbs[..at]),
    behind: entries_of(limbs[at..]) + outside.behind,
  }
}

// The same, once it has passed all of its page.
spec fn Sweep.sides_past(self, level: Int) -> Sides {
  if not 0 <= level < @path.size { return Sides {} }
  outside = @path[level].outside
  Sides { ahead: outside.ahead + entries_of(@limbs_at(level)), behind: outside.behind }
}

// Whether the cursor is at an entry that has the current cost.
spec fn Sweep.is_found(self, level: Int) -> Bool {
  0 <= level < @path.size
    and 0 <= @path[level].at < @limbs_at(level).size
    and @limbs_at(level)[@path[level].at].cost == @cost
}

// Whether the rest of its page costs more.
spec fn Sweep.is_spent(self, level: Int) -> Bool { @sides_past(level).come_after(@cost) }

spec fn Sweep.is_live(self, id: Int) -> Bool {
  0 <= id < @pages.items.size and id < @parents.size and @parents[id] != freed
}

spec fn Sweep.height(self, id: Int) -> Int {
  if 0 <= id < @pages.items.size { @pages.items[id].height } else { -1 }
}

spec fn Sweep.is_on_path(self, id: Int, low: Int) -> Bool {
  0 <= low <= @height(id) < @path.size and @path[@height(id)].page == id
}

// Whether the pages are a tree, with a cursor that goes down to the level `low`.
spec fn Sweep.is_tree(self, low: Int) -> Bool {
  0 <= low < @path.size
    and @parents.size == @pages.items.size
    and @vacancies_are_free()
    and (every id in 0..@pages.items.size {
      if @is_live(id) { @is_linked(id) and @is_summed(id, low) }
    })
    and (every level in low..@path.size { @leads_down(level, low) })
    and @outsides_are_summed(low)
}

spec fn Sweep.vacancies_are_free(self) -> Bool {
  (every id in @pages.vacant { id < @parents.size and @parents[id] == freed })
    and every j in 0..@pages.vacant.size {
      every i in 0..j { @pages.vacant[i] != @pages.vacant[j] }
    }
}

// No page is below two entries.
spec fn Sweep.is_linked(self, id: Int) -> Bool {
  limbs = @limbs(id)
  @height(id) <= 0 or every j in 0..limbs.size {
    @is_live(limbs[j].slot)
      and @parents[limbs[j].slot] == id
      and @height(limbs[j].slot) == @height(id) - 1
      and every i in 0..j { limbs[i].slot != limbs[j].slot }
  }
}

spec fn Sweep.is_summed(self, id: Int, low: Int) -> Bool {
  every limb in @limbs(id) {
    if @height(id) <= 0 {
      limb.entries == [Entry { cost: limb.cost, slot: limb.slot }]
    } else {
      @is_on_path(limb.slot, low) or sums_up(limb, @limbs(limb.slot))
    }
  }
}

spec fn sums_up(limb: Limb, below: [Limb]) -> Bool {
  limb.entries == entries_of(below) and every lower in below { limb.cost <= lower.cost }
}

// Whether this level of the path leads to the one below it.
spec fn Sweep.leads_down(self, level: Int, low: Int) -> Bool {
  if not 0 <= low <= level < @path.size { return false }

  (cursor, limbs) = (@path[level], @limbs_at(level))
  @is_live(cursor.page)
    and @height(cursor.page) == level
    and 0 <= cursor.at <= limbs.size
    and (every limb in limbs { limb.cost >= @cost })
    and (level + 1 < @path.size or @parents[cursor.page] == no_parent)
    and if level > low {
      cursor.at < limbs.size
        and limbs[cursor.at].slot == @path[level - 1].page
        and limbs[cursor.at].entries == []
    }
}

spec fn Sweep.outsides_are_summed(self, low: Int) -> Bool {
  0 <= low and every level in low..@path.size { @path[level].outside == @sides_at(level + 1) }
}

spec fn with_parent(parents: [Int], id: Int, parent: Int) -> List<Int> {
  if 0 <= id < parents.size { parents.with_item_at(id, parent) } else { parents + [parent] }
}

// The parents, once the entries of this page have been moved to another.
spec fn adopted(parents: [Int], page: Page, to: Int) -> List<Int> {
  range_list(0, parents.size).map(id => {
    if page.height > 0 and page.limbs.any(limb => limb.slot == id) { to } else { parents[id] }
  })
}

proof fn entries_around(limbs: [Limb], at: Int) {
  require 0 <= at < limbs.size

  claim entries_of(limbs[at..]) == limbs[at].entries + entries_of(limbs[at + 1..])
  claim entries_of(limbs[..at + 1]) == entries_of(limbs[..at]) + limbs[at].entries
}

proof fn only_one_differs(before: [Limb], after: [Limb], at: Int) {
  require 0 <= at < before.size and after.size == before.size
  require after == before[..at] + [after[at]] + before[at + 1..]

  claim entries_of(before[at..]) == before[at].entries + entries_of(after[at + 1..])
  claim entries_of(before[..at + 1]) == entries_of(before[..at]) + before[at].entries
  claim entries_of(after[..at + 1]) == entries_of(before[..at]) + after[at].entries
  claim after[at + 1..] == before[at + 1..]
}

// The pages after a split, in which `right` has taken the second half of the cursor's page.
spec fn has_split_pages(before: Sweep, after: Sweep, level: Int, right: Int) -> Bool {
  if not 0 <= level < before.path.size - 1 { return false }

  (cursor, above) = (before.path[level], before.path[level + 1])
  (whole, upper, wider) =
    (before.limbs(cursor.page), before.limbs(above.page), after.limbs(above.page))
  whole.size == 16
    and 0 <= above.at < upper.size
    and wider.size == upper.size + 1
    and after.limbs(cursor.page) == whole[..8]
    and after.limbs(right) == whole[8..]
    and wider == upper[..above.at] + [wider[above.at], wider[above.at + 1]] + upper[above.at + 1..]
    and wider[above.at].slot == cursor.page
    and wider[above.at + 1].slot == right
    and (every limb in whole[..8] { wider[above.at].cost <= limb.cost })
    and (every limb in whole[8..] { wider[above.at + 1].cost <= limb.cost })
    and wider[above.at].cost >= before.cost
    and wider[above.at + 1].cost >= before.cost
    and wider[above.at].entries == (if cursor.at >= 8 { entries_of(whole[..8]) } else { [] })
    and wider[above.at + 1].entries == (if cursor.at >= 8 { [] } else { entries_of(whole[8..]) })
    and not before.is_live(right)
    and after.is_live(right)
    and after.height(right) == level
    and after.parents[right] == above.page
    and (every id in 0..after.pages.items.size {
      id == right or not after.is_live(id) or before.is_live(id)
    })
    and every id in 0..before.pages.items.size {
      if before.is_live(id) {
        after.is_live(id)
          and after.height(id) == before.height(id)
          and (id == cursor.page or id == above.page or after.limbs(id) == before.limbs(id))
          and after.parents[id]
            == if level > 0 and (any i in 8..16 { whole[i].slot == id }) {
              right
            } else {
              before.parents[id]
            }
      }
    }
}

spec fn has_split_path(before: Sweep, after: Sweep, level: Int, right: Int) -> Bool {
  if not 0 <= level < before.path.size - 1 or after.path.size != before.path.size { return false }

  (cursor, above) = (before.path[level], before.path[level + 1])
  after.path[level].page == (if cursor.at >= 8 { right } else { cursor.page })
    and after.path[level].at == cursor.at - (if cursor.at >= 8 { 8 } else { 0 })
    and after.path[level].outside == after.sides_at(level + 1)
    and after.path[level + 1].page == above.page
    and after.path[level + 1].outside == above.outside
    and after.path[level + 1].at == above.at + Int(cursor.at >= 8)
    and every other in 0..before.path.size {
      other == level or other == level + 1 or identical(after.path[other], before.path[other])
    }
}

spec fn is_split(before: Sweep, after: Sweep, level: Int, right: Int) -> Bool {
  before.is_tree(0)
    and after.cost == before.cost
    and has_split_pages(before, after, level, right)
    and has_split_path(before, after, level, right)
}

proof fn a_split_keeps_the_tree(before: Sweep, after: Sweep, level: Int, right: Int) {
  require is_split(before, after, level, right)
  require after.parents.size == after.pages.items.size and after.vacancies_are_free()

  claim after.is_tree(0) and after.sides() == before.sides()

  prove every id in 0..after.pages.items.size {
    if after.is_live(id) { after.is_linked(id) and after.is_summed(id, 0) }
  } by {
    a_split_keeps_a_page_linked(before, after, level, right, id)
    a_split_keeps_a_page_summed(before, after, level, right, id)
  }

  prove every other in 0..after.path.size { after.leads_down(other, 0) } by {
    a_split_keeps_the_path(before, after, level, right, other)
  }

  a_split_keeps_the_sides(before, after, level, right)
  prove every other in 0..after.path.size {
    other == level + 1 or after.sides_at(other) == before.sides_at(other)
  }

  prove after.outsides_are_summed(0)
}

proof fn a_split_keeps_a_page_linked(before: Sweep, after: Sweep, level: Int, right: Int, id: Int) {
  require is_split(before, after, level, right) and after.is_live(id)

  claim after.is_linked(id)

  (left, parent) = (before.path[level].page, before.path[level + 1].page)
  prove before.leads_down(level, 0) and before.leads_down(level + 1, 0)
  prove before.is_linked(left) and before.is_linked(parent)
  prove if id == left { after.is_linked(id) }
  prove if id == right { after.is_linked(id) }
  prove if id == parent { after.is_linked(id) }
}

proof fn a_split_keeps_a_page_summed(before: Sweep, after: Sweep, level: Int, right: Int, id: Int) {
  require is_split(before, after, level, right) and after.is_live(id)

  claim after.is_summed(id, 0)

  (left, parent) = (before.path[level].page, before.path[level + 1].page)
  source = if id == right { Int(left) } else { id }
  prove before.leads_down(level, 0) and before.leads_down(level + 1, 0)
  prove before.is_linked(left) and before.is_linked(parent)
  prove before.is_linked(source) and before.is_summed(source, 0)
  prove if id == left { after.is_summed(id, 0) }
  prove if id == right { after.is_summed(id, 0) }
  prove if id == parent { after.is_summed(id, 0) }
  prove if id != left and id != right and id != parent { after.is_summed(id, 0) }
}

proof fn a_split_keeps_the_path(before: Sweep, after: Sweep, level: Int, right: Int, other: Int) {
  require is_split(before, after, level, right) and 0 <= other < after.path.size

  claim after.leads_down(other, 0)

  prove before.leads_down(level, 0)
    and before.leads_down(level + 1, 0)
    and before.leads_down(other, 0)
}

proof fn a_split_keeps_the_sides(before: Sweep, after: Sweep, level: Int, right: Int) {
  require is_split(before, after, level, right)

  claim after.sides_at(level) == before.sides_at(level)

  (cursor, above) = (before.path[level], before.path[level + 1])
  (whole, upper, wider) =
    (before.limbs(cursor.page), before.limbs(above.page), after.limbs(above.page))
  prove before.leads_down(level, 0) and before.leads_down(level + 1, 0)
  prove cursor.outside == sides_of(above.outside, upper, above.at)
  entries_around(upper, above.at)
  entries_around(wider, above.at)
  entries_around(wider, above.at + 1)
  prove wider[..above.at] == upper[..above.at] and wider[above.at + 2..] == upper[above.at + 1..]
  if cursor.at >= 8 {
    prove after.path[level].outside
      == Sides { ..cursor.outside, ahead: cursor.outside.ahead + entries_of(whole[..8]) }
    prove whole[..cursor.at] == whole[..8] + whole[8..][..cursor.at - 8]
  } else {
    prove after.path[level].outside
      == Sides { ..cursor.outside, behind: entries_of(whole[8..]) + cursor.outside.behind }
    prove whole[cursor.at..] == whole[..8][cursor.at..] + whole[8..]
  }
}
