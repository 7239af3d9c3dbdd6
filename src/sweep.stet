// A long queue of penalties, each with a link to its branch, kept in the order of the choices.
//
// It's a B-tree, in which each entry of an inner page has the least penalty below it. Penalties
// never fall, so its cursor sweeps from left to right once for each total penalty, and skips the
// pages that have nothing so cheap.
import ./pool { Pool }

const page_capacity = 16
const unreachable = Int.max_value()

// An entry's link is a branch's in a leaf, and another page in an inner page.
type Page {
  size: Int = 0,
  penalties: [Int; page_capacity] = [0; page_capacity],
  links: [u32; page_capacity] = [0; page_capacity],
} where 0 <= size <= page_capacity

type Position { page: u32, at: Int }

pub type Sweep {
  pages: Pool<Page>,
  // The cursor, from its leaf up to the root. The entries that lead to it may have stale penalties,
  // which are brought up to date as it leaves them.
  path: List<Position>,
  // The penalty of the last entry that was popped. Everything before the cursor costs more.
  penalty: Int,
}

pub fn Sweep.new(penalty: Int) -> Sweep {
  var pages = Pool<Page> {}
  path: List<Position> = [Position { page: pages.add(Page {}), at: 0 }]
  Sweep { pages, path, penalty }
}

// Adds an entry just ahead of the cursor, or just behind it.
pub fn Sweep.push(edit self, penalty: Int, link: u32, is_ahead: Bool) {
  require penalty - Int(is_ahead) >= @penalty

  var full = 0
  while full < @path.size and @pages.items[@path[full].page].size == page_capacity { full += 1 }
  for level in reverse 0..full { @split(level) }

  cursor = @path[0]
  @pages.items[cursor.page].insert(cursor.at, penalty, link)
  @path[0].at += Int(is_ahead)
}

// Removes the first of the cheapest entries, and leaves the cursor in its place.
pub fn Sweep.pop(edit self) -> (Int, u32)? {
  var level = 0
  while not @seek(level) {
    if level + 1 < @path.size {
      @leave(level)
      level += 1
    } else {
      edit root = @path[level]
      if @pages.items[root.page].size == 0 {
        @path = [Position { page: root.page, at: 0 }]
        return none
      }

      @penalty = @pages.items[root.page].least()
      root.at = 0
    }
  }

  for below in reverse 0..level {
    above = @path[below + 1]
    @path[below] = Position { page: @pages.items[above.page].links[above.at], at: 0 }
    if not @seek(below) { panic("an entry has the least penalty of its page") }
  }

  cursor = @path[0]
  (@penalty, @pages.items[cursor.page].remove(cursor.at))
}

// Moves the cursor on to its page's next entry that has the current penalty, if there is one.
fn Sweep.seek(edit self, level: Int) -> Bool {
  edit cursor = @path[level]
  page = @pages.items[cursor.page]
  for at in cursor.at..page.size {
    if page.penalties[at] == @penalty {
      cursor.at = at
      return true
    }
  }

  false
}

// Moves the cursor out of a page, to the next entry of its parent. A page that's empty, or that
// fits in its left neighbor with room to spare, is freed.
fn Sweep.leave(edit self, level: Int) {
  id = @path[level].page
  Position { page: parent, at } = @path[level + 1]
  least = @pages.items[id].least()
  size = @pages.items[id].size

  if size > 0 {
    left = @pages.items[parent].links[max(at - 1, 0)]
    if at == 0 or @pages.items[left].size + size > page_capacity * 3 / 4 {
      @pages.items[parent].penalties[at] = least
      @path[level + 1].at = at + 1
      return
    }

    @pages.items.edit_two(left, id, (to, from) => from.move_tail(0, edit to))
    @pages.items[parent].penalties[at - 1] = min(@pages.items[parent].penalties[at - 1], least)
  }

  @pages.vacant.push(@pages.items[parent].remove(at))
}

// Splits the cursor's full page at this level in two. Its parent has to have room.
fn Sweep.split(edit self, level: Int) {
  if level + 1 == @path.size {
    var root = Page {}
    root.insert(0, @penalty, @path[level].page)
    @path.push(Position { page: @pages.add(root), at: 0 })
  }

  half = page_capacity / 2
  Position { page: left, at } = @path[level]
  var tail = Page {}
  @pages.items[left].move_tail(half, edit tail)
  right = @pages.add(tail)

  above = @path[level + 1]
  @pages.items[above.page].penalties[above.at] = @pages.items[left].least()
  @pages.items[above.page].insert(above.at + 1, tail.least(), right)
  if at >= half {
    @path[level] = Position { page: right, at: at - half }
    @path[level + 1].at += 1
  }
}

fn Page.least(self) -> Int {
  var least = unreachable
  for penalty in @penalties[..@size] { least = min(least, penalty) }
  least
}

fn Page.insert(edit self, at: Int, penalty: Int, link: u32) {
  require 0 <= at <= @size < page_capacity

  for i in reverse at..@size {
    @penalties[i + 1] = @penalties[i]
    @links[i + 1] = @links[i]
  }

  @penalties[at] = penalty
  @links[at] = link
  @size += 1
}

// Removes an entry, and returns its link.
fn Page.remove(edit self, at: Int) -> u32 {
  require 0 <= at < @size

  link = @links[at]
  for i in at + 1..@size {
    @penalties[i - 1] = @penalties[i]
    @links[i - 1] = @links[i]
  }

  @size -= 1
  link
}

// Moves the entries from `start` on to the end of another page.
fn Page.move_tail(edit self, start: Int, edit to: Page) {
  for at in start..@size { to.insert(to.size, @penalties[at], @links[at]) }
  @size = start
}
