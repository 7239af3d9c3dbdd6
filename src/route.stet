// Only for claims: what it means for a branch to fit. It follows one route through the code, and
// sets each word in turn, with none of the machine's shortcuts.
import ./bytecode { Code, Edge, Op, Scope, Setting }
import ./layout { Grid, Pen, has_as_much_room, no_word }
import ./nesting { a_digit_comes_off_again, context_of, nest_at }
import ./words { Word }

// How far a branch has got on the page. Its last word is open if the next run could add to it.
// `open_width` is for as much of that word as would have to move down to a new line with it.
pub spec data Progress { pen: Pen, open_width: Int = no_word, line_count: Int = 0 }

// Whether setting words on this grid could have led here.
pub spec fn Progress.is_on(self, grid: Grid) -> Bool {
  @pen.bottom <= grid.height
    and if @pen.is_ended() {
      @open_width == no_word
    } else {
      no_word <= @open_width <= @pen.width <= grid.line_width and @pen.bottom >= grid.line_height
    }
}

// Whether this is some whole lines on from `start`.
pub spec fn Progress.follows(self, start: Progress, grid: Grid) -> Bool {
  @is_on(grid)
    and @pen.bottom - start.pen.bottom == (@line_count - start.line_count) * grid.line_height
}

pub spec fn Progress.after_word(self, width: Size, is_joined: Bool, grid: Grid) -> Progress? {
  claim if @is_on(grid) and result is some(next) { next.follows(self, grid) }

  is_piece = is_joined and 0 <= @open_width <= grid.line_width
  pen = try if is_piece {
    @pen.after_piece(@open_width, width, grid)
  } else {
    @pen.after(width, grid)
  }

  Progress {
    pen,
    open_width: if is_piece { @open_width + width } else { width },
    line_count: @line_count + Int(pen.bottom != @pen.bottom),
  }
}

pub spec fn Progress.after_words(self, words: [Word], is_joined: Bool, grid: Grid) -> Progress? {
  decreases words.size
  claim if @is_on(grid) and result is some(next) { next.follows(self, grid) }

  if words.size == 0 { return self }
  (try @after_word(words[0].width, is_joined, grid)).after_words(words[1..], false, grid)
}

pub spec fn Progress.after_ending(self, op: Op) -> Progress {
  Progress {
    pen: if op.ends_line { @pen.end_line() } else { @pen },
    open_width: if op.ends_line or op.run.ends_word {
      no_word
    } else if op.allows_break {
      min(@open_width, 0)
    } else {
      @open_width
    },
    line_count: @line_count,
  }
}

pub spec fn op_at(code: Code, at: Int) -> Op {
  if 0 <= at < code.ops.size { code.ops[at] } else { Op { action: :call } }
}

pub spec fn words_at(code: Code, at: Int) -> [Word] { code.words.of(op_at(code, at).run) }

// Sets the words of the instruction at `at`, and ends the word or the line if it says to.
pub spec fn Progress.after_op(self, code: Code, at: Int, grid: Grid) -> Progress? {
  claim if @is_on(grid) and result is some(next) { next.follows(self, grid) }

  op = op_at(code, at)
  (try @after_words(words_at(code, at), op.run.is_joined, grid)).after_ending(op)
}

// What a branch does at each address: which edge it takes from a fork, and which setting it goes
// back to from a `leave`. Any Route will do for any code.
pub spec data Route { takes_other: List<Bool>, settings: List<Setting> }

pub spec fn Route.is_other(self, code: Code, at: Int) -> Bool {
  op_at(code, at).action is :fork and (@takes_other.get(at) else false)
}

pub spec fn Route.edge(self, code: Code, at: Int) -> Edge {
  if @is_other(code, at) { op_at(code, at).other } else { op_at(code, at).next }
}

pub spec fn Route.setting_after(self, code: Code, at: Int, setting: Int) -> Int {
  match op_at(code, at).action {
    :enter => op_at(code, at).operand
    :leave => @settings.get(at) else 0
    else => setting
  }
}

pub spec fn Route.by_way_of(self, at: Int, is_other: Bool) -> Route {
  takes_other = range_list(0, at + 1)
    .map(each => if each == at { is_other } else { @takes_other.get(each) else false })
  Route { takes_other, settings: @settings }
}

pub spec fn Route.agrees_below(self, other: Route, end: Int) -> Bool {
  @settings == other.settings and every at in 0..end {
    (@takes_other.get(at) else false) == (other.takes_other.get(at) else false)
  }
}

// The settings that an instruction may be run in.
pub spec fn scope_at(code: Code, at: Int) -> Scope {
  decreases max(at, 0)

  op = op_at(code, at)
  if op.action is :jump | :fork and op.next.to < at { scope_at(code, op.next.to) } else { op.scope }
}

// Whether there's an instruction at `at` that a branch may run in this setting.
pub spec fn may_run(code: Code, grids: [Grid], at: Int, setting: Int) -> Bool {
  Scope { first, count } = scope_at(code, at)
  0 <= at < code.ops.size
    and code.words.has(code.ops[at].run)
    and first <= setting < first + count
    and setting < grids.size
}

// Whether the route's step from `at` is of a kind that the compiler writes.
pub spec fn Route.may_step(self, code: Code, at: Int, pen: Pen) -> Bool {
  edge = @edge(code, at)
  edge.to < at and match op_at(code, at).action {
    :jump => edge.penalty == 0
    :fork => scope_at(code, edge.to) == scope_at(code, at)
    :enter | :leave => pen.is_ended()
    :call | :accept => false
  }
}

// Whether the rest of the route fits, for a branch that has just set the words at `at`.
pub spec fn Route.fits_after(
  self,
  code: Code,
  grids: [Grid],
  at: Int,
  setting: Int,
  here: Progress,
) -> Bool {
  decreases max(at, 0)

  if not may_run(code, grids, at, setting) { return false }
  if op_at(code, at).action is :accept { return true }

  (to, next_setting) = (@edge(code, at).to, @setting_after(code, at, setting))
  @may_step(code, at, here.pen)
    and may_run(code, grids, to, next_setting)
    and here.after_op(code, to, grids[next_setting]) is some(next)
    and @fits_after(code, grids, to, next_setting, next)
}

// The same, for a branch that's about to set them.
pub spec fn Route.fits(
  self,
  code: Code,
  grids: [Grid],
  at: Int,
  setting: Int,
  here: Progress,
) -> Bool {
  0 <= setting < grids.size
    and here.after_op(code, at, grids[setting]) is some(after)
    and @fits_after(code, grids, at, setting, after)
}

// Whether each `leave` goes back to the setting that its `enter` came from. `outer` has those of
// the parts that have been entered already.
pub spec fn Route.returns_to(
  self,
  code: Code,
  at: Int,
  setting: Setting,
  outer: [Setting],
) -> Bool {
  decreases max(at, 0)

  (op, to) = (op_at(code, at), @edge(code, at).to)
  if to >= at { return true }
  match op.action {
    :accept => true
    :enter => @returns_to(code, to, op.operand, outer + [setting])
    :leave => outer.size > 0
      and @setting_after(code, at, setting) == outer[outer.size - 1]
      and @returns_to(code, to, outer[outer.size - 1], outer[..outer.size - 1])
    else => @returns_to(code, to, setting, outer)
  }
}

pub spec fn Route.context_after(self, code: Code, at: Int, setting: Int, context: Int) -> Int {
  match op_at(code, at).action {
    :enter => nest_at(code.nests, setting).extends(context)
    :leave => context / nest_at(code.nests, @setting_after(code, at, setting)).base
    else => context
  }
}

// Whether each `leave` goes back to a setting that the branch's context allows.
pub spec fn Route.keeps_to(self, code: Code, at: Int, setting: Int, context: Int) -> Bool {
  decreases max(at, 0)

  (op, to, next_setting) = (op_at(code, at), @edge(code, at).to, @setting_after(code, at, setting))
  if context < 0 { return false }
  if to >= at or op.action is :accept { return true }

  nest = nest_at(code.nests, next_setting)
  (op.action is not :leave or context % nest.base == nest.digit)
    and @keeps_to(code, to, next_setting, @context_after(code, at, setting, context))
}

// So a forecast for those routes allows for all that a branch can really take.
pub proof fn a_route_that_returns_keeps_to_its_context(
  route: Route,
  code: Code,
  at: Int,
  setting: Setting,
  outer: [Setting],
) {
  decreases max(at, 0)

  claim if route.returns_to(code, at, setting, outer) {
    route.keeps_to(code, at, setting, context_of(code.nests, outer))
  }

  (op, to) = (op_at(code, at), route.edge(code, at).to)
  if to < at {
    if op.action is :enter {
      a_route_that_returns_keeps_to_its_context(route, code, to, op.operand, outer + [setting])
    } else if op.action is :leave and outer.size > 0 {
      (last, rest) = (outer[outer.size - 1], outer[..outer.size - 1])
      a_route_that_returns_keeps_to_its_context(route, code, to, last, rest)
    } else {
      a_route_that_returns_keeps_to_its_context(route, code, to, setting, outer)
    }
  }
}

// A branch, as far as a forecast of it is concerned.
pub spec data Standing { at: Int, setting: Int, context: Int, here: Progress, paid: Int = 0 }

pub spec fn Standing.by(self, edge: Edge) -> Standing {
  Standing { ..self, at: edge.to, paid: @paid + edge.penalty }
}

// Whether a route is a version that fits, and has no more than this penalty.
pub spec fn Route.is_version(self, code: Code, grids: [Grid], penalty: Int) -> Bool {
  @fits(code, grids, code.start.to, 0, Progress { pen: Pen {} })
    and @returns_to(code, code.start.to, 0, [])
    and code.start.penalty + @penalty(code, code.start.to) <= penalty
}

// What the route pays from `at` on.
pub spec fn Route.penalty(self, code: Code, at: Int) -> Int { @lanes(code, at, 0) }

// The same, if each of its penalties is rounded down by a shift.
pub spec fn Route.lanes(self, code: Code, at: Int, shift: Int) -> Int {
  decreases max(at, 0)
  claim result >= 0

  edge = @edge(code, at)
  if op_at(code, at).action is :accept or edge.to >= at or not 0 <= shift < 64 { return 0 }
  (edge.penalty >> shift) + @lanes(code, edge.to, shift)
}

// The grids of one search differ only in their type sizes.
pub spec fn are_alike(grids: [Grid]) -> Bool {
  every grid in grids {
    grid.height == grids[0].height and grid.gap_width == grids[0].gap_width
  }
}

// Whether this branch has left at least as much room as another, and the next piece of a word would
// make both of their words equally wide.
pub spec fn Progress.leads(self, other: Progress, grid: Grid) -> Bool {
  has_as_much_room(@pen, other.pen, grid)
    and @pen.is_ended() == other.pen.is_ended()
    and @open_width == other.open_width
    and @is_on(grid)
    and other.is_on(grid)
}

// This is why a branch can be dropped: whatever would fit after it, fits after one that leads it.
pub proof fn a_lead_lasts(
  route: Route,
  code: Code,
  grids: [Grid],
  at: Int,
  setting: Int,
  a: Progress,
  b: Progress,
) {
  require are_alike(grids) and 0 <= setting < grids.size and a.leads(b, grids[setting])
  decreases max(at, 0)

  claim if route.fits_after(code, grids, at, setting, b) {
    route.fits_after(code, grids, at, setting, a)
  }

  if op_at(code, at).action is not :accept and route.fits_after(code, grids, at, setting, b) {
    (to, next_setting) = (route.edge(code, at).to, route.setting_after(code, at, setting))
    grid = grids[next_setting]
    words_keep_the_lead(a, b, words_at(code, to), op_at(code, to).run.is_joined, grid)
    if a.after_op(code, to, grid) is some(next_a) and b.after_op(code, to, grid) is some(next_b) {
      a_lead_lasts(route, code, grids, to, next_setting, next_a, next_b)
    }
  }
}

proof fn words_keep_the_lead(a: Progress, b: Progress, words: [Word], is_joined: Bool, grid: Grid) {
  require a.leads(b, grid)
  decreases words.size

  claim if b.after_words(words, is_joined, grid) is some(last_b) {
    a.after_words(words, is_joined, grid) is some(last_a) and last_a.leads(last_b, grid)
  }

  if words.size > 0 and b.after_word(words[0].width, is_joined, grid) is some(next_b) {
    if a.after_word(words[0].width, is_joined, grid) is some(next_a) {
      words_keep_the_lead(next_a, next_b, words[1..], false, grid)
    }
  }
}

// The width of some words on a line, with a gap before each.
pub spec fn width_with_gaps(words: [Word], gap_width: Int) -> Int {
  words.sum(word => word.width) + words.size * gap_width
}

// If some words have room on the line together, that's where they'd be set one at a time.
pub proof fn words_that_fit_stay_on_the_line(start: Progress, words: [Word], grid: Grid) {
  spec width = start.pen.width + width_with_gaps(words, grid.gap_width)

  require words.size > 0
  decreases words.size

  claim if width <= grid.line_width {
    start.after_words(words, false, grid) is some(end)
      and end.pen.bottom == start.pen.bottom
      and end.pen.width == width
      and end.open_width == words[words.size - 1].width
      and end.line_count == start.line_count
  }

  if words.size > 1 and start.after_word(words[0].width, false, grid) is some(next) {
    words_that_fit_stay_on_the_line(next, words[1..], grid)
  }
}
