// Runs a program, always advancing the branch that costs the least. That counts what it has paid,
// and what it's forecast to pay for the rest of the copy to fit.
part proofs/machine

import ./area { Room }
import ./bytecode { Address, Code, Edge, Op, Program, Setting, TypeSizeId }
import ./forecast { Forecast, a_step_keeps_the_aim, hopeless }
import ./frames { Frame, Frames, Stack, empty_stack }
import ./layout { Grid, Pen, Space, no_word, order_within_a_phase_is_by_room }
import ./nesting { Context, a_digit_comes_off_again, context_of, nest_at }
import ./output { Output, Outputs }
import ./queue { Cost, Queue }
import ./route {
  Progress, Route, Standing, a_lead_lasts, a_route_that_returns_keeps_to_its_context, are_alike,
  op_at, words_that_fit_stay_on_the_line,
}
import ./seen { Arrival, Seen, State }
import ./sharpness { Limits, next_review, sharpest_forecast }
import ./tables { Place }
import ./version { Line, Outcome, Version, all_but_last, are_paid_for }
import ./words { Run }

// A step adds at most one entry to each of the machine's tables, which have 32-bit indexes. It may
// write many bytes, so this doesn't keep a version below the 4 GB that an Output can hold.
pub type Budget = Int where 0 <= it <= 4_000_000_000

pub type Count = Int where it >= 1

// Branches that go straight to their versions have no duplicates to drop. So states are recorded
// only once this many turns have ended without one.
const patience = 12

// All that a fork has to copy. The queue keeps its cost.
type Branch {
  at: Address,
  paid: Size = 0,
  setting: Setting = 0,
  stack: Stack = empty_stack,
  outer: ProofOnly<List<Setting>> = proof_only([]),  // These are the settings on that stack.
  context: Context = 0,
  output: Output = Output {},
  pen: Pen = Pen {},
  // The last word is open if the next run could add to it. It starts at this byte of the output.
  // If it may be broken, these are for what follows the last place where it may.
  open_width: Int = no_word,
  open_start: u32 = 0,
}

// Why a branch stopped running.
type Stop = waiting | dead | accepted(Output) | out_of_budget

pub type Machine {
  code: Code,
  program: read Program,
  count: Count,
  pub readonly budget: Budget,
  room: Room,
  grids: List<Grid>,           // There's one for each of the program's settings.
  forecast: Forecast? = none,  // Without one, a branch costs just what it has paid.
  next_review: Int = 0,        // The forecast may be sharpened after this many steps.
  queue: Queue<Branch>,
  frames: Frames = Frames.new(),
  outputs: Outputs,
  seen: Seen,
  fruitless_turns: Int = 0,
  pub readonly steps: Int = 0,
  has_version: ProofOnly<Bool> = proof_only(false),
}
  claim are_alike(@grids) and @seen.count == @count
  claim if @forecast is some(forecast) {
    forecast.bytes() <= 16 * @budget
      and forecast.bytes() <= max(160_000_000, 16_384 * (@code.ops.size + @code.words.list.size))
  }
  claim every state: State {
    every arrival in @seen.at(state) {
      state.setting < @grids.size and arrival.pen.phase(@grids[state.setting]) == state.phase
    }
  }

pub spec fn Machine.is_new(self) -> Bool {
  @is_consistent() and @steps >= 0 and not @has_version and every goal: Goal {
    not @owes(goal) and if @is_whole(goal) { @is_safe(goal) }
  }
}

// Whether the search is skipped, since no draft could fit.
pub spec fn Machine.has_too_little_room(self) -> Bool { @room is :too_little }

pub spec fn Machine.has_no_branches(self) -> Bool {
  @queue.items_ahead().size == 0 and @queue.items_behind().size == 0
}

// Whether some route through the code fits, and has no more than this penalty.
pub spec fn has_version_within(code: Code, grids: [Grid], penalty: Int) -> Bool {
  any route: Route { route.is_version(code, grids, penalty) }
}

pub spec fn Machine.is_for(self, code: Code, grids: [Grid]) -> Bool {
  identical(@code, code) and @grids == grids
}

// Returns a grid for each of the program's settings.
pub fn grids_for(program: Program, space: Space, gap_width: Size) -> List<Grid> {
  // Each has all of the space, and no more.
  claim result.size == program.settings.size and every setting, grid in result {
    grid.height == space.height and grid.gap_width == gap_width and every width: Size {
      (width <= grid.line_width)
        == (width * program.sizes.key_at(program.settings[setting]).em
          <= space.width * program.font.units_per_em)
    }
  }

  program.settings.map(type_size => {
    Grid.new(space, program.sizes.key_at(type_size), program.font.units_per_em, gap_width)
  })
}

// `code` is the program's, with its fields filled in.
pub fn Machine.new(
  program: Program,
  take code: Code,
  space: Space,
  count: Count,
  budget: Budget,
) -> Machine {
  proved require code.is_well_formed()
  claim result.is_new() and result.is_for(code, grids_for(program, space, code.words.gap_width))
  claim result.has_too_little_room() == (program.area.room_in(space, program.font) is :too_little)
  claim result.count == count and result.budget == budget

  var machine = Machine {
    code,
    program,
    count,
    budget,
    room: program.area.room_in(space, program.font),
    grids: grids_for(program, space, code.words.gap_width),
    outputs: Outputs.new(code.words),
    queue: Queue.new(code.ops.size),
    seen: Seen.new(count),
  }

  machine.suspend(Branch { at: 0 }.by(machine.code.start), 0)
  machine
}

// Each version will be checked for this many required wordings, which the budget has to allow for.
pub fn Machine.run(edit self, required_count: Size = 0) -> Outcome {
  proved require @is_new()

  // The forecast and the dropping of states lose nothing: if any route fits then a version is
  // found, and no route that fits is cheaper than the first.
  claim if result is :nothing_fits {
    @has_too_little_room() or not has_version_within(@code, @grids, hopeless - 1)
  }

  claim if result.versions().first() is some(best) {
    not has_version_within(@code, @grids, best.penalty - 1)
  }

  claim if result is :found(versions) { 1 <= versions.size <= @count }

  // It blames the budget just when that has cut a turn short. Otherwise, it stops short of `count`
  // only if no branch is left, or there's too little room for a search.
  claim (result is :out_of_budget(_)) == (Machine.advance returned :out_of_budget)
  claim if result is :out_of_budget(versions) { @steps >= @budget and versions.size < @count }
  claim if result is :found(versions) and versions.size < @count { @has_no_branches() }

  claim are_paid_for(all_but_last(result.versions()), required_count, @budget)
  claim @is_for(old @code, old @grids) and @room == old @room

  if @room is :too_little and @budget > 0 { return :nothing_fits }

  var versions = List<Version>()
  while versions.size < @count {
    invariant @has_version == (versions.size > 0) and versions.size <= @count
    invariant are_paid_for(versions, required_count, @steps)
    invariant are_paid_for(all_but_last(versions), required_count, @budget)
    decreases max(@budget - @steps, 0)
    invariant every goal: Goal {
      if @owes(goal) or @is_whole(goal) { @is_safe(goal) }
    }

    invariant every goal: Goal {
      if @is_whole(goal) and versions.size > 0 { versions[0].penalty <= goal.penalty }
    }

    branch = @next_branch() else break

    if @is_due_for_review() { @review_forecast() }
    match @advance(branch) {
      :waiting | :dead => @fruitless_turns += 1
      :accepted(output) => {
        lines = @outputs.lines(output, @program.sizes)
        @steps += steps_for(lines, required_count)
        versions.push(Version { penalty: @queue.cost, lines })
      }
      :out_of_budget => {
        proof if versions.size > 0 { no_route_is_missed(self, versions) }
        return :out_of_budget(versions)
      }
    }
  }

  proof no_route_is_missed(self, versions)
  if versions.is_empty() { :nothing_fits } else { :found(versions) }
}

// A version has its own copy of the output that its branch shared, and is read once for each
// required wording.
fn steps_for(lines: [Line], required_count: Size) -> Size {
  bytes = lines.sum(line => line.text.size)
  lines.size + bytes.ceil_div(64) + (bytes * required_count).ceil_div(1024)
}

inline fn Machine.next_branch(edit self) -> Branch? {
  proved require @is_consistent()
  claim @is_consistent() and @is_for(old @code, old @grids) and @has_version == old @has_version
  claim if result is some(branch) { @is_valid(branch) } else { @has_no_branches() }
  claim every goal: Goal {
    if @owes(goal) { (old self).owes(goal) }
  }

  claim every goal: Goal {
    if (old self).is_safe(goal) {
      @has_version
        or (result is some(branch)
          and @queue.cost <= goal.penalty
          and (@is_safe(goal) or @carries(branch, goal)))
    }
  }

  @queue.pop()
}

// With plenty of room, the cheapest branches fit, so there's no need for a forecast unless they
// fail.
inline fn Machine.is_due_for_review(self) -> Bool {
  (@steps >= @next_review and (@room is :tight or @fruitless_turns > 1)) or @is_past_ceiling()
}

// What the choices of the cheapest branch cost, leaving out what every version pays.
inline fn Machine.cost_of_choices(self) -> Int { @queue.cost - @code.start.penalty }

inline fn Machine.is_past_ceiling(self) -> Bool {
  @forecast is some(forecast) and forecast.scale().stops_short_of(@cost_of_choices())
}

// Replaces the forecast, if a better one is worth making by now.
fn Machine.review_forecast(edit self) {
  proved require @is_consistent()
  claim @is_consistent() and @has_the_branches_of(old self)

  limits = Limits.of_search(@code, @budget, @steps, @cost_of_choices(), @forecast?.scale())
  if sharpest_forecast(@code, @grids, limits) is some(better) { @forecast = take better }
  @next_review = next_review(@code, @steps)
}

// Runs the cheapest branch for as long as it stays the cheapest.
simd fn Machine.advance(edit self, start: Branch) -> Stop {
  spec before = old self

  proved require @is_consistent() and @is_valid(start)
  proved require every goal: Goal {
    if @owes(goal) { @is_safe(goal) or @carries(start, goal) }
  }

  claim @goes_on_from(before) and @has_version == (before.has_version or result is :accepted(_))
  claim if result is :out_of_budget {
    @steps >= @budget
  } else {
    old @steps < @budget and @steps > old @steps
  }

  claim result is :out_of_budget or every goal: Goal {
    if @owes(goal) or before.is_safe(goal) or before.carries(start, goal) { @is_safe(goal) }
  }

  cost = @queue.cost
  var branch = start, is_first = true
  while @steps < @budget {
    invariant @goes_on_from(before) and @has_version == before.has_version
    invariant @is_valid(branch) and (is_first or @is_ready_for(branch))
    invariant @steps >= old @steps
    decreases max(@budget - @steps, 0)
    invariant every goal: Goal {
      if @owes(goal) or before.is_safe(goal) or before.carries(start, goal) {
        @is_safe(goal) or @carries(branch, goal)
      }
    }

    @steps += 1
    if is_first or (@forecast is some(forecast) and forecast.is_new_passage(branch.at)) {
      least = @aim(branch)
      if least > cost {
        @suspend(branch, least)
        return :waiting
      }

      if is_first { @outputs.resume(edit branch.output) }
      is_first = false
    }

    op = @code.ops[branch.at]
    if not @write(edit branch, op) { return :dead }

    match op.action {
      :fork => {
        spec recorded = self
        if @fruitless_turns >= patience and not @admit(branch) {
          prove every goal: Goal {
            if recorded.carries_on(branch, goal) { @is_safe(goal) }
          } by {
            prove @is_safe(Goal { ..goal, below: branch.at })
          }

          return :dead
        }

        if not @fork(edit branch, op) { return :waiting }
      }
      :jump | :enter | :leave => @pass(edit branch, op)
      :call => panic("the fields have been filled in")
      :accept => {
        // Otherwise this version has been held back, and a worse one may have taken its place.
        if cost != branch.paid { panic("a version's forecast was too high") }

        // The room that's left no longer matters, so this drops just the repeated wordings.
        (branch.pen, branch.open_width) = (Pen {}, no_word)
        return if @admit(branch) { :accepted(branch.output) } else { :dead }
      }
    }
  }

  :out_of_budget
}

// Sets an instruction's words, and ends the word or the line. Returns false if they don't fit.
inline fn Machine.write(edit self, edit branch: Branch, op: Op) -> Bool {
  proved require @is_consistent() and @is_valid(branch) and @is_aimed_at(branch)
  proved require branch.at < @code.ops.size and op == @code.ops[branch.at]
  claim @steps >= old @steps
  claim @is_consistent() and @has_the_branches_of(old self) and branch.at == old branch.at
  claim if result {
    @is_valid(branch) and @foresees(branch) and (branch.pen.is_ended() or not op.ends_line)
  }

  claim every goal: Goal {
    if @carries(old branch, goal) { result and @carries_on(branch, goal) }
  }

  if not op.run.is_empty() and not @set(edit branch, op.run) { return false }
  if op.allows_break {
    (branch.open_width, branch.open_start) = (min(branch.open_width, 0), branch.output.size)
  }

  if op.run.ends_word or op.ends_line { branch.open_width = no_word }
  if op.ends_line { branch.pen = branch.pen.end_line() }
  prove branch.setting >= @grids.size or @after_op(old branch) == some(branch.progress())
  true
}

// Carries on from an instruction that has only one edge.
inline fn Machine.pass(edit self, edit branch: Branch, op: Op) {
  proved require @is_consistent() and @is_valid(branch) and @foresees(branch)
  proved require op == op_at(@code, branch.at)
    and (op.action is :jump or (op.action is :enter | :leave and branch.pen.is_ended()))
  claim @goes_on_from(old self)
    and @has_version == old @has_version
    and identical(@queue, old @queue)
  claim @is_valid(branch) and @is_ready_for(branch)
  claim every goal: Goal {
    if @owes(goal) { (old self).owes(goal) }
  }

  claim every goal: Goal {
    if @carries_on(old branch, goal) { @carries(branch, goal) }
  }

  if op.action is :enter {
    branch.stack = @frames.push(Frame { below: branch.stack, setting: branch.setting })
    branch.outer = proof_only(branch.outer + [branch.setting])
    branch.context = @code.nests[branch.setting].inside(branch.context)
    branch.setting = op.operand
  } else if op.action is :leave {
    frame = @frames.top(branch.stack)
    (branch.stack, branch.setting) = (frame.below, frame.setting)
    branch.outer = proof_only(@frames.lists[frame.below])
    branch.context = @code.nests[frame.setting].outside(branch.context)
    proof a_digit_comes_off_again(
      nest_at(@code.nests, frame.setting),
      context_of(@code.nests, branch.outer),
    )
  }

  proof if @forecast is some(forecast) {
    a_step_keeps_the_aim(forecast, (old branch).standing(), false, branch.standing().by(op.next))
  }

  branch = branch.by(op.next)
}

// Carries on by an edge of a fork that costs no more, and returns false if there's none. A branch
// is left waiting on each edge that isn't taken.
inline fn Machine.fork(edit self, edit branch: Branch, op: Op) -> Bool {
  proved require @is_consistent() and @is_valid(branch) and @foresees(branch)
  proved require op == op_at(@code, branch.at) and op.action is :fork
  claim @steps >= old @steps
  claim @goes_on_from(old self) and @has_version == old @has_version
  claim if result { @is_valid(branch) and @is_ready_for(branch) }
  claim every goal: Goal {
    if @owes(goal) { (old self).owes(goal) }
  }

  claim every goal: Goal {
    if (old self).is_safe(goal) or @carries_on(old branch, goal) {
      @is_safe(goal) or (result and @carries(branch, goal))
    }
  }

  cost = @queue.cost
  (next_cost, other_cost) = @weigh(branch, op, cost)

  // Each goal passes to one of the two edges, whose forecast is no more than the goal's penalty.
  prove every goal: Goal {
    if @carries_on(branch, goal) {
      (@carries(branch.by(op.next), goal) and next_cost <= goal.penalty)
        or (@carries(branch.by(op.other), goal) and other_cost <= goal.penalty)
    }
  }

  proof if @forecast is some(forecast) {
    a_step_keeps_the_aim(forecast, branch.standing(), false, branch.standing().by(op.next))
    a_step_keeps_the_aim(forecast, branch.standing(), true, branch.standing().by(op.other))
  }

  if next_cost > cost and other_cost == cost {
    @suspend(branch.by(op.next), next_cost, is_ahead: true)
    branch = branch.by(op.other)
    return true
  }

  // A fork wins ties against those that its branch made earlier, so the last goes first.
  @suspend(branch.by(op.other), other_cost)
  if next_cost > cost { @suspend(branch.by(op.next), next_cost) }
  branch = branch.by(op.next)
  next_cost == cost
}

// Returns the least that a branch will cost.
inline fn Machine.aim(edit self, branch: Branch) -> Int {
  proved require @is_consistent() and @is_valid(branch)
  claim @steps >= old @steps
  claim @is_consistent() and @has_the_branches_of(old self) and @is_aimed_at(branch)
  claim every goal: Goal {
    if @carries(branch, goal) { result <= goal.penalty }
  }

  proof goals_keep_to_the_context(self, branch)
  if edit @forecast is some(forecast) {
    return forecast.aim(branch.at, branch.place(), branch.paid, edit @steps)
  }

  branch.paid
}

// Returns what a branch costs by each edge of its fork, which is no less than it does now.
inline fn Machine.weigh(edit self, branch: Branch, op: Op, cost: Cost) -> (Int, Int) {
  proved require @is_consistent() and @is_valid(branch) and @foresees(branch)
  proved require op == op_at(@code, branch.at) and op.action is :fork and cost == @queue.cost
  claim @steps >= old @steps
  claim @is_consistent() and @has_the_branches_of(old self) and @foresees(branch)
  claim result.0 >= cost and result.1 >= cost
  claim every goal: Goal {
    if @carries_on(branch, goal) {
      (if goal.route.is_other(@code, branch.at) { result.1 } else { result.0 }) <= goal.penalty
    }
  }

  proof goals_keep_to_the_context(self, branch)
  if edit @forecast is some(forecast) {
    return forecast.weigh(branch.at, op, branch.place(), branch.paid, cost, edit @steps)
  }

  (max(branch.paid + op.next.penalty, cost), max(branch.paid + op.other.penalty, cost))
}

inline fn Branch.place(self) -> Place {
  Place { setting: @setting, context: @context, pen: @pen, line_count: @output.line_count }
}

inline fn Branch.by(self, edge: Edge) -> Branch {
  Branch { ..self, at: edge.to, paid: @paid + edge.penalty }
}

// Leaves a branch to wait for its turn, unless it can't fit.
inline fn Machine.suspend(edit self, branch: Branch, cost: Int, is_ahead: Bool = false) {
  proved require @is_consistent() and @is_valid(branch) and cost >= @queue.cost + Int(is_ahead)
  claim @steps >= old @steps
  claim @goes_on_from(old self) and @has_version == old @has_version
  claim identical(@seen, old @seen)
    and identical(@frames, old @frames)
    and identical(@forecast, old @forecast)
  claim every goal: Goal {
    if (old self).is_safe(goal) or (@carries(branch, goal) and cost <= goal.penalty) {
      @is_safe(goal)
    }
  }

  if cost == hopeless { return }

  @steps += 1
  @queue.push(cost, branch, is_ahead)
}

// Returns whether a branch could still lead to one of the best versions, given those before it.
fn Machine.admit(edit self, branch: Branch) -> Bool {
  spec earlier = (old self).seen.at((old self).state_of(branch))

  proved require @is_consistent() and @is_valid(branch)

  claim @steps >= old @steps

  // A branch is dropped only for earlier ones that lead it. Either one of them has its wording, or
  // there's one for each version.
  claim if not result {
    earlier.size == @count and (every other in earlier { @is_ahead(other, branch) })
      or any other in earlier {
        @is_ahead(other, branch) and @outputs.compare(other.output, branch.output).is_same
      }
  }

  // Whatever it could have led to, they can.
  claim every goal: Goal {
    if not result and @carries_on(branch, goal) {
      (old self).owes(Goal { ..goal, below: branch.at })
    }
  }

  claim every goal: Goal {
    if @owes(goal) {
      (old self).owes(goal) or (result and @carries_on(branch, goal))
    }
  }

  claim @goes_on_from(old self)
    and identical(@queue, old @queue)
    and identical(@frames, old @frames)
    and identical(@forecast, old @forecast)
  claim @has_version == (old @has_version or op_at(@code, branch.at).action is not :fork)
  claim result or @has_version == old @has_version

  state = @state_of(branch)
  prove every other in earlier {
    if other.pen.is_no_further_than(branch.pen) { @is_ahead(other, branch) }
  } by {
    order_within_a_phase_is_by_room(other.pen, branch.pen, @grids[branch.setting])
  }

  prove every goal: Goal {
    every other in earlier {
      if @carries_on(branch, goal) and @is_ahead(other, branch) {
        @owes(Goal { ..goal, below: branch.at })
      }
    }
  } by {
    a_leader_takes_over(self, branch, state, other, goal)
  }

  spec arrived = Progress { pen: branch.pen, open_width: branch.open_width }
  prove every route: Route {
    if route.fits_after(@code, @grids, branch.at, branch.setting, arrived) {
      route.fits_after(@code, @grids, branch.at, branch.setting, branch.progress())
    }
  } by {
    a_lead_lasts(route, @code, @grids, branch.at, branch.setting, branch.progress(), arrived)
  }

  @has_version = proof_only(@has_version or op_at(@code, branch.at).action is not :fork)
  @seen.admit(state, branch.pen, branch.output, @outputs, edit @steps)
}

inline fn Machine.state_of(self, branch: Branch) -> State {
  Branch { at, setting, stack, pen, open_width, .. } = branch
  (phase, unpaid) = (pen.phase(@grids[setting]), @queue.cost - branch.paid)
  State { at, setting, stack, phase, open_width, unpaid }
}

// Sets a run that isn't empty. Returns false if it doesn't fit.
inline fn Machine.set(edit self, edit branch: Branch, run: Run) -> Bool {
  claim @steps >= old @steps

  // Taking several words at once changes nothing.
  claim if (old self).can_set(old branch, run) {
    (old branch).progress().after_words(@code.words.of(run), run.is_joined, @grids[branch.setting])
      == if result { some(branch.progress()) } else { none }
  }

  claim branch.is_moved_from(old branch) and branch.setting < @grids.size

  (grid, type_size) = (@grids[branch.setting], @program.settings[branch.setting])
  (first, last) = (@code.words.list[run.first], @code.words.list[run.end - 1])
  is_joined = run.is_joined and branch.open_width != no_word

  // The words take time and memory even if they don't all fit.
  @steps += max(Int(run.end - run.first) - 1, Int(last.end - first.start) / 64)

  // This takes a place in the words' text to the same place in the output.
  shift = Int(branch.output.size) - Int(first.start) - Int(is_joined)

  var word = Int(run.first)
  if is_joined {
    pen = branch.pen.after_piece(branch.open_width, first.width, grid) else return false
    branch.move(pen, edit @outputs, branch.open_start, type_size)
    branch.open_width += first.width
    word += 1
  }

  spec start = branch.progress()
  spec rest = if word < run.end { @code.words.list[word..run.end] } else { [] }
  spec is_settable = (old self).can_set(old branch, run)
  prove if is_settable {
    start.is_on(grid)
      and start.after_words(rest, false, grid)
        == (old branch).progress().after_words(@code.words.of(run), run.is_joined, grid)
  }

  if word < run.end {
    proof words_that_fit_stay_on_the_line(start, rest, grid)
    width = if is_joined { run.width - first.width - grid.gap_width } else { run.width }
    if branch.pen.on_same_line(width, grid) is some(pen) {
      branch.pen = pen
    } else {
      for done, next in @code.words.list[word..run.end] {
        spec last_width = if done == 0 { start.open_width } else { rest[done - 1].width }

        invariant start.after_words(rest, false, grid)
          == Progress { ..branch.progress(), open_width: last_width }.after_words(
            rest[done..],
            false,
            grid,
          )

        pen = branch.pen.after(next.width, grid) else return false
        branch.move(pen, edit @outputs, u32(next.start + shift), type_size)
      }
    }

    (branch.open_width, branch.open_start) = (last.width, u32(last.start + shift))
  }

  @outputs.write(edit branch.output, @code.words, run, is_joined, type_size)
  true
}

// Moves the pen past the word that starts at this byte of the output.
inline fn Branch.move(
  edit self,
  pen: Pen,
  edit outputs: Outputs,
  start: u32,
  type_size: TypeSizeId,
) {
  if pen.bottom != @pen.bottom { outputs.start_line(edit @output, start, type_size) }
  @pen = pen
}
