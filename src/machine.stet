// Runs a program, always advancing the branch that costs the least. That counts what it has paid,
// and what it's forecast to pay for the rest of the copy to fit.
import ./area { Room, area_of_lines }
import ./bytecode { Address, Code, Edge, Op, Program, Setting }
import ./check { fits_in }
import ./forecast { Forecast, Place, hopeless }
import ./frames { Frame, Frames, Stack, empty_stack }
import ./layout { Grid, Pen, Space, no_word, order_within_a_phase_is_by_room }
import ./output { Output, Outputs }
import ./queue { Queue }
import ./route { Progress, are_alike, words_that_fit_stay_on_the_line }
import ./seen { Arrival, Seen, State }
import ./version { Line, Outcome, Version }
import ./words { Run }

// A step adds at most one entry to each of the machine's tables, which have 32-bit indexes.
pub type Budget = Int where 0 <= it <= 4_000_000_000

pub type Count = Int where it >= 1

// Branches that go straight to their versions have no duplicates to drop. So states are recorded
// only once this many turns have ended without one.
const patience = 12

// The most that a forecast may take for each instruction and word. One huge penalty could otherwise
// fill all the memory that the budget allows, with lanes that no branch reads.
const forecast_bytes_each = 16 * 1024

// All that a fork has to copy. The queue keeps its cost.
type Branch {
  at: Address,
  paid: Int = 0,
  setting: Setting = 0,
  stack: Stack = empty_stack,
  output: Output = Output {},
  pen: Pen = Pen {},
  // The last word is open if the next run could add to it. It starts at this byte of the output.
  open_width: Int = no_word,
  open_start: u32 = 0,
}

// Why a branch stopped running.
type Stop = waiting | dead | accepted(Output) | out_of_budget

pub type Machine {
  code: Code,
  program: read Program,
  count: Count,
  budget: Budget,
  room: Room,
  grids: List<Grid>,           // There's one for each of the program's settings.
  forecast: Forecast? = none,  // Without one, a branch costs just what it has paid.
  next_review: Int = 0,        // The forecast may be sharpened after this many steps.
  queue: Queue<Branch>,
  frames: Frames = Frames.new(),
  outputs: Outputs,
  seen: Seen,
  fruitless_turns: Int = 0,
  pub readonly steps: Int = 0,
}
  claim are_alike(@grids) and @seen.count == @count
  claim every state: State {
    every arrival in @seen.at(state) {
      state.setting < @grids.size and arrival.pen.phase(@grids[state.setting]) == state.phase
    }
  }

// `code` is the program's, with its fields filled in.
pub fn Machine.new(
  program: Program,
  take code: Code,
  space: Space,
  count: Count,
  budget: Budget,
) -> Machine {
  claim if result.room is :too_little {
    every lines: List<Line> {
      if fits_in(lines, space, program.font) {
        area_of_lines(lines, program.font) < program.area.least
      }
    }
  }

  units_per_em = program.font.units_per_em
  grids = program.settings.map(size => {
    Grid.new(space, program.sizes.key_at(size), units_per_em, code.words.gap_width)
  })

  var machine = Machine {
    code,
    program,
    count,
    budget,
    room: program.area.room_in(space, program.font),
    grids,
    outputs: Outputs.new(code.words),
    queue: Queue.new(code.ops.size),
    seen: Seen.new(count),
  }

  machine.suspend(Branch { at: 0 }, machine.code.start, 0)
  machine
}

pub fn Machine.run(edit self) -> Outcome {
  if @room is :too_little and @budget > 0 { return :nothing_fits }

  var versions = List<Version>()
  while versions.size < @count {
    branch = @queue.pop() else break

    // With plenty of room, the cheapest branches fit, so there's no need for a forecast unless they
    // fail.
    if @steps >= @next_review and (@room is :tight or @fruitless_turns > 1) { @review_forecast() }
    match @advance(branch) {
      :waiting | :dead => @fruitless_turns += 1
      :accepted(output) => {
        // A version has its own copy of the output that its branch shared.
        @steps += Int(output.line_count) + Int(output.size) / 64
        lines = @outputs.lines(output, @program.sizes)
        versions.push(Version { penalty: @queue.penalty, lines })
      }
      :out_of_budget => return :out_of_budget(versions)
    }
  }

  if versions.is_empty() { :nothing_fits } else { :found(versions) }
}

// The first forecast takes time in proportion to the copy, which is enough to make it exact unless
// the penalties add up to thousands. If the search drags on, sharper ones take about as long as it
// has. They aren't counted as steps, but the budget limits them too.
fn Machine.review_forecast(edit self) {
  size = @code.ops.size + @code.words.list.size
  effort = max(@steps, 2 * size)
  (work, max_bytes) = (min(16 * effort, @budget / 4), min(forecast_bytes_each * size, 16 * @budget))
  coarse = if @forecast is some(forecast) { forecast.shift() } else { Int.max_value() }
  if Forecast.new(@code, @grids, work, max_bytes, coarse) is some(sharper) {
    @forecast = take sharper
  }

  @next_review = 4 * effort
}

// Runs the cheapest branch for as long as it stays the cheapest.
simd fn Machine.advance(edit self, start: Branch) -> Stop {
  cost = @queue.penalty
  var branch = start, is_first = true
  while @steps < @budget {
    invariant @queue.penalty == cost

    @steps += 1
    if is_first or (@forecast is some(forecast) and forecast.is_new_passage(branch.at)) {
      least = @aim(branch)
      if least > cost {
        @suspend(branch, Edge { to: branch.at }, least)
        return :waiting
      }

      if is_first { @outputs.resume(edit branch.output) }
      is_first = false
    }

    op = @code.ops[branch.at]
    if not op.run.is_empty() and not @set(edit branch, op.run) { return :dead }
    if op.run.ends_word or op.ends_line { branch.open_width = no_word }
    if op.ends_line { branch.pen = branch.pen.end_line() }

    match op.action {
      :jump => {}
      :fork => {
        if @fruitless_turns >= patience and not @admit(branch) { return :dead }

        (next, other) = @weigh(branch, op, cost)
        if next > cost and other == cost {
          @suspend(branch, op.next, next, is_ahead: true)
          branch.follow(op.other)
          continue
        }

        // A fork wins ties against those that its branch made earlier, so the last goes first.
        @suspend(branch, op.other, other)
        if next > cost {
          @suspend(branch, op.next, next)
          return :waiting
        }
      }
      :enter => {
        branch.stack = @frames.push(Frame { below: branch.stack, setting: branch.setting })
        branch.setting = op.operand
      }
      :leave => {
        frame = @frames.top(branch.stack)
        (branch.stack, branch.setting) = (frame.below, frame.setting)
      }
      :call => panic("the fields have been filled in")
      :accept => {
        // Otherwise this version has been held back, and a worse one may have taken its place.
        if cost != branch.paid { panic("a version's forecast was too high") }

        // The room that's left no longer matters, so this drops just the repeated wordings.
        branch.pen = Pen {}
        return if @admit(branch) { :accepted(branch.output) } else { :dead }
      }
    }

    branch.follow(op.next)
  }

  :out_of_budget
}

// Returns the least that a branch will cost.
inline fn Machine.aim(edit self, branch: Branch) -> Int {
  if edit @forecast is some(forecast) {
    return forecast.aim(branch.at, branch.place(), branch.paid, edit @steps)
  }

  branch.paid
}

// Returns what a branch costs by each edge of its fork, which is no less than it does now.
inline fn Machine.weigh(edit self, branch: Branch, op: Op, cost: Int) -> (Int, Int) {
  claim result.0 >= cost and result.1 >= cost

  if edit @forecast is some(forecast) {
    return forecast.weigh(branch.at, op, branch.place(), branch.paid, cost, edit @steps)
  }

  (max(branch.paid + op.next.penalty, cost), max(branch.paid + op.other.penalty, cost))
}

inline fn Branch.place(self) -> Place {
  Place { setting: @setting, pen: @pen, line_count: @output.line_count }
}

inline fn Branch.follow(edit self, edge: Edge) { (@at, @paid) = (edge.to, @paid + edge.penalty) }

// Leaves a branch that takes this edge to wait for its turn, unless it can't fit.
inline fn Machine.suspend(
  edit self,
  branch: Branch,
  edge: Edge,
  cost: Int,
  is_ahead: Bool = false,
) {
  proved require cost >= @queue.penalty + Int(is_ahead)
  claim @queue.penalty == old @queue.penalty

  if cost == hopeless { return }

  fork = Branch { ..branch, at: edge.to, paid: branch.paid + edge.penalty }
  @steps += 1
  @queue.push(cost, fork, is_ahead)
}

// Returns whether a branch could still lead to one of the best versions, given those before it.
fn Machine.admit(edit self, branch: Branch) -> Bool {
  spec earlier = (old self).seen.at((old self).state_of(branch))

  // Whatever could follow a branch that's dropped can follow those it's dropped for, by
  // `a_lead_lasts`. Either one of them has its wording, or there's one for each version.
  claim if not result {
    earlier.size == @count and (every other in earlier { @is_ahead(other, branch) })
      or any other in earlier {
        @is_ahead(other, branch) and @outputs.compare(other.output, branch.output).is_same
      }
  }

  state = @state_of(branch)
  prove every other in earlier {
    if other.pen.is_no_further_than(branch.pen) { @is_ahead(other, branch) }
  } by {
    order_within_a_phase_is_by_room(other.pen, branch.pen, @grids[branch.setting])
  }

  @seen.admit(state, branch.pen, branch.output, @outputs, edit @steps)
}

inline fn Machine.state_of(self, branch: Branch) -> State {
  Branch { at, setting, stack, pen, open_width, .. } = branch
  (phase, unpaid) = (pen.phase(@grids[setting]), @queue.penalty - branch.paid)
  State { at, setting, stack, phase, open_width, unpaid }
}

// Whether one that arrived in a branch's state leads it.
spec fn Machine.is_ahead(self, arrival: Arrival, branch: Branch) -> Bool {
  if branch.setting >= @grids.size { return false }

  (grid, own) = (@grids[branch.setting], branch.progress())
  other = Progress { ..own, pen: arrival.pen }
  if own.is_on(grid) and other.is_on(grid) { other.leads(own, grid) }
}

spec fn Branch.progress(self) -> Progress {
  Progress { pen: @pen, open_width: @open_width, line_count: @output.line_count }
}

spec fn Machine.can_set(self, branch: Branch, run: Run) -> Bool {
  branch.setting < @grids.size
    and branch.progress().is_on(@grids[branch.setting])
    and @grids[branch.setting].gap_width == @code.words.gap_width
    and @code.words.has(run)
    and not run.is_empty()
}

// Sets a run that isn't empty. Returns false if it doesn't fit.
inline fn Machine.set(edit self, edit branch: Branch, run: Run) -> Bool {
  // Taking several words at once changes nothing.
  claim if (old self).can_set(old branch, run) {
    (old branch).progress().after_words(@code.words.of(run), run.is_joined, @grids[branch.setting])
      == if result { some(branch.progress()) } else { none }
  }

  (grid, size) = (@grids[branch.setting], @program.settings[branch.setting])
  (first, last) = (@code.words.list[run.first], @code.words.list[run.end - 1])
  is_joined = run.is_joined and branch.open_width != no_word

  // The words take time and memory even if they don't all fit.
  @steps += max(Int(run.end - run.first) - 1, Int(last.end - first.start) / 64)

  // This takes a place in the words' text to the same place in the output.
  shift = Int(branch.output.size) - Int(first.start) - Int(is_joined)

  var word = Int(run.first)
  if is_joined {
    pen = branch.pen.after_piece(branch.open_width, first.width, grid) else return false
    branch.move(pen, edit @outputs, branch.open_start, size)
    branch.open_width += first.width
    word += 1
  }

  spec start = branch.progress()
  spec rest = if word < run.end { @code.words.list[word..run.end] } else { [] }
  spec is_settable = (old self).can_set(old branch, run)
  prove if is_settable {
    start.is_on(grid)
      and start.after_words(rest, false, grid)
        == (old branch).progress().after_words(@code.words.of(run), run.is_joined, grid)
  }

  if word < run.end {
    proof words_that_fit_stay_on_the_line(start, rest, grid)
    width = if is_joined { run.width - first.width - grid.gap_width } else { run.width }
    if branch.pen.on_same_line(width, grid) is some(pen) {
      branch.pen = pen
    } else {
      for done, next in @code.words.list[word..run.end] {
        spec last_width = if done == 0 { start.open_width } else { rest[done - 1].width }

        invariant branch.setting == old branch.setting
        invariant start.after_words(rest, false, grid)
          == Progress { ..branch.progress(), open_width: last_width }.after_words(
            rest[done..],
            false,
            grid,
          )

        pen = branch.pen.after(next.width, grid) else return false
        branch.move(pen, edit @outputs, u32(next.start + shift), size)
      }
    }

    (branch.open_width, branch.open_start) = (last.width, u32(last.start + shift))
  }

  @outputs.write(edit branch.output, @code.words, run, is_joined, size)
  true
}

// Moves the pen past the word that starts at this byte of the output.
inline fn Branch.move(edit self, pen: Pen, edit outputs: Outputs, start: u32, size: u32) {
  if pen.bottom != @pen.bottom { outputs.start_line(edit @output, start, size) }
  @pen = pen
}
