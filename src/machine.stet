// Runs a program, always advancing the branch that has paid the least.
import ./bytecode { Address, Program }
import ./frames { Frame, Frames, Stack, first_stack }
import ./layout { Grid, Pen, Space }
import ./output { Output, Outputs, SetWord, no_output }
import ./queue { Queue }
import ./seen { Seen, State }
import ./version { Line, Outcome, Version }
import ./words { Word, no_word }

// A step adds at most one entry to each of the machine's tables, which have 32-bit indexes.
pub type Budget = Int where 0 <= it <= 4_000_000_000

pub type Count = Int where it >= 1

// All that a fork has to copy. The queue keeps its penalty.
type Branch {
  next: Address = 0,
  stack: Stack = first_stack,
  output: Output = no_output,
  open_word: Word = no_word,
  pen: Pen = Pen {},
}

// Why a branch stopped running.
type Stop = waiting | dead | accepted(Output) | out_of_budget

pub type Machine {
  program: Program,
  count: Count,
  budget: Budget,
  grids: List<Grid>,  // There's one for each of the program's type sizes.
  queue: Queue<Branch> = Queue.new(),
  frames: Frames = Frames.new(),
  outputs: Outputs = Outputs.new(),
  seen: Seen,
  pub readonly steps: Int = 0,
}

pub fn Machine.new(take program: Program, space: Space, count: Count, budget: Budget) -> Machine {
  units_per_em = program.font.units_per_em
  grids = program.sizes.map(size => Grid.new(space, size, units_per_em, program.gap_width))
  var machine = Machine { program, count, budget, grids, seen: Seen.new(count) }
  machine.queue.push(0, Branch {})
  machine
}

pub fn Machine.run(edit self) -> Outcome {
  var versions = List<Version>()
  while versions.size < @count {
    branch = @queue.pop() else break
    match @advance(branch) {
      :waiting => {}
      :dead => @outputs.drop_unshared()
      :accepted(output) => versions.push(Version { penalty: @queue.penalty, lines: @lines(output) })
      :out_of_budget => return :out_of_budget(versions)
    }
  }

  if versions.is_empty() { :nothing_fits } else { :found(versions) }
}

// Runs the cheapest branch for as long as it stays the cheapest.
fn Machine.advance(edit self, start: Branch) -> Stop {
  var branch = start
  while @steps < @budget {
    @steps += 1
    op = @program.code[branch.next]
    branch.next += 1

    match op {
      :word(word) => {
        if not @end_word(edit branch) { return :dead }
        branch.open_word = word
      }
      :join(word) => branch.open_word = @program.words.join(branch.open_word, word, edit @steps)
      :space => if not @end_word(edit branch) { return :dead }
      :line_break => {
        if not @end_word(edit branch) { return :dead }
        branch.pen = branch.pen.end_line()
      }
      :fork(target, penalty) => @suspend(Branch { ..branch, next: target }, penalty)
      :pay(penalty) => {
        @suspend(branch, penalty)
        return :waiting
      }
      :jump(target) => branch.next = target
      :enter(size) => branch.stack = @frames.push(Frame { below: branch.stack, size })
      :leave => branch.stack = @frames.top(branch.stack).below
      :call(field) => {
        size = @frames.top(branch.stack).size
        branch.stack = @frames.push(Frame { below: branch.stack, size, return_to: branch.next })
        branch.next = @program.routines[field]
      }
      :finish => {
        frame = @frames.top(branch.stack)
        branch.stack = frame.below
        branch.next = frame.return_to
      }
      :merge => if not @admit(branch) { return :dead }
      :accept => {
        if not @end_word(edit branch) { return :dead }

        // The room that's left no longer matters, so this drops just the repeated wordings.
        branch.pen = Pen {}
        return if @admit(branch) { :accepted(branch.output) } else { :dead }
      }
    }
  }

  :out_of_budget
}

fn Machine.suspend(edit self, branch: Branch, penalty: u32) {
  @outputs.share()
  @queue.push(penalty, branch)
}

// Returns whether a branch could still lead to one of the best versions, given those before it.
fn Machine.admit(edit self, branch: Branch) -> Bool {
  phase = branch.pen.phase(@grids[@frames.top(branch.stack).size])
  state = State { next: branch.next, stack: branch.stack, open_word: branch.open_word, phase }
  if not @seen.admit(state, branch.pen, branch.output, @outputs, edit @steps) { return false }

  @outputs.share()
  true
}

// Sets the branch's open word, if it has one. Returns false if the word doesn't fit.
inline fn Machine.end_word(edit self, edit branch: Branch) -> Bool {
  word = branch.open_word
  if word == no_word { return true }

  size = @frames.top(branch.stack).size
  pen = branch.pen.after(@program.words.width(word), @grids[size]) else return false
  set = SetWord { word, size, starts_line: pen.bottom != branch.pen.bottom }
  branch = Branch { ..branch, output: @outputs.append(branch.output, set), open_word: no_word, pen }
  true
}

fn Machine.lines(self, output: Output) -> List<Line> {
  var lines = List<Line>()
  for set in @outputs.list(output) {
    spelling = @program.words.spelling(set.word)
    if set.starts_line {
      lines.push(Line { text: spelling, size: @program.sizes.key_at(set.size) })
    } else {
      lines[lines.size - 1].text.add(" {spelling}")
    }
  }

  lines
}
