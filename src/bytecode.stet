// The machine's instructions, and a program of them.
import ./abbreviation { Abbreviation }
import ./area { Area }
import ./font { Font }
import ./layout { TypeSize }
import ./nesting { Nest }
import ./words { Run, Words }

pub type Address = u32

// A way on from an instruction, and what it costs.
pub data Edge { to: Address = 0, penalty: Size = 0 }

// Each size that a `sized` part may be set in is a setting, and a part's settings are in a row. The
// copy outside any such part has setting 0.
pub type Setting = u32
pub data Scope { first: Setting = 0, count: u32 = 1 }

pub type Action =
  | jump    // Carries on at `next`.
  | fork    // Carries on at both `next` and `other`, which loses ties.
  | enter   // Pushes a frame, and changes to the setting `operand`. It has to end the line.
  | leave   // Pops that frame. It has to end the line too.
  | call    // Stands for the field `operand`, until that's been filled in.
  | accept  // What this branch has set is a version.

// The marks that are around an instruction's words or field. Every way through a kept part ends at
// one instruction, which `ends_kept` unless another kept part is around that one.
pub data Marks { is_breakable: Bool = false, is_kept: Bool = false, ends_kept: Bool = false }

// An instruction sets a run of words, may end the line, and then acts. A branch dies if the words
// don't fit.
pub data Op {
  run: Run = Run {},
  ends_line: Bool = false,
  allows_break: Bool = false,  // The line may end after the run, though the word carries on.
  marks: Marks = Marks {},     // These are applied before a search, and the machine ignores them.
  action: Action = :jump,
  operand: u32 = 0,
  scope: Scope = Scope {},  // This is where an `enter` or a `leave` comes from.
  next: Edge = Edge {},
  other: Edge = Edge {},
}

pub fn Op.jump_to(to: Address) -> Op { Op { next: Edge { to } } }

// Whether a line may end after an instruction's words, whatever follows them.
pub inline fn Op.lets_line_end(self) -> Bool { @run.ends_word or @ends_line or @allows_break }

// Code is written from its end back to its start, so every edge leads to a lower address. A branch
// starts at `start`, in setting 0. There's a nest for each setting.
pub data Code { ops: List<Op> = [], words: Words, start: Edge = Edge {}, nests: List<Nest> = [] }

// What the machine's proofs need of an instruction.
pub spec fn Code.can_hold(self, op: Op) -> Bool {
  @words.has(op.run) and (op.ends_line or op.action is not :enter | :leave)
}

pub spec fn Code.is_well_formed(self) -> Bool {
  every op in @ops { @can_hold(op) }
}

// Whether code is still well formed after more has been added, and can hold whatever it could.
pub spec fn Code.builds_on(self, earlier: Code) -> Bool {
  @is_well_formed() and @words.keeps_the_runs_of(earlier.words)
}

// If a field is `in_capitals`, the short forms of its abbreviations already are.
pub data Field { name: Text, abbreviations: List<Abbreviation> = [], in_capitals: Bool = false }

// A position in a program's `sizes`.
pub type TypeSizeId = u32

pub data Program {
  code: Code,
  sizes: Set<TypeSize>,
  settings: List<TypeSizeId>,
  font: Font,
  fields: Set<Field>,
  area: Area,
}

// Adds an instruction, unless it's only a jump, and returns the address that has its effect.
pub fn Code.add(edit self, op: Op) -> Address {
  proved require @is_well_formed() and @can_hold(op)
  claim @is_well_formed() and identical(@words, old @words)

  if op.action is :jump
      and op.run.is_empty()
      and not op.lets_line_end()
      and not op.marks.ends_kept {
    return op.next.to
  }

  @push(op)
}

// Adds an instruction as it is, and returns its address.
pub inline fn Code.push(edit self, op: Op) -> Address {
  @ops.push(op)
  u32(@ops.size - 1)
}

// Returns an instruction that chooses among alternatives, and the penalty that they all share,
// which it leaves to be paid earlier. If there are more than two, it leads to forks for the rest.
pub fn Code.choice(edit self, alternatives: [Edge]) -> (Op, Size) {
  require not alternatives.is_empty()
  proved require @is_well_formed()
  claim @is_well_formed()
    and identical(@words, old @words)
    and result.0.action is :jump | :fork
    and result.0.run == Run {}

  last = alternatives[alternatives.size - 1]
  var op = Op.jump_to(last.to), shared: Size = last.penalty
  for alternative in reverse alternatives[..alternatives.size - 1] {
    least = min(alternative.penalty, shared)
    next = Edge { to: alternative.to, penalty: alternative.penalty - least }
    op = Op { action: :fork, next, other: Edge { to: @add(op), penalty: shared - least } }
    shared = least
  }

  (op, shared)
}
