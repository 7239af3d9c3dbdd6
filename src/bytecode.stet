// The machine's instructions, and a program of them.
import ./abbreviation { Abbreviation }
import ./area { Area }
import ./font { Font }
import ./layout { TypeSize }
import ./words { Run, Words }

pub type Address = u32

// A way on from an instruction, and what it costs.
pub data Edge { to: Address = 0, penalty: Size = 0 }

// Each size that a `sized` part may be set in is a setting, and a part's settings are in a row. The
// copy outside any such part has setting 0.
pub type Setting = u32
pub data Scope { first: Setting = 0, count: u32 = 1 }

pub type Action =
  | jump    // Carries on at `next`.
  | fork    // Carries on at both `next` and `other`, which loses ties.
  | enter   // Pushes a frame, and changes to the setting `operand`. The line has been ended.
  | leave   // Pops that frame. The line has been ended again.
  | call    // Stands for the field `operand`, until that's been filled in.
  | accept  // What this branch has set is a version.

// An instruction sets a run of words, may end the line, and then acts. A branch dies if the words
// don't fit.
pub data Op {
  run: Run = Run {},
  ends_line: Bool = false,
  action: Action = :jump,
  operand: u32 = 0,
  scope: Scope = Scope {},  // This is where an `enter` or a `leave` comes from.
  next: Edge = Edge {},
  other: Edge = Edge {},
}

pub fn Op.jump_to(to: Address) -> Op { Op { next: Edge { to } } }

// Code is written from its end back to its start, so every edge leads to a lower address. A branch
// starts at `start`, in setting 0.
pub data Code { ops: List<Op> = [], words: Words, start: Edge = Edge {} }

pub data Field { name: Text, abbreviations: List<Abbreviation> = [] }

pub data Program {
  code: Code,
  sizes: Set<TypeSize>,
  settings: List<u32>,  // Each is a position in `sizes`.
  font: Font,
  fields: Set<Field>,
  area: Area,
}

// Adds an instruction, unless it's only a jump, and returns the address that has its effect.
pub fn Code.add(edit self, op: Op) -> Address {
  if op.action is :jump and op.run.is_empty() and not op.run.ends_word and not op.ends_line {
    return op.next.to
  }

  @ops.push(op)
  u32(@ops.size - 1)
}

// Returns an instruction that chooses among alternatives, and the penalty that they all share,
// which it leaves to be paid earlier. If there are more than two, it leads to forks for the rest.
pub fn Code.choice(edit self, alternatives: [Edge]) -> (Op, Int) {
  require not alternatives.is_empty()

  last = alternatives[alternatives.size - 1]
  var op = Op.jump_to(last.to), shared = last.penalty
  for alternative in reverse alternatives[..alternatives.size - 1] {
    least = min(alternative.penalty, shared)
    next = Edge { to: alternative.to, penalty: alternative.penalty - least }
    op = Op { action: :fork, next, other: Edge { to: @add(op), penalty: shared - least } }
    shared = least
  }

  (op, shared)
}
