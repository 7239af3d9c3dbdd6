// What's shared by the passes that get code ready for a search: filling in the details, applying
// the marks and sharing full stops.
//
// What an instruction should do may depend on a branch's approach to it, such as whether it has
// just printed a full stop. A pass that tells `n` approaches apart numbers them from 0, which is
// the one that a branch starts with. It gives an instruction a twin for each that makes a
// difference.
import ./bytecode { Address, Code, Op }

// A pass seldom adds more instructions than this, so room for them saves moving the list.
const spare_ops = 16

// Where an instruction has gone, for each approach.
pub type Entries<n> = [Address; n]

// Returns whether each instruction can be reached by each approach. `after` is called for each such
// pair, and gives the approach that the branch leaves with.
pub inline fn approaches_by_address<n>(code: Code, after: fn(Op, Int) -> Int) -> List<[Bool; n]> {
  var approaches = List.filled(code.ops.size, [false; n])
  approaches[code.start.to][0] = true
  for address, op in reverse code.ops {
    for approach in 0..n {
      if not approaches[address][approach] { continue }

      next = after(op, approach)
      if op.action is not :accept { approaches[op.next.to][next] = true }
      if op.action is :fork { approaches[op.other.to][next] = true }
    }
  }

  approaches
}

// Fills empty code with what `add` makes of each original instruction, and moves its start to
// match. `add` gets an instruction's address, the instruction, and the entries of those below it.
pub inline fn rewrite<n, E>(
  edit code: Code,
  original: [Op],
  add: fn(edit Code, Int, Op, [Entries<n>]) -> Entries<n> fails E,
) fails E {
  code.ops.reserve(original.size + spare_ops)
  var moved = List<Entries<n>>()
  moved.reserve(original.size)
  for address, op in original {
    entries = add(edit code, address, op, moved)
    moved.push(entries)
  }

  code.start.to = moved[code.start.to][0]
}

// Points an instruction's edges into the new code, for a branch that leaves it with this approach.
pub inline fn redirect<n>(edit op: Op, moved: [Entries<n>], approach: Int) {
  if op.action is not :accept { op.next.to = moved[op.next.to][approach] }
  if op.action is :fork { op.other.to = moved[op.other.to][approach] }
}
