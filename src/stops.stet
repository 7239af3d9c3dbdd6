// Where wording that ends in a full stop is joined by wording that begins with one, they share it.
// That's settled in the code, so the search and its forecast see just the words that are printed.
import ./bytecode { Address, Code, Op }
import ./font { Font, MissingGlyph }
import ./words { Run, Words }

pub fn join_onto(edit wording: Text, more: Str) {
  wording.add(if wording.ends_with(".") { more.trim_prefix(".") } else { more })
}

// Where an instruction has gone, for a branch whose open word ends in a stop and for any other.
type Entries { usual: Address, after_stop: Address }

fn Entries.for_branch(self, is_at_stop: Bool) -> Address {
  if is_at_stop { @after_stop } else { @usual }
}

// Rewrites code whose fields have been filled in, so that stops are shared between its instructions
// too. One that begins with a stop gets a twin without it, and so do the wordless ones that lead
// there. The choices keep their order and their penalties.
pub fn share_stops(edit code: Code, font: Font) fails MissingGlyph {
  proved require code.is_well_formed()
  claim if succeeds { code.is_well_formed() }

  may_follow_stop = ops_after_stops(code) else return
  original = replace(edit code.ops, [])
  code.ops.reserve(original.size + 16)
  var moved = List<Entries>()
  moved.reserve(original.size)
  for address, op in original {
    usual = redirected(op, moved, ends_at_stop(op, code.words, false))
    if may_follow_stop[address] and begins_with_stop(op.run, code.words) {
      moved.push(add_with_and_without_stop(edit code, usual, font))
    } else {
      first = Address(code.ops.size)
      code.ops.push(usual)
      if may_follow_stop[address] {
        twin = redirected(op, moved, ends_at_stop(op, code.words, true))
        if twin != usual { code.ops.push(twin) }
      }

      moved.push(Entries { usual: first, after_stop: Address(code.ops.size - 1) })
    }
  }

  code.start.to = moved[code.start.to].usual
}

// Returns whether each instruction can be reached just after a stop, or none if no stops can meet.
fn ops_after_stops(code: Code) -> List<Bool>? {
  var may_follow_stop = List.filled(code.ops.size, false), can_meet = false
  for address, op in reverse code.ops {
    if may_follow_stop[address] and begins_with_stop(op.run, code.words) { can_meet = true }
    if ends_at_stop(op, code.words, may_follow_stop[address]) {
      may_follow_stop[op.next.to] = true
      if op.action is :fork { may_follow_stop[op.other.to] = true }
    }
  }

  if can_meet { may_follow_stop } else { none }
}

fn begins_with_stop(run: Run, words: Words) -> Bool {
  run.is_joined and not run.is_empty() and words.spelling(run.first, run.end).starts_with(".")
}

// Whether an instruction leaves an open word that ends in a stop.
inline fn ends_at_stop(op: Op, words: Words, starts_at_stop: Bool) -> Bool {
  if op.ends_line or op.run.ends_word { return false }
  if op.run.is_empty() { return starts_at_stop }
  words.spelling(op.run.first, op.run.end).ends_with(".")
}

inline fn redirected(op: Op, moved: [Entries], is_at_stop: Bool) -> Op {
  var changed = op
  if op.action is not :accept { changed.next.to = moved[op.next.to].for_branch(is_at_stop) }
  if op.action is :fork { changed.other.to = moved[op.other.to].for_branch(is_at_stop) }
  changed
}

// The twins only set words, and then go to one instruction that acts. With a second `accept`, the
// machine wouldn't see that a version was repeated.
fn add_with_and_without_stop(edit code: Code, op: Op, font: Font) -> Entries fails MissingGlyph {
  proved require code.is_well_formed() and code.can_hold(op)
  claim code.builds_on(old code)

  wording = copy code.words.spelling(op.run.first, op.run.end).trim_prefix(".")
  rest = if op.marks.is_kept {
    code.words.add_unbroken(wording, font)
  } else {
    code.words.add(wording, font)
  }

  jump = Op.jump_to(code.add(Op { ..op, run: Run {} }))
  Entries {
    usual: code.add(Op { ..jump, run: op.run }),
    after_stop: code.add(Op { ..jump, run: Run { ..rest, ends_word: op.run.ends_word } }),
  }
}
