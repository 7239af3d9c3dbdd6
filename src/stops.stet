// Where wording that ends in a full stop is joined by wording that begins with one, they share it.
// That's settled in the code, so the search and its forecast see just the words that are printed.
import ./bytecode { Address, Code, Op }
import ./font { Font, MissingGlyph }
import ./rewrite { Entries, approaches_by_address, redirect, rewrite }
import ./words { Run, Words }

pub fn join_onto(edit wording: Text, more: Str) {
  wording.add(if wording.ends_with(".") { more.trim_prefix(".") } else { more })
}

// A branch approaches an instruction `after_stop` if its open word ends in one.
const usual = 0
const after_stop = 1
const approach_count = 2

// Rewrites code whose fields have been filled in, so that stops are shared between its instructions
// too. One that begins with a stop gets a twin without it, and so do the wordless ones that lead
// there. The choices keep their order and their penalties.
pub fn share_stops(edit code: Code, font: Font) fails MissingGlyph {
  proved require code.is_well_formed()
  claim if succeeds { code.is_well_formed() }

  if not code.ops.any(op => begins_with_stop(op.run, code.words)) { return }

  var can_meet = false
  approaches = approaches_by_address<approach_count>(code, (op, approach) => {
    if approach == after_stop and begins_with_stop(op.run, code.words) { can_meet = true }
    approach_after(op, approach, code.words)
  })

  if not can_meet { return }

  original = replace(edit code.ops, [])
  rewrite<approach_count>(edit code, original, (edit shared, address, op, moved) => {
    add_twins(edit shared, op, approaches[address][after_stop], moved, font)
  })
}

fn begins_with_stop(run: Run, words: Words) -> Bool {
  run.is_joined and not run.is_empty() and words.first_byte(run) == '.'
}

inline fn approach_after(op: Op, approach: Int, words: Words) -> Int {
  if op.ends_line or op.run.ends_word { return usual }
  if op.run.is_empty() { return approach }
  if words.last_byte(op.run) == '.' { after_stop } else { usual }
}

inline fn add_twins(
  edit code: Code,
  op: Op,
  may_follow_stop: Bool,
  moved: [Entries<approach_count>],
  font: Font,
) -> Entries<approach_count> fails MissingGlyph {
  proved require code.is_well_formed() and code.can_hold(op)
  claim code.builds_on(old code)

  var onward = op
  redirect(edit onward, moved, approach_after(op, usual, code.words))
  if not may_follow_stop { return [code.push(onward); approach_count] }
  if begins_with_stop(op.run, code.words) {
    return add_with_and_without_stop(edit code, onward, font)
  }

  var twin = op
  redirect(edit twin, moved, approach_after(op, after_stop, code.words))
  entry = code.push(onward)
  [entry, if twin == onward { entry } else { code.push(twin) }]
}

// The twins only set words, and then go to one instruction that acts. With a second `accept`, the
// machine wouldn't see that a version was repeated.
fn add_with_and_without_stop(edit code: Code, op: Op, font: Font) -> Entries<approach_count>
    fails MissingGlyph {
  proved require code.is_well_formed() and code.can_hold(op)
  claim code.builds_on(old code)

  wording = copy code.words.spelling(op.run.first, op.run.end).trim_prefix(".")
  rest = if op.marks.is_kept {
    code.words.add_unbroken(wording, font)
  } else {
    code.words.add(wording, font)
  }

  jump = Op.jump_to(code.add(Op { ..op, run: Run {} }))
  with_stop = code.add(Op { ..jump, run: op.run })
  without_stop = code.add(Op { ..jump, run: Run { ..rest, ends_word: op.run.ends_word } })
  [with_stop, without_stop]
}
