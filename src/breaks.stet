// Head office's marks say where lines may end, but that also depends on the choices and the details
// around them. It's settled in the code, so the search needs to know nothing of the marks.
import ./bytecode { Address, Code, Marks, Op }
import ./font { Font, MissingGlyph }
import ./letters { begins_with_letter, ends_with_letter }
import ./rewrite { Entries, approaches_by_address, redirect, rewrite }
import ./words { Run, Words }

// What a branch last printed. A `hyphen` is a breakable one that follows a letter.
type Last = space | letter | hyphen | other

// All that the marks need to know of how a branch got to an instruction. It `is_held` from a kept
// part's first character to that part's end. A space is then put off, until it's known whether the
// part prints any more.
data Approach { last: Last = :space, is_held: Bool = false }

const approach_count = 8

inline fn Approach.number(self) -> Int { Int(@last) * 2 + Int(@is_held) }

inline fn Approach.numbered(number: Int) -> Approach {
  Approach { last: Last.all[number / 2], is_held: number % 2 == 1 }
}

// An instruction as one approach changes it, and what's still to be done to its words.
data Twin { op: Op, joins_hyphen_to_letter: Bool, begins_with_kept_space: Bool }

// Rewrites code whose fields have been filled in, so that its lines can end just where its marks
// allow. An instruction gets a twin for each approach that changes it, or changes where it leads.
// The choices keep their order and their penalties.
pub fn apply_marks(edit code: Code, font: Font) fails MissingGlyph {
  proved require code.is_well_formed()
  claim if succeeds { code.is_well_formed() }

  if code.ops.all(op => op.marks == Marks {}) { return }

  approaches = approaches_by_address<approach_count>(code, (op, number) => {
    Approach.numbered(number).after(op, code.words).number()
  })

  original = replace(edit code.ops, [])
  rewrite<approach_count>(edit code, original, (edit marked, address, op, moved) => {
    add_twins(edit marked, op, approaches[address], moved, font)
  })
}

inline fn add_twins(
  edit code: Code,
  op: Op,
  is_reached: [Bool; approach_count],
  moved: [Entries<approach_count>],
  font: Font,
) -> Entries<approach_count> fails MissingGlyph {
  proved require code.is_well_formed() and code.can_hold(op)
  claim code.builds_on(old code)

  var entries = [Address(0); approach_count], previous: Twin? = none, entry: Address = 0
  for number in 0..approach_count {
    if not is_reached[number] { continue }

    // The `accept` has no marks and leads nowhere, so it has only one twin. With a second, the
    // machine wouldn't see that a version was repeated.
    approach = Approach.numbered(number)
    twin = approach.twin_of(op, code.words, moved)
    if previous != twin { (previous, entry) = (twin, add_twin(edit code, twin, font)) }

    entries[number] = if approach.may_break_before(op.run, code.words) {
      code.add(Op { ..Op.jump_to(entry), allows_break: true })
    } else {
      entry
    }
  }

  entries
}

inline fn Approach.after(self, op: Op, words: Words) -> Approach {
  Approach { last: @last_after(op, words), is_held: @is_held_in(op) and not op.marks.ends_kept }
}

inline fn Approach.is_held_in(self, op: Op) -> Bool {
  @is_held or (op.marks.is_kept and not op.run.is_empty())
}

inline fn Approach.last_after(self, op: Op, words: Words) -> Last {
  if op.run.ends_word or op.ends_line { return :space }
  if op.run.is_empty() { return @last }

  wording = words.spelling(op.run.first, op.run.end)
  if op.marks.is_breakable and wording.strip_suffix("-") is some(start) {
    if ends_with_letter(start) or (start.is_empty() and @touches(:letter, op.run)) {
      return :hyphen
    }
  }

  if ends_with_letter(wording) { :letter } else { :other }
}

// Whether a run's first character comes straight after one of this kind.
inline fn Approach.touches(self, last: Last, run: Run) -> Bool {
  @last == last and run.is_joined and not run.is_empty()
}

inline fn Approach.may_break_before(self, run: Run, words: Words) -> Bool {
  not @is_held and @touches(:hyphen, run) and begins_with_letter(words.spelling(run.first, run.end))
}

inline fn Approach.twin_of(self, op: Op, words: Words, moved: [Entries<approach_count>]) -> Twin {
  after = @after(op, words)
  var changed = op
  redirect(edit changed, moved, after.number())
  changed.marks.ends_kept = false
  if @is_held_in(op) {
    changed.run.ends_word = op.marks.ends_kept and after.last is :space
  }

  Twin {
    op: changed,
    joins_hyphen_to_letter: op.marks.is_breakable
      and @touches(:letter, op.run)
      and words.spelling(op.run.first, op.run.end).starts_with("-"),
    begins_with_kept_space: @is_held
      and not op.run.is_empty()
      and (@last is :space or not op.run.is_joined),
  }
}

inline fn add_twin(edit code: Code, twin: Twin, font: Font) -> Address fails MissingGlyph {
  proved require code.is_well_formed() and code.can_hold(twin.op)
  claim code.builds_on(old code)

  op = twin.op
  if op.run.is_empty() or op.marks == Marks {} {
    code.add(op)
  } else if op.marks.is_kept {
    add_as_one_word(edit code, op, twin.begins_with_kept_space, font)
  } else {
    add_in_pieces(edit code, op, twin.joins_hyphen_to_letter, font)
  }
}

// Adds an instruction with its run as one word. A space at its start joins it to the word before.
fn add_as_one_word(edit code: Code, op: Op, begins_with_space: Bool, font: Font) -> Address
    fails MissingGlyph {
  proved require code.is_well_formed() and code.can_hold(op)
  claim code.builds_on(old code)

  wording =
    (if begins_with_space { " " } else { "" }) + code.words.spelling(op.run.first, op.run.end)
  word = code.words.add_unbroken(wording, font)
  is_joined = begins_with_space or op.run.is_joined
  code.add(Op { ..op, run: Run { ..word, is_joined, ends_word: op.run.ends_word } })
}

// Adds an instruction with its run cut after each hyphen that's between letters, and returns where
// it starts. Each piece but the last is set by a jump that allows a break.
fn add_in_pieces(edit code: Code, op: Op, follows_letter: Bool, font: Font) -> Address
    fails MissingGlyph {
  proved require code.is_well_formed() and code.can_hold(op)
  claim code.builds_on(old code)

  if not code.words.spelling(op.run.first, op.run.end).has('-') { return code.add(op) }

  wording = copy code.words.spelling(op.run.first, op.run.end)

  // `piece` is to set the wording up to `end`.
  var piece = op, end = wording.size
  for at in reverse 0..wording.size {
    if wording[at] == '-'
        and (if at == 0 { follows_letter } else { ends_with_letter(wording[..at]) })
        and begins_with_letter(wording[at + 1..]) {
      run = Run { ..code.words.add(wording[at + 1..end], font), ends_word: piece.run.ends_word }
      piece = Op { ..Op.jump_to(code.add(Op { ..piece, run })), allows_break: true }
      end = at + 1
    }
  }

  first = code.words.add(wording[..end], font)
  run = Run { ..first, is_joined: op.run.is_joined, ends_word: piece.run.ends_word }
  code.add(Op { ..piece, run })
}
