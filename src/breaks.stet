// Head office's marks say where lines may end, but that also depends on the choices and the details
// around them. It's settled in the code, so the search needs to know nothing of the marks.
import ./bytecode { Address, Code, Marks, Op }
import ./font { Font, MissingGlyph }
import ./letters { begins_with_letter, ends_with_letter }
import ./words { Run, Words }

// What a branch last printed. A `hyphen` is a breakable one that follows a letter.
type Last = space | letter | hyphen | other

// All that the marks need to know of how a branch got to an instruction. It `is_held` from a kept
// part's first character to that part's end. A space is then put off, until it's known whether the
// part prints any more.
data Context { last: Last = :space, is_held: Bool = false }

const context_count = 8

inline fn Context.number(self) -> Int { Int(@last) * 2 + Int(@is_held) }

inline fn Context.numbered(number: Int) -> Context {
  Context { last: Last.all[number / 2], is_held: number % 2 == 1 }
}

// Where an instruction has gone, for each context that it can be reached in.
type Entries = [Address; context_count]

// What a context can change about an instruction.
data Twin {
  next: Address,
  other: Address,
  joins_hyphen_to_letter: Bool,
  begins_with_kept_space: Bool,
  ends_word: Bool,
}

// Rewrites code whose fields have been filled in, so that its lines can end just where its marks
// allow. An instruction gets a twin for each context that changes it, or changes where it leads.
// The choices keep their order and their penalties.
pub fn apply_marks(edit code: Code, font: Font) fails MissingGlyph {
  proved require code.is_well_formed()
  claim if succeeds { code.is_well_formed() }

  if code.ops.all(op => op.marks == Marks {}) { return }

  contexts = contexts_by_address(code)
  original = replace(edit code.ops, [])
  code.ops.reserve(original.size + 16)
  var moved = List.filled(original.size, [Address(0); context_count])
  for address, op in original {
    var previous: Twin? = none, entry: Address = 0
    for number in 0..context_count {
      if not contexts[address][number] { continue }

      // The `accept` has no marks and leads nowhere, so it has only one twin. With a second, the
      // machine wouldn't see that a version was repeated.
      context = Context.numbered(number)
      twin = context.twin_of(op, code.words, moved)
      if previous != twin {
        (previous, entry) = (twin, add_twin(edit code, op, twin, font))
      }

      moved[address][number] = if context.may_break_before(op.run, code.words) {
        code.add(Op { ..Op.jump_to(entry), allows_break: true })
      } else {
        entry
      }
    }
  }

  code.start.to = moved[code.start.to][Context {}.number()]
}

// Returns whether each instruction can be reached in each context.
fn contexts_by_address(code: Code) -> List<[Bool; context_count]> {
  var contexts = List.filled(code.ops.size, [false; context_count])
  contexts[code.start.to][Context {}.number()] = true
  for address, op in reverse code.ops {
    for number in 0..context_count {
      if not contexts[address][number] or op.action is :accept { continue }

      after = Context.numbered(number).after(op, code.words).number()
      contexts[op.next.to][after] = true
      if op.action is :fork { contexts[op.other.to][after] = true }
    }
  }

  contexts
}

inline fn Context.after(self, op: Op, words: Words) -> Context {
  Context { last: @last_after(op, words), is_held: @is_held_in(op) and not op.marks.ends_kept }
}

inline fn Context.is_held_in(self, op: Op) -> Bool {
  @is_held or (op.marks.is_kept and not op.run.is_empty())
}

inline fn Context.last_after(self, op: Op, words: Words) -> Last {
  if op.run.ends_word or op.ends_line { return :space }
  if op.run.is_empty() { return @last }

  wording = words.spelling(op.run.first, op.run.end)
  if op.marks.is_breakable and wording.strip_suffix("-") is some(start) {
    if ends_with_letter(start) or (start.is_empty() and @touches(:letter, op.run)) {
      return :hyphen
    }
  }

  if ends_with_letter(wording) { :letter } else { :other }
}

// Whether a run's first character comes straight after one of this kind.
inline fn Context.touches(self, last: Last, run: Run) -> Bool {
  @last == last and run.is_joined and not run.is_empty()
}

inline fn Context.may_break_before(self, run: Run, words: Words) -> Bool {
  not @is_held and @touches(:hyphen, run) and begins_with_letter(words.spelling(run.first, run.end))
}

inline fn Context.twin_of(self, op: Op, words: Words, moved: [Entries]) -> Twin {
  after = @after(op, words)
  Twin {
    next: if op.action is :accept { op.next.to } else { moved[op.next.to][after.number()] },
    other: if op.action is :fork { moved[op.other.to][after.number()] } else { op.other.to },
    joins_hyphen_to_letter: op.marks.is_breakable
      and @touches(:letter, op.run)
      and words.spelling(op.run.first, op.run.end).starts_with("-"),
    begins_with_kept_space: @is_held
      and not op.run.is_empty()
      and (@last is :space or not op.run.is_joined),
    ends_word: if @is_held_in(op) {
      op.marks.ends_kept and after.last is :space
    } else {
      op.run.ends_word
    },
  }
}

inline fn add_twin(edit code: Code, op: Op, twin: Twin, font: Font) -> Address fails MissingGlyph {
  proved require code.is_well_formed() and code.can_hold(op)
  claim code.builds_on(old code)

  var changed = op
  (changed.next.to, changed.other.to) = (twin.next, twin.other)
  (changed.run.ends_word, changed.marks.ends_kept) = (twin.ends_word, false)
  if op.run.is_empty() or op.marks == Marks {} {
    code.add(changed)
  } else if op.marks.is_kept {
    add_as_one_word(edit code, changed, twin.begins_with_kept_space, font)
  } else {
    add_in_pieces(edit code, changed, twin.joins_hyphen_to_letter, font)
  }
}

// Adds an instruction with its run as one word. A space at its start joins it to the word before.
fn add_as_one_word(edit code: Code, op: Op, begins_with_space: Bool, font: Font) -> Address
    fails MissingGlyph {
  proved require code.is_well_formed() and code.can_hold(op)
  claim code.builds_on(old code)

  wording =
    (if begins_with_space { " " } else { "" }) + code.words.spelling(op.run.first, op.run.end)
  word = code.words.add_unbroken(wording, font)
  is_joined = begins_with_space or op.run.is_joined
  code.add(Op { ..op, run: Run { ..word, is_joined, ends_word: op.run.ends_word } })
}

// Adds an instruction with its run cut after each hyphen that's between letters, and returns where
// it starts. Each piece but the last is set by a jump that allows a break.
fn add_in_pieces(edit code: Code, op: Op, follows_letter: Bool, font: Font) -> Address
    fails MissingGlyph {
  proved require code.is_well_formed() and code.can_hold(op)
  claim code.builds_on(old code)

  if not code.words.spelling(op.run.first, op.run.end).has('-') { return code.add(op) }

  wording = copy code.words.spelling(op.run.first, op.run.end)

  // `piece` is to set the wording up to `end`.
  var piece = op, end = wording.size
  for at in reverse 0..wording.size {
    if wording[at] == '-'
        and (if at == 0 { follows_letter } else { ends_with_letter(wording[..at]) })
        and begins_with_letter(wording[at + 1..]) {
      run = Run { ..code.words.add(wording[at + 1..end], font), ends_word: piece.run.ends_word }
      piece = Op { ..Op.jump_to(code.add(Op { ..piece, run })), allows_break: true }
      end = at + 1
    }
  }

  first = code.words.add(wording[..end], font)
  run = Run { ..first, is_joined: op.run.is_joined, ends_word: piece.run.ends_word }
  code.add(Op { ..piece, run })
}
