// Fills in an advertisement's fields with one coordinator's details. Just before a search, the code
// is copied, with each call replaced by the instructions that set its field. Only then is it known
// where lines may end, and which full stops can meet.
import ./abbreviation { Abbreviation, shorten }
import ./breaks { apply_marks }
import ./bytecode { Address, Code, Edge, Op, Program }
import ./font { Font, MissingGlyph }
import ./letters { capitals_of }
import ./part { Penalty }
import ./pasted { cleaned }
import ./stops { share_stops }
import ./words { Run, single_spaced }

// Each field's value, by its name.
pub type Details = Map<Text, Text>

// The copy has a field of this name, and the details lack it, or it's required and they leave it
// blank.
pub data MissingDetail { name: Text }

MissingDetail is Shown {
  fn text(self) -> Text { "the advertisement needs a value for \"{@name}\"" }
}

// Every use of a detail starts here, so that none sees it before it's been cleaned.
pub fn value_of(details: Details, name: Str) -> Text fails MissingDetail {
  cleaned(details.get(name) else fail MissingDetail { name })
}

pub fn filled_in(program: Program, details: Details) -> Code fails MissingDetail | MissingGlyph {
  proved require program.code.is_well_formed()
  claim if succeeds { result.is_well_formed() }

  var code = Code { words: program.code.words, nests: program.code.nests }
  code.ops.reserve(program.code.ops.size + 16)
  var values = List<Run>()
  values.reserve(program.fields.size)
  for field in program.fields {
    invariant code.ops.is_empty() and every run in values { code.words.has(run) }

    typed = value_of(details, field.name)
    values.push(
      if field.in_capitals {
        code.words.add(capitals_of(typed), program.font)
      } else {
        code.words.add(typed, program.font)
      }
    )
  }

  // Where each of the program's instructions has gone.
  var moved = List.filled(program.code.ops.size, Address(0))
  for address, op in program.code.ops {
    invariant every each in program.code.ops { code.can_hold(each) }

    next = moved[op.next.to]
    if op.action is :call {
      value = Run { ..values[op.operand], is_joined: op.run.is_joined, ends_word: false }
      field = program.fields.key_at(op.operand)
      typed: Text? = if field.in_capitals {
        single_spaced(value_of(details, field.name))
      } else {
        none
      }

      first = code.ops.size
      moved[address] = add_value(edit code, value, typed, field.abbreviations, program.font, next)
      for added in first..code.ops.size { code.ops[added].marks = op.marks }
    } else {
      moved[address] = u32(code.ops.size)
      code.ops.push(op)
      edit added = code.ops[code.ops.size - 1]
      (added.next.to, added.other.to) = (next, moved[op.other.to])
    }
  }

  code.start = Edge { ..program.code.start, to: moved[program.code.start.to] }
  apply_marks(edit code, program.font)
  share_stops(edit code, program.font)
  code
}

// A shorter way to write a value's words from `first` up to `end`.
type Detour { first: Size, end: Size, run: Run, penalty: Penalty }

// Adds the instructions that set a value and then go to `after`, and returns where they start.
// There's a choice at each word where abbreviations start. Each of those goes on to the first word
// that it doesn't replace, so they may overlap.
fn add_value(
  edit code: Code,
  value: Run,
  typed: Str?,
  abbreviations: [Abbreviation],
  font: Font,
  after: Address,
) -> Address fails MissingGlyph {
  proved require code.is_well_formed() and code.words.has(value)
  claim if succeeds { code.is_well_formed() }
  claim if succeeds {
    every run: Run {
      if (old code).words.has(run) { code.words.has(run) }
    }
  }

  detours = find_detours(edit code, value, typed, abbreviations, font)
  if detours.is_empty() { return code.add(Op { ..Op.jump_to(after), run: value }) }

  // An instruction starts at each word that a detour goes on to. These count from the value's
  // first.
  start = Int(value.first)
  var entries = List<Address?>.filled(Int(value.end) - start + 1, none)
  for detour in detours { entries[detour.end - start] = after }

  // `op` is to set the words up to `end`, and then act.
  var op = Op.jump_to(after), end = Int(value.end), detours_left = detours.size
  for word in reverse start..Int(value.end) {
    is_joined = word == start and value.is_joined
    first_detour = detours[..detours_left].partition_point(detour => detour.first < word)
    if first_detour < detours_left {
      full = code.add(Op { ..op, run: Run { ..code.words.run(word, end), is_joined } })
      var alternatives: List<Edge> = [Edge { to: full }]
      for detour in detours[first_detour..detours_left] {
        next = entries[detour.end - start] else panic("the word was marked as an entry")
        short = code.add(Op { ..Op.jump_to(next), run: Run { ..detour.run, is_joined } })
        alternatives.push(Edge { to: short, penalty: detour.penalty })
      }

      (op, end, detours_left) = (code.choice(alternatives).0, word, first_detour)
    }

    if word == start or entries[word - start] is not none {
      entry = code.add(Op { ..op, run: Run { ..code.words.run(word, end), is_joined } })
      entries[word - start] = entry
      (op, end) = (Op.jump_to(entry), word)
    }
  }

  op.next.to
}

// Returns each way to shorten the value, in the order of its words and then of the abbreviations.
// If the value has been put in capitals, they match `typed`, which has its words as they were.
fn find_detours(
  edit code: Code,
  value: Run,
  typed: Str?,
  abbreviations: [Abbreviation],
  font: Font,
) -> List<Detour> fails MissingGlyph {
  claim code.ops == old code.ops and every run: Run {
    if (old code).words.has(run) { code.words.has(run) }
  }

  claim if succeeds {
    every detour in result { code.words.has(detour.run) }
  }

  var detours = List<Detour>(), typed_rest = typed
  for first in Int(value.first)..Int(value.end) {
    for abbreviation in abbreviations {
      rest = typed_rest else code.words.spelling(first, value.end)
      shortening = shorten(rest, abbreviation) else continue
      run = code.words.add(shortening.text, font)
      detours.push(Detour {
        first,
        end: first + shortening.word_count,
        run,
        penalty: shortening.penalty,
      })
    }

    if typed_rest is some(rest) { typed_rest = rest.cut(' ').1 }
  }

  detours
}
