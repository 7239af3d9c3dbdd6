// Fills in an advertisement's fields with one coordinator's details. Just before a search, the code
// is copied, with each call replaced by the instructions that set its field. Only then is it known
// where lines may end, and which full stops can meet.
import ./abbreviation { Abbreviation, Shortening, shorten }
import ./breaks { apply_marks }
import ./bytecode { Address, Code, Edge, Field, Op, Program }
import ./font { Font, MissingGlyph }
import ./letters { as_printed }
import ./part { Penalty }
import ./pasted { cleaned }
import ./rewrite { redirect, rewrite }
import ./stops { share_stops }
import ./words { Run, Words, has_plain_gaps, single_spaced }

// Each field's value, by its name.
pub type Details = Map<Text, Text>

// The copy has a field of this name, and the details lack it, or it's required and they leave it
// blank.
pub data MissingDetail { name: Text }

MissingDetail is Shown {
  fn text(self) -> Text { "the advertisement needs a value for \"{@name}\"" }
}

// Every use of a detail starts here, so that none sees it before it's been cleaned.
pub fn detail_for(details: Details, name: Str) -> Text fails MissingDetail {
  cleaned(details.get(name) else fail MissingDetail { name })
}

pub fn filled_in(program: Program, details: Details) -> Code fails MissingDetail | MissingGlyph {
  proved require program.code.is_well_formed()
  claim if succeeds { result.is_well_formed() }

  var code = Code {
    words: program.code.words,
    start: program.code.start,
    nests: program.code.nests,
  }

  var values = List<Value>()
  values.reserve(program.fields.size)
  for field in program.fields {
    invariant code.ops.is_empty() and every value in values { code.words.has(value.run) }

    values.push(Value.new(field, detail_for(details, field.name), edit code.words, program.font))
  }

  rewrite<1>(edit code, program.code.ops, (edit filled, _, op, moved) => {
    if op.action is :call {
      return [add_value(edit filled, op, values[op.operand], moved[op.next.to][0], program.font)]
    }

    entry = filled.push(op)
    redirect(edit filled.ops[entry], moved, 0)
    [entry]
  })

  apply_marks(edit code, program.font)
  share_stops(edit code, program.font)
  code
}

// A detail as one field prints it, and each way in which that field may shorten it.
type Value { run: Run, detours: List<Detour> }

// What may be printed for a value's words from `first` up to `end`, counting from its first.
type Detour { first: Size, end: Size, text: Text, penalty: Penalty }

// Abbreviations match the detail as it was typed. Capitals never add or remove a gap, so its words
// have the same numbers once they're printed.
fn Value.new(field: Field, take detail: Text, edit words: Words, font: Font) -> Value
    fails MissingGlyph {
  typed = if has_plain_gaps(detail) { take detail } else { single_spaced(detail) }
  detours = find_detours(typed.trim(), field.abbreviations)
  Value { run: words.add(as_printed(typed, field.in_capitals), font), detours }
}

// Returns each way to shorten wording that has one space between its words, in the order of those
// and then of the abbreviations.
fn find_detours(wording: Str, abbreviations: [Abbreviation]) -> List<Detour> {
  if abbreviations.is_empty() { return [] }

  var detours = List<Detour>(), first = 0, at = 0
  for word in wording.bytes.split(' ') {
    rest = wording[at..]
    for abbreviation in abbreviations {
      Shortening { word_count, text, penalty } = shorten(rest, abbreviation) else continue
      detours.push(Detour { first, end: first + word_count, text, penalty })
    }

    (first, at) = (first + 1, at + word.size + 1)
  }

  detours
}

// Adds the instructions that set a value in place of a call and then go to `after`, and returns
// where they start. There's a choice at each word where detours start. Each of those goes on to the
// first word that it doesn't replace, so they may overlap.
fn add_value(edit code: Code, call: Op, value: Value, after: Address, font: Font) -> Address
    fails MissingGlyph {
  proved require code.is_well_formed() and code.words.has(value.run)
  claim code.builds_on(old code)

  whole = Run { ..value.run, is_joined: call.run.is_joined, ends_word: false }
  (detours, marks) = (value.detours[..], call.marks)
  if detours.is_empty() {
    return code.add(Op { ..Op.jump_to(after), run: whole, marks })
  }

  // An instruction starts at each word that a detour goes on to.
  (start, word_count) = (Int(whole.first), Int(whole.end - whole.first))
  var entries = List<Address?>.filled(word_count + 1, none)
  for detour in detours { entries[detour.end] = after }

  // `op` is to set the words up to `end`, and then act.
  var op = Op.jump_to(after), end = word_count, detours_left = detours.size
  for word in reverse 0..word_count {
    is_joined = word == 0 and whole.is_joined
    first_detour = detours[..detours_left].partition_point(detour => detour.first < word)
    if first_detour < detours_left {
      run = Run { ..code.words.run(start + word, start + end), is_joined }
      var alternatives: List<Edge> = [Edge { to: code.add(Op { ..op, run, marks }) }]
      for detour in detours[first_detour..detours_left] {
        next = entries[detour.end] else panic("the word was marked as an entry")
        short = Run { ..code.words.add(detour.text, font), is_joined }
        to = code.add(Op { ..Op.jump_to(next), run: short, marks })
        alternatives.push(Edge { to, penalty: detour.penalty })
      }

      (op, end, detours_left) = (code.choice(alternatives).0, word, first_detour)
    }

    if word == 0 or entries[word] is not none {
      run = Run { ..code.words.run(start + word, start + end), is_joined }
      entry = code.add(Op { ..op, run, marks })
      entries[word] = entry
      (op, end) = (Op.jump_to(entry), word)
    }
  }

  op.next.to
}
