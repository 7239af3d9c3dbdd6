// Fills in an advertisement's fields with one coordinator's details. Each field is a routine that
// the compiled copy calls, and which is added to the program just before a search.
import ./abbreviation { Abbreviation, Shortening, shorten }
import ./bytecode { Address, Program }
import ./font { MissingGlyph }
import ./part { Penalty }
import ./words { single_spaced }

// Each field's value, by its name.
pub type Details = Map<Text, Text>

// The copy has a field of this name, and the details lack it, or it's required and they leave it
// blank.
pub data MissingDetail { name: Text }

MissingDetail is Shown {
  fn text(self) -> Text { "the advertisement needs a value for \"{@name}\"" }
}

// Returns a field's value, without the stray spaces that would part it from its punctuation.
pub fn value_of(details: Details, name: Str) -> Text fails MissingDetail {
  single_spaced(details.get(name) else fail MissingDetail { name })
}

pub fn fill_in(edit program: Program, details: Details) fails MissingDetail | MissingGlyph {
  for field in program.fields.keys() {
    program.routines.push(program.here())
    emit_routine(edit program, value_of(details, field.name), field.abbreviations)
  }
}

// A fork that writes a shortening in place of the words from `start` on.
type Detour { fork: Address, start: Size, shortening: Shortening }

// Writes the value in full, with a choice at each word where abbreviations start. Their code comes
// afterward, and each jumps back to the first word that it doesn't replace, so they may overlap.
fn emit_routine(edit program: Program, value: Str, abbreviations: [Abbreviation])
    fails MissingGlyph {
  var starts = List<Address>(), detours = List<Detour>(), offset = 0
  for start, word in value.words().list() {
    starts.push(program.here())
    if start > 0 { program.code.push(:space) }

    shortenings = abbreviations.filter_map(abbreviation => shorten(value[offset..], abbreviation))
    if not shortenings.is_empty() {
      var penalties: List<Penalty> = [0]
      for shortening in shortenings { penalties.push(shortening.penalty) }
      for i, fork in program.begin_choice(penalties) {
        detours.push(Detour { fork, start, shortening: shortenings[i] })
      }
    }

    program.write(word)
    offset += word.size + 1
  }

  starts.push(program.here())
  program.code.push(:finish)

  for Detour { fork, start, shortening } in detours {
    program.aim(fork, program.here())
    program.write(shortening.text)
    program.code.push(:jump(starts[start + shortening.word_count]))
  }
}
