// Fills in an advertisement's fields with one coordinator's details. Each field is a routine that
// the compiled copy calls, and which is added to the program just before a search.
import ./bytecode { Program }
import ./font { MissingGlyph }
import ./words { single_spaced }

// Each field's value, by its name.
pub type Details = Map<Text, Text>

// The copy has a field of this name, and the details lack it, or it's required and they leave it
// blank.
pub data MissingDetail { name: Text }

MissingDetail is Shown {
  fn text(self) -> Text { "the advertisement needs a value for \"{@name}\"" }
}

// Returns a field's value, without the stray spaces that would part it from its punctuation.
pub fn value_of(details: Details, name: Str) -> Text fails MissingDetail {
  single_spaced(details.get(name) else fail MissingDetail { name })
}

pub fn fill_in(edit program: Program, details: Details) fails MissingDetail | MissingGlyph {
  for i in 0..program.fields.size {
    value = value_of(details, program.fields.key_at(i))
    program.routines.push(program.here())
    program.write(value)
    program.code.push(:finish)
  }
}
