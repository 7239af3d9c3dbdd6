// Turns copy into bytecode.
import ./abbreviation { BlankAbbreviation, tidied }
import ./bytecode { Field, Program }
import ./font { Font, MissingGlyph }
import ./layout { TypeSize }
import ./part { Part, Penalty }

// A choice with no alternatives would be reported as copy that doesn't fit.
pub data EmptyChoice {}

EmptyChoice is Shown {
  fn text(self) -> Text { "a choice needs at least one alternative" }
}

pub fn compile(part: Part, font: Font, size: TypeSize) -> Program {
  var program = Program.new(font, size)
  emit(edit program, part)
  program.code.push(:accept)
  program
}

fn emit(edit program: Program, part: Part) fails BlankAbbreviation | EmptyChoice | MissingGlyph {
  match part {
    :text(text) | :required(text) => program.write(text)
    :required_field(name) => program.call(Field { name })
    :field(name, approved) => {
      abbreviations = approved.map(abbreviation => tidied(abbreviation))

      // Head office should hear of a missing glyph now, and not a coordinator later.
      for abbreviation in abbreviations { _ = program.font.measure(abbreviation.short) }
      program.call(Field { name, abbreviations })
    }
    :line_break => program.code.push(:line_break)
    :sequence(parts) => for inner in parts { emit(edit program, inner) }
    :choice(alternatives) => {
      penalties = alternatives.map(alternative => alternative.1)
      emit_choice(edit program, penalties, (edit target, i) => emit(edit target, alternatives[i].0))
    }
    :sized(sizes, inner) => {
      program.code.push(:line_break)
      penalties = sizes.map(size => size.1)
      emit_choice(edit program, penalties, (edit target, i) => target.enter(sizes[i].0))

      // Every size runs the same code, each with its own frame.
      emit(edit program, inner)
      program.code.extend([:line_break, :leave, :merge])
    }
  }
}

// Adds a choice whose alternatives all carry on at the instruction after it.
fn emit_choice(
  edit program: Program,
  penalties: [Penalty],
  emit_alternative: fn(edit Program, Int) fails BlankAbbreviation | EmptyChoice | MissingGlyph,
) fails BlankAbbreviation | EmptyChoice | MissingGlyph {
  if penalties.is_empty() { fail EmptyChoice {} }

  forks = program.begin_choice(penalties)
  emit_alternative(edit program, 0)

  var exits = List<u32>()
  for i, fork in forks {
    exits.push(program.jump_forward())
    program.aim(fork, program.here())
    emit_alternative(edit program, i + 1)
  }

  for exit in exits { program.aim(exit, program.here()) }
}
