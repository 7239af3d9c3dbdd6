// Random copy for the tests of the search, compiled and filled in.
import random
import ./abbreviation { Abbreviation }
import ./bytecode { Code, Program }
import ./compiler { compile }
import ./details { filled_in }
import ./font { Font }
import ./layout { Grid, Space, TypeSize }
import ./part { Part, Penalty }

pub data Sample { program: Program, code: Code, space: Space, grids: List<Grid> }

// The units make the penalties and the heights small or vast.
type Writer { rng: random.Rng, penalty_unit: Int, height_unit: Int, choices_left: Int }

pub fn Sample.new(seed: u64, choices: Int) -> Sample {
  var rng = random.new(seed)
  penalty_unit = [1, 1, 1, 8, 50_000_000][rng.below(5)]
  height_unit = [1, 1, 5, 10_000_000][rng.below(4)]
  var writer = Writer { rng, penalty_unit, height_unit, choices_left: choices }

  font = writer.font()
  part: Part = :sequence(List.filled_by(choices, _ => writer.part(3)))
  program = compile(part, font, writer.type_size())
  code = filled_in(program, Map.of_pairs([("town", "a bb, a cc")]))
  space = Space {
    width: 4 + writer.rng.below(40),
    height: writer.rng.below(3 * choices * height_unit),
  }

  grids = program.settings.map(size => {
    Grid.new(space, program.sizes.key_at(size), font.units_per_em, code.words.gap_width)
  })

  Sample { program, code, space, grids }
}

// The forecast has to round the widths of the finer font. A space or a comma may have no width.
fn Writer.font(edit self) -> Font {
  em = [1, 1, 21_000][@rng.below(3)]
  Font.proportional(em, Map.of_pairs(" ,abc".chars.map(char => {
    ems = if char is ' ' | ',' { @rng.below(2) } else { 1 + @rng.below(2) }
    (char, u16(ems * em + @rng.below(min(em, 3))))
  })))
}

fn Writer.penalty(edit self) -> Penalty { @rng.below([3, 20][@rng.below(2)] * @penalty_unit) }

fn Writer.type_size(edit self) -> TypeSize {
  TypeSize { em: 1 + @rng.below(2), line_height: 1 + @rng.below(4 * @height_unit) }
}

fn Writer.alternatives(edit self, most: Int) -> Int {
  if @choices_left <= 0 { return 1 }
  @choices_left -= 1
  2 + @rng.below(most - 1)
}

fn Writer.part(edit self, depth: Int) -> Part {
  match if depth == 0 { 0 } else { @rng.below(24) } {
    0..=4 =>
      :text([" a", " bb cc", " abca ", "c", ",", "ab c", " cc a abc", " ", ""][@rng.below(9)])
    5 => :line_break
    6 => :field("town", List.filled_by(@alternatives(2) - 1, _ => {
      Abbreviation { full: ["bb", "a bb", "a cc"][@rng.below(3)], short: "b", penalty: @penalty() }
    }))
    7..=9 =>
      :sized(List.filled_by(@alternatives(4), _ => (@type_size(), @penalty())), @part(depth - 1))
    10..=13 => :sequence(List.filled_by(3, _ => @part(depth - 1)))
    else => :choice(List.filled_by(@alternatives(3), _ => (@part(@rng.below(depth)), @penalty())))
  }
}
