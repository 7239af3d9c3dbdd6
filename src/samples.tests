// Copy for the tests of the search, either given or random, and a plain way to step through it.
import random
import ./abbreviation { Abbreviation }
import ./bytecode { Address, Code, Edge, Op, Program, Setting }
import ./cells { Shift }
import ./compiler { compile }
import ./details { filled_in }
import ./font { Font }
import ./forecast { Forecast }
import ./layout { Grid, Pen, Space, TypeSize }
import ./machine { grids_for }
import ./nesting { Context }
import ./part { Part, Penalty }
import ./sharpness { Limits, sharpest_forecast }

// In a monospaced font, this makes a space's width its columns and its height its lines.
pub const plain = TypeSize { em: 1, line_height: 1 }

pub fn compiled(part: Part) -> Program { compile(part, Font.monospaced(), plain) }

// Copy that has been compiled and filled in, and the space that it's for.
pub data Sample { program: Program, code: Code, space: Space, grids: List<Grid> }

pub fn Sample.new(
  part: Part,
  width: Int,
  height: Int,
  font: Font = Font.monospaced(),
  size: TypeSize = plain,
) -> Sample {
  (program, space) = (compile(part, font, size), Space { width, height })
  code = filled_in(program, Map.of_pairs([("town", "a bb, a cc b-a")]))
  Sample { program, code, space, grids: grids_for(program, space, code.words.gap_width) }
}

// Returns none if that much work isn't enough.
pub fn Sample.forecast(
  self,
  work: Int,
  sharper_than: Shift? = none,
  ceiling: Size? = none,
) -> Forecast? {
  sharpest_forecast(@code, @grids, Limits { work, max_bytes: 1 << 30, sharper_than, ceiling })
}

// The units make the penalties and the heights small or vast.
type Writer {
  rng: random.Rng,
  penalty_unit: Int,
  height_unit: Int,
  choices_left: Int,
  largest_em: Int = 2,
  magnification: Int = 1,  // Every type size is multiplied by this.
  is_kept: Bool = false,
}

pub fn Sample.random(seed: u64, choices: Int) -> Sample {
  var rng = random.new(seed)
  penalty_unit = [1, 1, 1, 8, 50_000_000][rng.below(5)]
  height_unit = [1, 1, 5, 10_000_000][rng.below(4)]
  var writer = Writer { rng, penalty_unit, height_unit, choices_left: choices }

  font = writer.font()
  part: Part = :sequence(List.filled_by(choices, _ => writer.part(3)))
  size = writer.type_size()
  Sample.new(
    part,
    4 + writer.rng.below(40),
    writer.rng.below(3 * choices * height_unit),
    font,
    size,
  )
}

// Copy with dozens of choices, which is all inside three `sized` parts of up to five sizes.
pub fn sized_blocks(seed: u64, magnification: Int = 1) -> Part {
  var writer = Writer {
    rng: random.new(seed),
    penalty_unit: 4,
    height_unit: 1,
    choices_left: Int.max_value(),
    largest_em: 3,
    magnification,
  }

  :sequence(List.filled_by(3, _ => {
    sizes = List.filled_by(1 + writer.rng.below(5), _ => (writer.type_size(), writer.penalty()))
    Part.sized(sizes, :sequence(List.filled_by(writer.rng.below(16), _ => writer.part(2))))
  }))
}

// The forecast has to round the widths of the finer font. A space or a comma may have no width.
fn Writer.font(edit self) -> Font {
  em = [1, 1, 21_000][@rng.below(3)]
  Font.proportional(em, Map.of_pairs(" ,.-abc".chars.map(char => {
    ems = if char is ' ' | ',' { @rng.below(2) } else { 1 + @rng.below(2) }
    (char, u16(ems * em + @rng.below(min(em, 3))))
  })))
}

fn Writer.penalty(edit self) -> Penalty { @rng.below([3, 20][@rng.below(2)] * @penalty_unit) }

fn Writer.type_size(edit self) -> TypeSize {
  (em, line_height) = (1 + @rng.below(@largest_em), 1 + @rng.below(4 * @height_unit))
  TypeSize { em: em * @magnification, line_height: line_height * @magnification }
}

fn Writer.alternatives(edit self, most: Int) -> Int {
  if @choices_left <= 0 { return 1 }
  @choices_left -= 1
  2 + @rng.below(most - 1)
}

fn Writer.part(edit self, depth: Int) -> Part {
  match if depth == 0 { 0 } else { @rng.below(29) } {
    0..=4 => :text(
      [
        " a", " bb cc", " abca ", "c", ",", "ab c", " cc a abc", " ", "", ".", " c.", ". a",
        "-", " b-", "a-cc-b",
      ][@rng.below(15)]
    )
    5 if not @is_kept => :line_break
    6 => :field("town", List.filled_by(@alternatives(2) - 1, _ => {
      Abbreviation { full: ["bb", "a bb", "a cc"][@rng.below(3)], short: "b", penalty: @penalty() }
    }))
    7..=9 if not @is_kept =>
      :sized(List.filled_by(@alternatives(4), _ => (@type_size(), @penalty())), @part(depth - 1))
    10..=13 => :sequence(List.filled_by(3, _ => @part(depth - 1)))
    14..=16 => :breakable(@part(depth))
    17..=18 => {
      was_kept = replace(edit @is_kept, true)
      inner = @part(depth)
      @is_kept = was_kept
      :kept_together(inner)
    }
    else => :choice(List.filled_by(@alternatives(3), _ => (@part(@rng.below(depth)), @penalty())))
  }
}

// Where a branch is. The last of the settings is the current one.
pub data Point { at: Address, settings: List<Setting>, pen: Pen = Pen {}, open_width: Int? = none }

pub fn Point.setting(self) -> Setting { @settings[@settings.size - 1] }

pub fn Point.context(self, code: Code) -> Context {
  var context: Context = 0
  for setting in @settings[..@settings.size - 1] { context = code.nests[setting].inside(context) }
  context
}

// Sets an instruction's words one at a time, and counts the lines that they start.
pub fn Point.after_words(self, sample: Sample, edit line_count: u32) -> Point? {
  (op, grid) = (sample.code.ops[@at], sample.grids[@setting()])
  var point = self
  for i, word in sample.code.words.list[op.run.first..op.run.end] {
    if i == 0 and op.run.is_joined and point.open_width is some(open) {
      (point.pen, point.open_width) =
        (try point.pen.after_piece(open, word.width, grid), open + word.width)
    } else {
      (point.pen, point.open_width) = (try point.pen.after(word.width, grid), word.width)
    }
  }

  line_count += u32((point.pen.bottom - @pen.bottom) / grid.line_height)
  if op.allows_break and point.open_width is not none { point.open_width = 0 }
  if op.run.ends_word or op.ends_line { point.open_width = none }
  if op.ends_line { point.pen = point.pen.end_line() }
  point
}

pub fn Point.by_edge(self, op: Op, edge: Edge) -> Point {
  var point = Point { ..self, at: edge.to }
  if op.action is :enter { point.settings.push(op.operand) }
  if op.action is :leave { _ = point.settings.pop() }
  point
}
