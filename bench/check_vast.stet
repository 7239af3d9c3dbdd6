// Compiles vast copy, which takes minutes if any of the work grows as the square of its size.
// `check_vast` lists the shapes, and `check_vast SHAPE` compiles one, which test/vast.sh times.
import copyfit {
  Abbreviation, Advert, Font, Part, TypeSize, breakable, capitals, choose, field, kept_together,
  line_break, optional, required, required_field, sequence, sized, text,
}

const depth = 50_000
const length = 1_000_000

// Each way in which copy can be deep, and then each list in it that can be long.
type Shape =
  | appended
  | prepended
  | nested_choices
  | nested_options
  | nested_sizes
  | nested_marks
  | nested_capitals
  | many_parts
  | many_alternatives
  | many_sizes
  | many_abbreviations

fn size(i: Int) -> TypeSize { TypeSize { em: i + 1, line_height: i + 1 } }

// Every kind of wording, and none that another item has.
fn item(i: Int) -> Part {
  sequence([
    required("Item {i}"),
    text(" is {i} "),
    field("note {i}"),
    text(" £"),
    required_field("price {i}"),
    line_break(),
  ])
}

fn items() -> Part { sequence(List.filled_by(depth, item)) }

fn built_up(add: fn(take Part, take Part, Int) -> Part) -> Part {
  var part = text("")
  for i in 0..depth { part = add(part, item(i), i) }
  part
}

fn Shape.part(self) -> Part {
  match self {
    :appended => built_up((rest, next, _) => sequence([rest, next]))
    :prepended => built_up((rest, next, _) => sequence([next, rest]))
    :nested_choices => built_up((rest, next, _) => choose([(sequence([next, rest]), 1)]))
    :nested_options =>
      sequence([items(), built_up((rest, next, _) => optional(sequence([next, rest]), 1))])
    :nested_sizes => built_up((rest, next, i) => sized([(size(i), 0)], sequence([next, rest])))
    :nested_marks =>
      built_up((rest, _, i) => kept_together(breakable(sequence([required(" No. {i}"), rest]))))
    :nested_capitals => built_up((rest, next, _) => capitals(sequence([next, rest])))
    :many_parts => items()
    :many_alternatives => choose(List.filled_by(length, i => (text("{i}"), i)))
    :many_sizes => sized(List.filled_by(length, i => (size(i), i)), text("Sale"))
    :many_abbreviations => field("town", List.filled_by(length, i => Abbreviation {
      full: "No. {i}",
      short: "{i}",
      penalty: i,
    }))
  }
}

fn main() {
  [name] = Env.args() else return Console.print(Shape.all.map(shape => shape.name).join(" "))
  shape = Shape.from_name(name) else panic("there's no such shape")
  _ = Advert.new(shape.part(), Font.monospaced(), size(0))
}
