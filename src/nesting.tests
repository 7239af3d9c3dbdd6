import ./layout { TypeSize }
import ./part { Part, Penalty }
import ./samples { compiled }

fn in_sizes(count: Int, take parts: List<Part>) -> Part {
  sizes = List.filled_by(count, i => (TypeSize { em: i + 1, line_height: 1 }, Penalty(i)))
  :sized(sizes, :sequence(parts))
}

// Returns how many contexts each setting can be in.
fn contexts(part: Part) -> List<Int> { compiled(part).code.nests.map(nest => Int(nest.contexts)) }

test "a part's sizes are told apart only if its wording goes on after another part" {
  (heading, words) = (in_sizes(1, [:text("Pizza")]), each(Part.text("Ham"), Part.field("dish", [])))
  expect contexts(in_sizes(2, [heading, words])) == [1, 1, 1, 2]
  expect contexts(in_sizes(2, [:choice([(heading, 0), (words, 1)])])) == [1, 1, 1, 2]
  expect contexts(in_sizes(2, [words, heading, :text(" ")])) == [1, 1, 1, 1]
}

test "if there would be too many contexts, it's the outer parts that aren't told apart" {
  var part = in_sizes(1, [:text("Pizza")])
  for count in [8, 8, 2] { part = in_sizes(count, [part, :text("Ham")]) }
  expect contexts(part) == List.filled(1 + 2 + 8, 1) + List.filled(8, 8) + [64]
}
