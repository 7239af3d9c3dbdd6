// Compiles vast copy, which takes minutes if any of the work grows as the square of its size.
import copyfit { Advert, Font, TypeSize, required, sequence, text }

const depth = 100_000
const plain = TypeSize { em: 1, line_height: 1 }

fn main() {
  var part = text("Menu:")
  for i in 0..depth { part = sequence([part, required(" item {i}")]) }
  _ = Advert.new(part, Font.monospaced(), plain)
}
