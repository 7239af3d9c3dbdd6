// Only for claims: what the copy says once its choices have been made. Any Picks will do for any
// part, so a claim about all Picks is about every draft of the copy.
import ./layout { TypeSize }
import ./letters { capitals_of }
import ./part { Part, Penalty }

// Which alternative or size a part takes, and the picks for the parts inside it.
pub spec data Picks { number: Int = 0, inner: List<Picks> = [] }

pub spec fn Picks.among(self, count: Int) -> Int {
  if 0 <= @number < count { @number } else { 0 }
}

pub spec fn Picks.size_among(self, sizes: [(TypeSize, Penalty)]) -> TypeSize? {
  if sizes.size == 0 { none } else { sizes[@among(sizes.size)].0 }
}

pub spec fn Picks.at(self, i: Int) -> Picks { @inner.get(i) else Picks {} }

// Some wording, a field or a line break, and the size that it's set in. Each edge of a `sized` part
// is a line break.
pub spec data Piece { part: Part, size: TypeSize, in_capitals: Bool = false }

// What a piece prints, leaving out any detail. Required wording is never put in capitals.
pub spec fn Piece.printed(self) -> Text {
  match @part {
    :text(text) if @in_capitals => capitals_of(text)
    :text(text) | :required(text) => text
    else => ""
  }
}

// The part is set in this size, and `in_capitals` is whether that mark is around it.
pub spec fn draft(part: Part, picks: Picks, size: TypeSize, in_capitals: Bool) -> List<Piece> {
  match part {
    :sequence(parts) => draft_of_first(parts, parts.size, picks, size, in_capitals)
    :choice(alternatives) => if alternatives.size == 0 {
      []
    } else {
      draft(alternatives[picks.among(alternatives.size)].0, picks.at(0), size, in_capitals)
    }
    :sized(sizes, inner) => {
      edge = Piece { part: :line_break, size }
      [edge] + draft(inner, picks.at(0), picks.size_among(sizes) else size, in_capitals) + [edge]
    }
    :breakable(inner) | :kept_together(inner) => draft(inner, picks, size, in_capitals)
    :capitals(inner) => draft(inner, picks, size, in_capitals: true)
    else => [Piece { part, size, in_capitals }]
  }
}

pub spec fn draft_of_first(
  parts: [Part],
  count: Int,
  picks: Picks,
  size: TypeSize,
  in_capitals: Bool,
) -> List<Piece> {
  if not 0 < count <= parts.size { return [] }
  draft_of_first(parts, count - 1, picks, size, in_capitals)
    + draft(parts[count - 1], picks.at(count - 1), size, in_capitals)
}
