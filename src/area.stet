// How much of a space the copy's words would cover, leaving out the gaps and the details. That's
// enough to tell a space that's far too small, or one that has plenty of room, before any search.
import ./font { Font, MissingGlyph }
import ./layout { Space, TypeSize }
import ./part { Part, Penalty }

// No version covers less than `least`, and `cheapest` is for the cheapest choices. A word covers
// its width in the font's units, times its `em` and its `line_height`.
pub data Area { least: i128 = 0, cheapest: i128 = 0 }

pub type Room = too_little | tight | plenty

pub fn Area.new(part: Part, font: Font, size: TypeSize) -> Area fails MissingGlyph {
  covered(part, font, Area { least: per_unit(size), cheapest: per_unit(size) })
}

fn per_unit(size: TypeSize) -> i128 { i128(size.em) * size.line_height }

// `unit` is what one of the font's units covers.
fn covered(part: Part, font: Font, unit: Area) -> Area fails MissingGlyph {
  match part {
    :text(text) | :required(text) => {
      width = text.words().list().sum(word => font.measure(word))
      Area { least: unit.least * width, cheapest: unit.cheapest * width }
    }
    :field(_, _) | :required_field(_) | :line_break => Area {}
    :sequence(parts) => {
      var total = Area {}
      for inner in parts {
        Area { least, cheapest } = covered(inner, font, unit)
        total = Area { least: total.least + least, cheapest: total.cheapest + cheapest }
      }

      total
    }
    :choice(alternatives) =>
      among(alternatives.map(((inner, penalty)) => (covered(inner, font, unit), penalty)))
    :sized(sizes, inner) => {
      units = sizes.map(
        ((size, penalty)) => (Area { least: per_unit(size), cheapest: per_unit(size) }, penalty)
      )
      covered(inner, font, among(units))
    }
  }
}

fn among(alternatives: [(Area, Penalty)]) -> Area {
  (cheapest, _) = alternatives.min_by(((_, penalty)) => penalty) else return Area {}
  var least = cheapest.least
  for (area, _) in alternatives { least = min(least, area.least) }
  Area { least, cheapest: cheapest.cheapest }
}

// There's plenty of room if the cheapest choices would leave two fifths of the space blank.
pub fn Area.room_in(self, space: Space, font: Font) -> Room {
  whole = i128(space.width * font.units_per_em) * space.height
  if @least > whole { :too_little } else if @cheapest <= whole * 3 / 5 { :plenty } else { :tight }
}
