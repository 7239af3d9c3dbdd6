// How much of a space the copy's words would cover, leaving out the gaps and the details. That's
// enough to tell a space that's far too small, or one that has plenty of room, before any search.
import ./check { fits_across, fits_in }
import ./draft { Picks, Piece, draft, draft_of_first }
import ./font { Font, MissingGlyph }
import ./layout { Space, TypeSize }
import ./part { Part, Penalty }
import ./version { Line }

// No version covers less than `least`, and `cheapest` is for the cheapest choices. A word covers
// its width in the font's units, times its `em` and its `line_height`.
pub data Area { least: i128 = 0, cheapest: i128 = 0 }

pub type Room = too_little | tight | plenty

// What the words of a draft cover, leaving out the details, and any full stop that may be shared.
pub spec fn area_of_words(pieces: [Piece], font: Font) -> Int {
  pieces.sum(piece => {
    words_width(piece.printed().trim_prefix("."), font) * (piece.size.em * piece.size.line_height)
  })
}

pub spec fn words_width(text: [u8], font: Font) -> Int {
  claim result >= 0

  text.word_list().sum(word => font.width(word))
}

// What finished lines cover, with their gaps and details.
pub spec fn area_of_lines(lines: [Line], font: Font) -> Int {
  lines.sum(line => font.width(line.text) * line.size.em * line.size.line_height)
}

pub spec fn is_least(area: Int, part: Part, font: Font, size: TypeSize, in_capitals: Bool) -> Bool {
  every picks: Picks {
    area <= area_of_words(draft(part, picks, size, in_capitals), font)
  }
}

pub fn Area.new(part: Part, font: Font, size: TypeSize) -> Area fails MissingGlyph {
  claim if succeeds { is_least(result.least, part, font, size, in_capitals: false) }

  covered(part, font, Area { least: per_unit(size), cheapest: per_unit(size) })
}

fn per_unit(size: TypeSize) -> i128 { i128(size.em) * size.line_height }

// `unit` is what one of the font's units covers.
fn covered(part: Part, font: Font, unit: Area, in_capitals: Bool = false) -> Area
    fails MissingGlyph {
  claim if succeeds {
    every size: TypeSize {
      if unit.least <= size.em * size.line_height {
        is_least(result.least, part, font, size, in_capitals)
      }
    }
  }

  match part {
    :text(_) | :required(_) => covered_by_text(part.printed(in_capitals), font, unit)
    :field(_, _) | :required_field(_) | :line_break => Area {}
    :sequence(parts) => {
      var total = Area {}
      for i, inner in parts {
        invariant every size: TypeSize {
          every picks: Picks {
            if unit.least <= size.em * size.line_height {
              total.least <= area_of_words(draft_of_first(parts, i, picks, size, in_capitals), font)
            }
          }
        }

        Area { least, cheapest } = covered(inner, font, unit, in_capitals)
        total = Area { least: total.least + least, cheapest: total.cheapest + cheapest }
      }

      total
    }
    :choice(alternatives) => {
      areas =
        alternatives.map(((inner, penalty)) => (covered(inner, font, unit, in_capitals), penalty))
      prove every size: TypeSize {
        every i in 0..alternatives.size {
          if unit.least <= size.em * size.line_height {
            is_least(areas[i].0.least, alternatives[i].0, font, size, in_capitals)
          }
        }
      }

      among(areas)
    }
    :sized(sizes, inner) => {
      units = sizes.map(
        ((size, penalty)) => (Area { least: per_unit(size), cheapest: per_unit(size) }, penalty)
      )
      covered(inner, font, among(units), in_capitals)
    }
    :breakable(inner) | :kept_together(inner) => covered(inner, font, unit, in_capitals)
    :capitals(inner) => covered(inner, font, unit, in_capitals: true)
  }
}

fn covered_by_text(text: Str, font: Font, unit: Area) -> Area fails MissingGlyph {
  claim if succeeds {
    result.least == unit.least * words_width(text.trim_prefix("."), font)
  }

  whole = measure_words(text, font)
  width = if text.strip_prefix(".") is some(rest) { measure_words(rest, font) } else { whole }
  Area { least: unit.least * width, cheapest: unit.cheapest * whole }
}

fn measure_words(text: Str, font: Font) -> Int fails MissingGlyph {
  claim if succeeds { result == words_width(text, font) }

  var width = 0
  for word in text.words() { width += font.measure(word) }
  width
}

fn among(alternatives: [(Area, Penalty)]) -> Area {
  claim every alternative in alternatives { result.least <= alternative.0.least }
  claim if alternatives.is_empty() { result.least == 0 }

  (cheapest, _) = alternatives.min_by(((_, penalty)) => penalty) else return Area {}
  var least = cheapest.least
  for (area, _) in alternatives { least = min(least, area.least) }
  Area { least, cheapest: cheapest.cheapest }
}

// There's plenty of room if the cheapest choices would leave two fifths of the space blank.
pub fn Area.room_in(self, space: Space, font: Font) -> Room {
  claim if result is :too_little {
    every lines: List<Line> {
      if fits_in(lines, space, font) { area_of_lines(lines, font) < @least }
    }
  }

  prove every lines: List<Line> {
    if fits_in(lines, space, font) {
      area_of_lines(lines, font) <= space.width * font.units_per_em * space.height
    }
  } by {
    lines_cover_no_more_than_their_box(lines, space, font)
  }

  whole = i128(space.width * font.units_per_em) * space.height
  if @least > whole { :too_little } else if @cheapest <= whole * 3 / 5 { :plenty } else { :tight }
}

// If a space is called too small, no lines that fit it have room for the words of any draft.
pub proof fn no_draft_fits_a_space_that_is_too_small(
  part: Part,
  font: Font,
  size: TypeSize,
  space: Space,
  picks: Picks,
  lines: List<Line>,
) {
  claim if Area.new(part, font, size) returns area and area.room_in(space, font) is :too_little {
    not fits_in(lines, space, font)
      or area_of_lines(lines, font)
        < area_of_words(draft(part, picks, size, in_capitals: false), font)
  }
}

proof fn lines_cover_no_more_than_their_box(lines: [Line], space: Space, font: Font) {
  claim if every line in lines { fits_across(line, space, font) } {
    area_of_lines(lines, font)
      <= space.width * font.units_per_em * lines.sum(line => line.size.line_height)
  }
}
