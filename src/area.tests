import ./samples { plain }

const large = TypeSize { em: 2, line_height: 3 }

test "the least area takes the smallest of everything, and the other takes the cheapest" {
  day: Part = :choice([(:text(" Mon"), 2), (:text(" Monday"), 1), (:text(" each Monday"), 1)])
  part: Part =
    :sequence([:text("Open "), :field("town", []), :sized([(large, 0), (plain, 4)], day)])
  expect Area.new(part, Font.monospaced(), plain) == Area { least: 4 + 3, cheapest: 4 + 6 * 6 }
}

test "a space that the words would fill exactly isn't too small" {
  font = Font.monospaced()
  area = Area.new(:text("Rosa's Pizzas"), font, large)
  rooms = [(12, 5), (12, 6), (12, 10)].map(
    ((width, height)) => area.room_in(Space { width, height }, font)
  )
  expect rooms == [:too_little, :tight, :plenty]
}
