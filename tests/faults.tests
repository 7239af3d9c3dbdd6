// Which fault is reported, if the copy or the details have more than one.
import copyfit {
  BreakInKeptPart, CanBeLeftOut, EmptyChoice, MissingDetail, MissingGlyph, choose, field,
  kept_together, line_break, optional, required, required_field, sequence, text,
}
import ./helpers { advert, best }

test "a line break in a kept part is reported before an earlier fault" {
  expect advert(sequence([choose([]), kept_together(line_break())])) fails BreakInKeptPart {}
}

test "required wording that's run into is reported only if there's no other fault" {
  expect advert(sequence([required("5"), text("2"), choose([])])) fails EmptyChoice {}

  part = sequence([required("5"), text("2 "), optional(required("Terms"), 1)])
  expect advert(part) fails CanBeLeftOut { wording: :text("Terms") }
}

test "a fault in a detail that no field uses is ignored" {
  expect best(field("a"), 30, 3, [("a", "Ely"), ("unused", "\u{202e}")]) == ["Ely"]
}

test "details are checked in the copy's order, but a missing required one is reported first" {
  start = sequence([field("a"), text(" ")])
  (loose, strict) = (sequence([start, field("b")]), sequence([start, required_field("b")]))
  details: List<(Text, Text)> = [("a", "x\u{202e}")]
  expect best(loose, 30, 3, details) fails MissingGlyph { char: '\u{202e}' }
  expect best(strict, 30, 3, details) fails MissingDetail { name: "b" }
}
