import copyfit {
  Abbreviation, BreakInKeptPart, CanBeLeftOut, RunInto, breakable, choose, field, kept_together,
  line_break, optional, required, required_field, sequence, sized, text,
}
import ./helpers { advert, listed, plain }

test "a kept number moves down whole, with what can't be broken from it" {
  part = sequence([text("Call "), kept_together(required_field("detail")), text(".")])
  expect listed(part, 14, "0191 496 0123") == ["Call / 0191 496 0123."]
  expect listed(part, 14, " 0191\n496 \t0123 ") == ["Call / 0191 496 0123."]
  expect listed(part, 13, "0191 496 0123") == []
}

test "abbreviations match the words of a kept field" {
  address = field("detail", [Abbreviation { full: "Market Street", short: "Mkt St", penalty: 1 }])
  expect listed(sequence([text("Visit us at "), kept_together(address)]), 20, "4 Market Street")
    == ["Visit us at / 4 Market Street", "Visit us at 4 Mkt St (1)"]
}

test "a space at either end of a kept part may break, even one that an omission leaves there" {
  name = kept_together(sequence([text(" Rosa's "), optional(text("Pizza "), 1)]))
  expect listed(sequence([text("Try"), name, text("delivery")]), 12)
    == ["Try / Rosa's Pizza / delivery", "Try Rosa's / delivery (1)"]
}

test "two kept parts may be parted, unless a third is around them" {
  both = sequence([kept_together(text("a b ")), kept_together(text("c d"))])
  expect listed(both, 5) == ["a b / c d"]
  expect listed(kept_together(both), 5) == []
}

test "a shared full stop belongs to both parts" {
  expect listed(sequence([text("On Sat."), kept_together(text(". Do come"))]), 12)
    == ["On / Sat. Do come"]
  expect listed(sequence([text("a "), kept_together(text("b .")), text(". c")]), 3)
    == ["a / b . / c"]
}

test "a name can be kept together if possible" {
  name = required("Rosa's Pizza")
  part = sequence([text("Eat at "), choose([(kept_together(name), 0), (name, 5)])])
  expect listed(part, 13) == ["Eat at / Rosa's Pizza"]
  expect listed(part, 11) == ["Eat at / Rosa's / Pizza (5)"]
}

test "keeping together wins over breakable, whichever is inside the other" {
  expect listed(breakable(sequence([text("ab-"), kept_together(text("cd-ef"))])), 6)
    == ["ab- ~ cd-ef"]
  expect listed(kept_together(breakable(text("ab-cd"))), 4) == []
  expect listed(kept_together(sequence([breakable(text("ab-")), text("cd")])), 4) == []
}

test "a breakable hyphen that ends a kept part may end a line" {
  start = each(breakable(kept_together(text("ab-"))), kept_together(breakable(text("ab-"))))
  expect listed(sequence([start, text("cd")]), 3) == ["ab- ~ cd"]
  expect listed(breakable(sequence([kept_together(text("ab-")), text("cd")])), 3) == ["ab- ~ cd"]
}

test "there may be a trillion ways to mark one version" {
  name = text(" a b-c")
  either = choose([(kept_together(name), 0), (breakable(name), 1)])
  expect listed(sequence(List.filled(40, either)), 119)
    == [List.filled(2, List.filled(20, "a b-c").join(" ")).join(" / ")]
}

test "a line break or a sized part is refused anywhere inside a kept part" {
  inner = each(
    sequence([text("a"), optional(line_break(), 1), text("b")]),
    sized([(plain, 0)], text("a")),
    breakable(line_break()),
  )
  expect advert(kept_together(inner)) fails BreakInKeptPart {}
  expect advert(sized([(plain, 0)], optional(kept_together(inner), 1))) fails BreakInKeptPart {}
}

test "a kept part may be inside a sized part, beside a line break, or have a newline" {
  name = kept_together(text("a\nb"))
  expect listed(sized([(plain, 0)], sequence([name, line_break(), name])), 9) == ["a b / a b"]
}

test "marks hide no fault in required wording" {
  price = kept_together(required("Only £5"))
  expect advert(sequence([price, breakable(text("2 pizzas"))])) fails RunInto {
    wording: :text("Only £5"),
  }

  expect advert(breakable(optional(price, 1))) fails CanBeLeftOut { wording: :text("Only £5") }
}
