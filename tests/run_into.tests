import copyfit {
  Part, RunInto, choose, field, line_break, optional, required, required_field, sequence, sized,
  text,
}
import ./helpers { advert, best, plain }

fn versions(take parts: List<Part>) -> List<Text> { best(sequence(parts), 30, 2, [("price", "9")]) }

test "copy in which an omission would turn a required price into another is refused" {
  expect versions([
    required("Only £5"),
    optional(text(" for "), 1),
    text("2 pizzas"),
  ]) fails RunInto { wording: :text("Only £5") }
  expect versions([required("Only £5"), optional(text(" for"), 1), text(" 2 pizzas")])
    == ["Only £5 for 2 pizzas", "Only £5 2 pizzas (1)"]
}

test "any field counts as beginning and ending with a letter" {
  expect versions([text("1"), required_field("price")]) fails RunInto { wording: :field("price") }
  expect versions([field("note"), required("5")]) fails RunInto { wording: :text("5") }
  expect versions([text("£"), required_field("price"), text(".")]) == ["£9."]
  expect versions([required("Call:"), field("price")]) == ["Call:9"]
}

test "empty and omitted parts keep nothing apart, whatever the penalty" {
  between = each(text(""), required(""), sequence([]), optional(line_break(), 1_000_000_000))
  expect versions([required("Café"), between, field("price")]) fails RunInto {
    wording: :text("Café"),
  }
}

test "a space, a line break or the edge of a sized part does" {
  expect versions([required("5 "), text("2")]) == ["5 2"]
  expect versions([required("5"), line_break(), text("2")]) == ["5 / 2"]
  expect versions([required("5"), sized([(plain, 0)], text("2"))]) == ["5 / 2"]
  expect versions([sized([(plain, 0)], required("5")), text("2")]) == ["5 / 2"]
  expect versions([required("5"), sized([(plain, 0)], text("")), text("2")]) == ["5 / 2"]
}

test "only required wording can be run into, and its neighbor may be required too" {
  expect versions([text("pizza"), optional(text("s"), 1)]) == ["pizzas", "pizza (1)"]
  expect versions([required("pizza"), optional(text("s"), 1)]) fails RunInto {
    wording: :text("pizza"),
  }

  expect versions([required("Only  £5"), required("2")]) fails RunInto { wording: :text("Only £5") }
}

test "the alternatives of one choice don't run into each other" {
  part = choose([
    (sequence([text("2 for "), required("5")]), 0),
    (sequence([required("5"), text(" for 2")]), 1),
  ])
  expect versions([part]) == ["2 for 5", "5 for 2 (1)"]
}

test "the digits, capitals and small letters of any script run together" {
  char = each("7", "٣", "７", "𝟗", "Z", "ß", "Ж", "ω", "ǅ", "𐐨")
  expect versions([required("-{char}"), text("{char}-")]) fails RunInto { .. }
  expect versions([text("-{char}"), required("{char}-")]) fails RunInto { .. }
}

test "punctuation, other numbers and letters without case don't" {
  expect versions([required("東京"), text("店")]) == ["東京店"]
  expect versions([required("£5"), text(".99")]) == ["£5.99"]

  char = each("店", "の", "ー", "ש", "º", "½", "²", "Ⅷ", "Ⓐ", "_", "\u{301}", "\u{a0}", "🍕")
  expect versions([required("a"), text(char), required("5")]) == ["a{char}5"]
  expect versions([text("a"), required(char), text("5")]) == ["a{char}5"]
}
