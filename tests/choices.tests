import copyfit { EmptyChoice, Space, abbreviated, choose, line_break, optional, sequence, text }
import ./helpers { advert, best, shown }

test "text wraps at its spaces, and any run of white space is one" {
  expect best(text("  Fresh \t bread\nevery day "), 11, 2) == ["Fresh bread / every day"]
}

test "parts with no space between them make one word" {
  part = sequence([text("Open "), abbreviated("Monday", "Mon", 2), text("-Friday")])
  expect best(part, 10, 2) == ["Open / Mon-Friday (2)"]
}

test "a no-break space holds words together" {
  expect best(text("Call 0161\u{a0}496"), 9, 2) == ["Call / 0161\u{a0}496"]
}

test "a line break never leaves a blank line" {
  part = sequence([line_break(), text("a"), line_break(), line_break(), text("b"), line_break()])
  expect best(part, 9, 2) == ["a / b"]
}

test "versions come in order of total penalty" {
  part = sequence([abbreviated("Saint", "St", 3), text(" Ives"), optional(text(" today"), 2)])
  expect best(part, 20, 1)
    == ["Saint Ives today", "Saint Ives (2)", "St Ives today (3)", "St Ives (5)"]
  expect shown(advert(part).fit(Space { width: 13, height: 1 }, count: 2))
    == ["Saint Ives (2)", "St Ives today (3)"]
}

test "a tie goes to the earlier alternative of the first choice that differs" {
  first = choose([(text("a"), 2), (text("b"), 0), (text("c"), 2)])
  second = choose([(text("x"), 2), (text("y"), 0)])
  expect best(sequence([first, second]), 2, 1)
    == ["by", "ay (2)", "bx (2)", "cy (2)", "ax (4)", "cx (4)"]
}

test "the result says whether nothing fits or the budget ran out" {
  ad = advert(abbreviated("Monday", "Mon", 2))
  expect ad.fit(Space { width: 2, height: 1 }) == :nothing_fits
  expect ad.fit(Space { width: 9, height: 0 }) == :nothing_fits
  expect ad.fit(Space { width: 2, height: 1 }, budget: 0) == :out_of_budget([])
}

test "a choice needs an alternative" { expect advert(optional(choose([]), 1)) fails EmptyChoice {} }

test "wording that several choices lead to is one version, at its least penalty" {
  pieces = sequence([text("Mon"), text("day")])
  part = choose([(text("Monday"), 3), (pieces, 1), (text(" Monday "), 2), (text("Mon"), 4)])
  expect best(part, 9, 1) == ["Monday (1)", "Mon (4)"]
}

test "a dearer way to break the same words is used only if the cheaper doesn't fit" {
  stacked = sequence([text("Open"), line_break(), text("daily")])
  part =
    sequence([choose([(stacked, 0), (text("Open daily"), 1)]), optional(text(" until six"), 5)])
  expect best(part, 10, 3) == ["Open / daily / until six", "Open / daily (5)"]
  expect best(part, 10, 2) == ["Open daily / until six (1)", "Open / daily (5)"]
}

test "a search among 2^60 wordings ends within a small budget" {
  ad = advert(sequence(List.filled(60, abbreviated("Street ", "St ", 1))))
  expect shown(ad.fit(Space { width: 179, height: 1 }, budget: 200_000))
    == ["{List.filled(60, "St").join(" ")} (60)"]
  expect ad.fit(Space { width: 178, height: 1 }, budget: 200_000) == :nothing_fits
}
