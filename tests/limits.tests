import copyfit {
  Advert, Font, Part, Space, TypeSize, abbreviated, choose, field, line_break, optional, required,
  required_field, sequence, text,
}
import random
import ./helpers { advert, best, shown }

const largest = 1_000_000_000

test "the largest lengths and font units are exact" {
  font = Font.proportional(65_535, Map.of_pairs([(' ', u16(1)), ('M', u16(65_535))]))
  ad = Advert.new(text("M"), font, TypeSize { em: largest, line_height: largest })
  expect shown(ad.fit(Space { width: largest, height: largest }, budget: 4_000_000_000)) == ["M"]
  expect ad.fit(Space { width: largest - 1, height: largest }) == :nothing_fits
  expect ad.fit(Space { width: largest, height: largest - 1 }) == :nothing_fits
}

test "the largest penalties add up" {
  part = sequence(List.filled(10, abbreviated("ab", "c", largest)))
  expect best(part, 10, 1) == ["cccccccccc (10000000000)"]
}

test "copy that can all be left out fits an empty space, with no lines" {
  expect best(optional(text("Sale"), 3), 0, 0) == [" (3)"]
}

test "copy can be built up a part at a time, a thousand deep" {
  var part = required("Menu:")
  for _ in 0..1000 { part = sequence([part, optional(text(" pizza"), 1)]) }
  expect best(part, 11, 1) == ["Menu: pizza (999)", "Menu: (1000)"]
}

test "a word of forty choices is settled, but listing all of its spellings ends at the budget" {
  ad = advert(sequence(List.filled(40, abbreviated("ab", "c", 1))))
  expect ad.fit(Space { width: 39, height: 1 }, budget: 100_000) == :nothing_fits
  expect shown(ad.fit(Space { width: 40, height: 1 }, budget: 100_000)) == ["{"c".repeat(40)} (40)"]

  outcome = ad.fit(Space { width: 80, height: 1 }, count: 1 << 40, budget: 100_000)
  expect outcome is :out_of_budget([first, ..]) and first.lines[0].text == "ab".repeat(40)
}

// On one line, choosing what to leave out is a knapsack problem. That gives the penalties of copy
// with far more choices than tests/model.tests can list.
test "with eighty choices, the best five penalties are a knapsack's" (seed: u64) {
  width = 200
  var rng = random.new(seed), parts: List<Part> = [text("-")]

  // For each number of columns, the five least penalties of the wordings that take just that many.
  var least = List.filled_by(width + 1, columns => List.filled(Int(columns == 1), 0))
  for i in 0..80 {
    word = " {i}{"x".repeat(rng.below(5))}"
    penalty = rng.below(20)
    parts.push(optional(text(word), penalty))
    for columns in reverse 0..=width {
      var penalties = least[columns].map(total => total + penalty)
      if columns >= word.size { penalties.extend(least[columns - word.size]) }
      least[columns] = copy penalties.sorted().first_items(5)
    }
  }

  outcome = advert(sequence(parts)).fit(Space { width, height: 1 }, count: 5)
  expected = least.flat_map(penalties => penalties).sorted()
  expect outcome is :found(versions) and versions.map(v => v.penalty) == expected[..5]
}

// The versions share all but their last few words while they're being found.
test "the budget limits the memory that the versions take, however many are asked for" {
  start = each(" word".repeat(2000), "x".repeat(10_000))
  endings = List.filled_by(30, i => optional(text(" {i}"), 1))
  ad = advert(sequence([text(start)] + endings))
  width = if start.contains(" ") { 4 } else { largest }
  budget = 10_000
  :out_of_budget(versions) = ad.fit(
    Space { width, height: largest },
    count: 1 << 40,
    budget: budget,
  ) else panic("there are billions")

  // The last version may go over.
  lines = versions[..versions.size - 1].flat_map(version => version.lines)
  expect lines.size <= budget and lines.sum(line => line.text.size) <= 64 * budget
}

// That check reads a version once for each required wording. A step is worth about a kilobyte.
test "the budget limits the time that's spent checking a long price list's versions" {
  items = List.filled_by(1000, i => required(" item {i};"))
  endings = List.filled_by(30, i => optional(text(" {i}"), 1))
  budget = 50_000
  outcome = advert(sequence(items + endings))
    .fit(Space { width: 80, height: largest }, count: 1 << 40, budget: budget)
  :out_of_budget(versions) = outcome else panic("there are billions")

  lines = versions[..versions.size - 1].flat_map(version => version.lines)
  expect items.size * lines.sum(line => line.text.size) <= 1024 * budget
  expect versions.size >= 3
}

// The first detail has the second in a million places that overlap, and runs into it in all of
// them.
test "a long detail that repeats itself is checked in good time" {
  (note, offer) = ("ab ".repeat(2_000_000), "ab ".repeat(1_000_000) + "a")
  part = sequence([field("note"), text(" - "), required_field("offer")])
  expect best(part, largest, 1, [("note", note), ("offer", offer)]) == ["{note}- {offer}"]
}
