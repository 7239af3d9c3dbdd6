import copyfit {
  Abbreviation, Part, abbreviated, breakable, choose, field, line_break, optional, required_field,
  sequence, sized, text,
}
import ./helpers { listed, plain }

const stratford = "Stratford-upon-Avon"

fn town() -> Part {
  field("detail", [Abbreviation { full: "upon", short: "u.", penalty: 1 }])
}

test "a breakable town takes as much of each line as fits, and is still one word" {
  part = sequence([text("Now in "), breakable(each(town(), required_field("detail")))])
  expect listed(part, 26, stratford) == ["Now in Stratford-upon-Avon"]
  expect listed(part, 17, stratford) == ["Now in Stratford- ~ upon-Avon"]
  expect listed(part, 10, stratford) == ["Now in / Stratford- ~ upon-Avon"]
  expect listed(part, 9, stratford) == []
}

test "a hyphen that isn't in a breakable part doesn't break" {
  expect listed(sequence([text("Now in "), town()]), 17, stratford) == []
  expect listed(sequence([breakable(text("ab")), text("-"), breakable(text("cd"))]), 3) == []
}

test "the letters around a hyphen may come from any parts" {
  days = [abbreviated("Monday", "Mon", 1), text("-"), abbreviated("Saturday", "Sat", 2)]
  expect listed(breakable(sequence(days)), 8)
    == ["Monday- ~ Saturday", "Mon- ~ Saturday (1)", "Monday- ~ Sat (2)", "Mon-Sat (3)"]
  expect listed(sequence([text("ab"), breakable(text("-")), text("cd")]), 3) == ["ab- ~ cd"]
  expect listed(sequence([text("ab"), town(), breakable(text("-cd"))]), 3, "") == ["ab- ~ cd"]
}

test "whether a hyphen breaks depends on what's chosen beside it" {
  digit = optional(text("2"), 1)
  expect listed(sequence([text("ab"), digit, breakable(text("-")), digit, text("cd")]), 4)
    == ["ab- ~ cd (2)"]
}

test "only a hyphen between two letters breaks" {
  expect listed(breakable(text("2-for-1")), 6) == []
  expect listed(breakable(text("ab--cd")), 5) == []
  expect listed(breakable(text(each("9-5", "a–b", "a‐b", "º-a", "e\u{301}-a", "a-東"))), 2) == []
  expect listed(breakable(text("é-Ж-ǅ")), 2) == ["é- ~ Ж- ~ ǅ"]
}

test "a hyphen in an abbreviation breaks too" {
  days =
    field("detail", [Abbreviation { full: "Monday to Saturday", short: "Mon-Sat", penalty: 2 }])
  expect listed(breakable(days), 4, "Monday to Saturday") == ["Mon- ~ Sat (2)"]
}

test "a town can be broken at a price" {
  part = sequence([text("In "), choose([(field("detail"), 0), (breakable(field("detail")), 3)])])
  expect listed(part, 19, stratford) == ["In / Stratford-upon-Avon"]
  expect listed(part, 18, stratford) == ["In Stratford-upon- ~ Avon (3)"]
}

test "a broken word isn't the same wording as two words" {
  expect listed(breakable(abbreviated("ab-cd", "ab- cd", 1)), 3) == ["ab- ~ cd", "ab- / cd (1)"]
}

test "no word carries on over a line break or the edge of a sized part" {
  rest = each(sequence([line_break(), text("cd-ef")]), sized([(plain, 0)], text("cd-ef")))
  expect listed(breakable(sequence([text("ab-"), rest])), 3) == ["ab- / cd- ~ ef"]
}
