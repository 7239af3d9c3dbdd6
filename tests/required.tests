import copyfit { CanBeLeftOut, Space, choose, optional, required, sequence, sized, text }
import ./helpers { advert, best, plain }

test "required wording wraps, but is never shortened to fit" {
  part = sequence([optional(text("Sale! "), 1), required("Terms apply.")])
  expect best(part, 6, 2) == ["Terms / apply. (1)"]
  expect advert(part).fit(Space { width: 11, height: 1 }) == :nothing_fits
}

test "copy that could leave out or change required wording is refused" {
  terms = required("Terms apply.")
  part = match each(0..5) {
    0 => optional(terms, 1_000_000)
    1 => choose([(text("Sale"), 0), (terms, 1)])
    2 => choose([(terms, 0), (required("T&Cs apply."), 1)])
    3 => choose([(terms, 0), (terms, 1), (text("Terms apply."), 2)])
    else => sized([(plain, 0)], sequence([text("Sale "), optional(sequence([terms]), 1)]))
  }

  expect advert(part) fails CanBeLeftOut { wording: :text("Terms apply.") }
}

test "alternatives may put required wording in different places" {
  first = sequence([required("Rosa's "), text("is open. "), required("Terms apply.")])
  second = sequence([required("Terms  apply. "), required("Rosa's")])
  expect best(choose([(first, 0), (second, 4)]), 12, 2) == ["Terms apply. / Rosa's (4)"]
}

test "a repeat of required wording may be left out" {
  name = required("Rosa's")
  expect best(sequence([name, optional(sequence([text(", only "), name]), 1)]), 9, 1)
    == ["Rosa's (1)"]
}
