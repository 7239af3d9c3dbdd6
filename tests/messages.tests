import copyfit { Abbreviation, BlankAbbreviation, CanBeLeftOut, EmptyChoice, MissingDetail }

test "each failure says what to mend" {
  expect "{CanBeLeftOut { wording: :text("Terms apply.") }}"
    == `some choices leave out the required wording "Terms apply."`
  expect "{CanBeLeftOut { wording: :field("town") }}"
    == `some choices leave out the required field "town"`
  expect "{MissingDetail { name: "town" }}" == `the advertisement needs a value for "town"`
  expect "{EmptyChoice {}}" == "a choice needs at least one alternative"

  abbreviation = Abbreviation { full: "Road", short: "", penalty: 1 }
  expect "{BlankAbbreviation { abbreviation }}"
    == `can't abbreviate "Road" as "", since one is blank`
}
