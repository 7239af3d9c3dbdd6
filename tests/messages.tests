import copyfit {
  Abbreviation, BlankAbbreviation, BreakInKeptPart, CanBeLeftOut, EmptyChoice, MissingDetail,
  RunInto,
}

test "each failure says what to mend" {
  expect "{CanBeLeftOut { wording: :text("Terms apply.") }}"
    == `some choices leave out the required wording "Terms apply."`
  expect "{CanBeLeftOut { wording: :field("town") }}"
    == `some choices leave out the required field "town"`
  expect "{RunInto { wording: :text("Only £5") }}"
    == `a letter, a digit or a field can run into the required wording "Only £5"`
  expect "{RunInto { wording: :field("town") }}"
    == `a letter, a digit or a field can run into the required field "town"`
  expect "{MissingDetail { name: "town" }}" == `the advertisement needs a value for "town"`
  expect "{EmptyChoice {}}" == "a choice needs at least one alternative"
  expect "{BreakInKeptPart {}}"
    == "a part that's kept together can't hold a line break or a sized part"

  abbreviation = Abbreviation { full: "Road", short: "", penalty: 1 }
  expect "{BlankAbbreviation { abbreviation }}"
    == `can't abbreviate "Road" as "", since one is blank`
}
