import copyfit {
  Advert, CanBeLeftOut, Details, Font, MissingDetail, MissingGlyph, Space, choose, field, optional,
  required_field, sequence, text,
}
import ./helpers { advert, best, plain, shown }

const roomy = Space { width: 99, height: 9 }

fn in_town(town: Str) -> Details { Map.of_pairs([("town", copy town)]) }

test "one advertisement is fitted around each town's name" {
  ad = advert(sequence([optional(text("Now open in "), 2), required_field("town"), text("!")]))
  space = Space { width: 20, height: 1 }
  expect shown(ad.fit(space, in_town("Ely"), 1)) == ["Now open in Ely!"]
  expect shown(ad.fit(space, in_town("Newcastle upon Tyne"), 1)) == ["Newcastle upon Tyne! (2)"]
  expect ad.fit(space, in_town("Saltburn-by-the-Sea North")) == :nothing_fits
}

test "a field can be used twice, and its stray spaces are dropped" {
  part = sequence([text("("), field("town"), text(") "), field("town"), text(".")])
  expect best(part, 30, 1, [("town", " St\n Ives "), ("unused", "x")]) == ["(St Ives) St Ives."]
}

test "every field needs a value, even one that the best version leaves out" {
  ad = advert(choose([(text("Open"), 0), (field("offer"), 1)]))
  expect ad.fit(roomy, in_town("Ely"), 1) fails MissingDetail { name: "offer" }
}

test "only a field that isn't required may be blank" {
  blank = each("", " \n", "\u{a0}")
  expect advert(required_field("town")).fit(roomy, in_town(blank)) fails MissingDetail {
    name: "town",
  }

  expect advert(field("town")).fit(roomy, in_town(blank)) is :found(_)
}

test "a required field that has only a byte order mark is blank" {
  ad = advert(sequence([text("Now open in "), required_field("town"), text("!")]))
  expect ad.fit(roomy, in_town("\u{feff}")) fails MissingDetail { name: "town" }
}

test "copy that could leave out a required field is refused" {
  part = choose([(required_field("town"), 0), (field("town"), 1)])
  expect advert(part) fails CanBeLeftOut { wording: :field("town") }
}

test "a character that the font lacks is refused, in the copy or in a detail" {
  font = Font.proportional(10, Map.of_pairs([(' ', u16(3)), ('o', u16(5))]))
  expect Advert.new(optional(text("oh"), 1), font, plain) fails MissingGlyph { char: 'h' }
  expect Advert.new(field("town"), font, plain).fit(roomy, in_town("oŁ")) fails MissingGlyph {
    char: 'Ł',
  }
}

test "a detail is refused even if the space is too small to need a search" {
  ad = advert(sequence([text("Rosa's Pizza in "), field("town")]))
  space = Space { width: 1, height: 1 }
  expect ad.fit(space) fails MissingDetail { name: "town" }
  expect ad.fit(space, Map.of_pairs([("town", "Le\u{7}eds")])) fails MissingGlyph { char: '\u{7}' }
  expect ad.fit(space, Map.of_pairs([("town", " Leeds\n")])) == :nothing_fits
}
