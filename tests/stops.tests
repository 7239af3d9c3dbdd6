import copyfit { Abbreviation, Part, Space, field, sequence, text }
import ./helpers { advert, best }

fn address() -> Part {
  field("address", [Abbreviation { full: "Street", short: "St.", penalty: 1 }])
}

test "an abbreviation shares its stop with the end of the sentence, and is measured that way" {
  part = sequence([address(), text(". Open")])
  details: List<(Text, Text)> = [("address", "High Street")]
  expect best(part, 17, 1, details) == ["0: High Street. Open", "1: High St. Open"]
  expect best(part, 13, 1, details) == ["1: High St. Open"]
  expect advert(part).fit(Space { width: 12, height: 1 }, Map.of_pairs(details)) == :nothing_fits
}
