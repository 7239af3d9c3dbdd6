import copyfit { Advert, Font, Outcome, Part, Space, TypeSize }

// In a monospaced font, this makes a space's width its columns and its height its lines.
pub const plain = TypeSize { em: 1, line_height: 1 }

pub fn advert(part: Part) -> Advert { Advert.new(part, Font.monospaced(), plain) }

// Shows the versions of a search that finished, or none if nothing fits. A line ends in " ~ " if
// its last word carries on, and any penalty comes last, as in "Open / Mon- ~ Sat (2)".
pub fn shown(outcome: Outcome) -> List<Text> {
  expect outcome is :found([_, ..]) | :nothing_fits

  outcome.versions().map(version => {
    lines = version.lines.map(line => line.text + if line.carries_on { " ~ " } else { " / " })
    wording = copy lines.join("").trim_suffix(" / ")
    if version.penalty == 0 { wording } else { "{wording} ({version.penalty})" }
  })
}

// Shows the best ten versions in any box.
pub fn best(part: Part, width: Int, height: Int, details: List<(Text, Text)> = []) -> List<Text> {
  shown(advert(part).fit(Space { width, height }, Map.of_pairs(details), count: 10))
}

// Shows the best five in a box three lines high, for copy whose only field is called "detail".
pub fn listed(
  part: Part,
  width: Int,
  detail: Str = "",
  font: Font = Font.monospaced(),
) -> List<Text> {
  details = Map.of_pairs([(copy "detail", copy detail)])
  shown(Advert.new(part, font, plain).fit(Space { width, height: 3 }, details, count: 5))
}
