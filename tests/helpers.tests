import copyfit { Advert, Font, Outcome, Part, Space, TypeSize }

// In a monospaced font, this makes a space's width its columns and its height its lines.
pub const plain = TypeSize { em: 1, line_height: 1 }

pub fn advert(part: Part) -> Advert { Advert.new(part, Font.monospaced(), plain) }

// Shows each version that was found as its penalty and its lines, as in "2: Open/Mon".
pub fn shown(outcome: Outcome) -> List<Text> {
  :found(versions) = outcome else panic("expected versions, but got {outcome}")
  versions.map(version => "{version.penalty}: {version.lines.map(line => line.text).join("/")}")
}

pub fn best(part: Part, width: Int, height: Int, details: List<(Text, Text)> = []) -> List<Text> {
  shown(advert(part).fit(Space { width, height }, Map.of_pairs(details), count: 10))
}
