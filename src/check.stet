// Checks finished versions from their text alone. It shares nothing with the search but the font.
import ./font { Font }
import ./layout { Space }
import ./version { Line, Version }

// Whether the versions are cheapest first, and each one fits and has all the required wording.
pub fn are_sound(versions: [Version], space: Space, font: Font, required: [Text]) -> Bool {
  versions.map(version => version.penalty).is_sorted()
    and versions.all(version => fits(version, space, font) and contains_all(version, required))
}

fn fits(version: Version, space: Space, font: Font) -> Bool {
  version.lines.all(line => is_narrow_enough(line, space, font))
    and version.lines.sum(line => line.size.line_height) <= space.height
}

fn is_narrow_enough(line: Line, space: Space, font: Font) -> Bool {
  units = font.measure(line.text) catch _ { return false }
  i128(units) * line.size.em <= space.width * font.units_per_em
}

// The end of a line is read as a space.
fn contains_all(version: Version, required: [Text]) -> Bool {
  whole = version.lines.map(line => line.text).join(" ")
  required.all(wording => whole.contains(wording))
}
