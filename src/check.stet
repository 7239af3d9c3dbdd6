// Checks finished versions from their text alone. It shares nothing with the search but the font.
import ./font { Font }
import ./layout { Space }
import ./version { Line, Version }

// Whether the versions are cheapest first, and each one fits and has all the required wording.
pub fn are_sound(versions: [Version], space: Space, font: Font, required: [Text]) -> Bool {
  var whole = ""
  for i, version in versions {
    if i > 0 and version.penalty < versions[i - 1].penalty { return false }

    checked = if i > 0 { versions[i - 1].lines[..] } else { version.lines[..0] }
    if not fits(version.lines, checked, space, font) { return false }
    if not contains_all(version.lines, required, edit whole) { return false }
  }

  true
}

// The lines in `checked` are known to be narrow enough. Most lines are among those, as far from the
// top or from the foot.
fn fits(lines: [Line], checked: [Line], space: Space, font: Font) -> Bool {
  for i, line in lines {
    if is_at(line, checked, i) or is_at(line, checked, i + checked.size - lines.size) { continue }
    if not is_narrow_enough(line, space, font) { return false }
  }

  lines.sum(line => line.size.line_height) <= space.height
}

inline fn is_at(line: Line, lines: [Line], i: Int) -> Bool {
  0 <= i < lines.size and lines[i] == line
}

fn is_narrow_enough(line: Line, space: Space, font: Font) -> Bool {
  units = font.measure(line.text) catch _ { return false }
  i128(units) * line.size.em <= space.width * font.units_per_em
}

// The end of a line is read as a space. `whole` is scratch space.
fn contains_all(lines: [Line], required: [Text], edit whole: Text) -> Bool {
  if required.is_empty() { return true }

  whole.clear()
  whole.reserve(lines.sum(line => line.text.size + 1))
  for i, line in lines {
    if i > 0 { whole.push(' ') }
    whole.add(line.text)
  }

  required.all(wording => whole.contains(wording))
}
