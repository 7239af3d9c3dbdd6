// Checks finished versions from their text alone. It shares nothing with the search but the font.
import ./font { Font }
import ./layout { Space }
import ./letters { begins_with_letter, ends_with_letter, is_mid_word, max_char_size }
import ./version { Line, Version }

pub spec fn are_cheapest_first(versions: [Version]) -> Bool {
  every i in 1..versions.size { versions[i - 1].penalty <= versions[i].penalty }
}

pub spec fn fits_across(line: Line, space: Space, font: Font) -> Bool {
  font.can_print(line.text)
    and font.width(line.text) * line.size.em <= space.width * font.units_per_em
}

pub spec fn fits_in(lines: [Line], space: Space, font: Font) -> Bool {
  (every line in lines { fits_across(line, space, font) })
    and lines.sum(line => line.size.line_height) <= space.height
}

// Whether each word that carries on to another line was broken after a hyphen between two letters.
pub fn breaks_only_at_hyphens(lines: [Line]) -> Bool {
  every i in 0..lines.size {
    not lines[i].carries_on
      or (i + 1 < lines.size and meet_at_hyphen(lines[i].text, lines[i + 1].text))
  }
}

fn meet_at_hyphen(first: [u8], second: [u8]) -> Bool {
  claim never panics

  first.strip_suffix("-") is some(start) and ends_with_letter(start) and begins_with_letter(second)
}

// The end of a line is read as a space, unless its last word carries on.
pub spec fn read_out(lines: [Line]) -> [u8] {
  last = lines.last() else return []
  if lines.size == 1 { return last.text }

  earlier = read_out(lines[..lines.size - 1])
  if lines[lines.size - 2].carries_on { earlier + last.text } else { earlier + " " + last.text }
}

// Whether the wording is at this place, and nothing runs into it.
spec fn is_intact_at(text: [u8], wording: [u8], at: Int) -> Bool {
  text.size <= 1 << 48  // Every text in memory is.
    and appears_at(text, wording, at)
    and not is_mid_word(text, at)
    and not is_mid_word(text, at + wording.size)
}

spec fn has_intact(text: [u8], wording: [u8]) -> Bool {
  any at in 0..text.size + 1 { is_intact_at(text, wording, at) }
}

pub spec fn has_all(lines: [Line], required: [Text]) -> Bool {
  every wording in required { has_intact(read_out(lines), wording) }
}

pub fn are_sound(versions: [Version], space: Space, font: Font, required: [Text]) -> Bool {
  claim result
    == (are_cheapest_first(versions) and every version in versions {
      fits_in(version.lines, space, font)
        and breaks_only_at_hyphens(version.lines)
        and has_all(version.lines, required)
    })

  var whole = ""
  for i, version in versions {
    if i > 0 and version.penalty < versions[i - 1].penalty { return false }

    checked = if i > 0 { versions[i - 1].lines[..] } else { version.lines[..0] }
    if not fits(version.lines, checked, space, font) { return false }
    if not breaks_only_at_hyphens(version.lines) { return false }
    if not contains_all(version.lines, required, edit whole) { return false }
  }

  true
}

// The lines in `checked` are known to be narrow enough. Most lines are among those, as far from the
// top or from the foot.
fn fits(lines: [Line], checked: [Line], space: Space, font: Font) -> Bool {
  proved require every line in checked { fits_across(line, space, font) }
  claim result == fits_in(lines, space, font)

  for i, line in lines {
    if is_at(line, checked, i) or is_at(line, checked, i + checked.size - lines.size) { continue }
    if not is_narrow_enough(line, space, font) { return false }
  }

  lines.sum(line => line.size.line_height) <= space.height
}

inline fn is_at(line: Line, lines: [Line], i: Int) -> Bool {
  0 <= i < lines.size and lines[i] == line
}

fn is_narrow_enough(line: Line, space: Space, font: Font) -> Bool {
  claim result == fits_across(line, space, font)

  units = font.measure(line.text) catch _ { return false }
  i128(units) * line.size.em <= space.width * font.units_per_em
}

// `whole` is scratch space.
fn contains_all(lines: [Line], required: [Text], edit whole: Text) -> Bool {
  claim result == has_all(lines, required)

  if required.is_empty() { return true }

  whole.clear()
  whole.reserve(lines.sum(line => line.text.size + 1))
  for i, line in lines {
    invariant whole == read_out(lines[..i])

    if i > 0 and not lines[i - 1].carries_on { whole.push(' ') }
    whole.add(line.text)
  }

  required.all(wording => contains_intact(whole, wording))
}

fn contains_intact(text: [u8], wording: [u8]) -> Bool {
  claim result == has_intact(text, wording)

  var start = 0, previous = -1
  while start <= text.size and text[start..].find_bytes(wording) is some(offset) {
    invariant previous < start
      and every earlier in 0..start { not is_intact_at(text, wording, earlier) }
    decreases text.size + 1 - start

    at = start + offset
    if not is_mid_word(text, at) and not is_mid_word(text, at + wording.size) { return true }

    start = at + 1

    // For as long as the text repeats itself, so do the wording's neighbors. Trying each of those
    // places would take quadratic time, since they may overlap.
    if previous >= max_char_size {
      repeat = text[previous - max_char_size..].common_prefix(text[at - max_char_size..]).size
      start += max(repeat - wording.size - 2 * max_char_size, 0)
      proof a_repeat_has_nothing_new(text, wording, previous, at, repeat, start)
    }

    previous = at
  }

  false
}

proof fn a_repeat_has_nothing_new(
  text: [u8],
  wording: [u8],
  previous: Int,
  at: Int,
  repeat: Int,
  end: Int,
) {
  spec (first, period) = (at - max_char_size, at - previous)

  require max_char_size <= previous < at and first + repeat <= text.size
  require every i in first..first + repeat { text[i] == text[i - period] }
  require every earlier in 0..at + 1 { not is_intact_at(text, wording, earlier) }
  require end <= at + 1 + max(repeat - wording.size - 2 * max_char_size, 0)
  decreases max(end, 0)

  claim every earlier in 0..end { not is_intact_at(text, wording, earlier) }

  if end > at + 1 {
    place = end - 1
    a_repeat_has_nothing_new(text, wording, previous, at, repeat, place)
    prove not is_intact_at(text, wording, place - period)
  }
}
