// Wording that's pasted from another program can have characters in it that nobody can see.

// Drops soft hyphens, left-to-right marks and the marks that end them, and makes vertical tabs and
// Unicode's hyphens ordinary. Right-to-left marks stay, so that they're refused: without them, the
// wording would be printed in the wrong order.
pub fn cleaned(text: Str) -> Text {
  if text.is_ascii() and not text.has('\u{b}') { return copy text }

  var clean = ""
  for char in text.chars {
    match char {
      '\u{ad}' | '\u{200e}' | '\u{202a}' | '\u{202c}' | '\u{202d}' | '\u{2066}' | '\u{2069}' => {}
      '\u{b}' => clean.push('\n')
      '\u{2010}' => clean.push('-')
      else => clean.push_char(char)
    }
  }

  clean
}
