// A plain version of the package, which writes out every way to make the choices, sets each one,
// and sorts those that fit. It uses the package's types, but none of its code. against_model.tests
// compares the two.
import copyfit { Abbreviation, Details, Line, Part, Space, TypeSize, Version, Wording }

pub const largest = 1_000_000_000
pub const base_size = TypeSize { em: 3, line_height: 4 }

// What a font is made from.
pub data Face { units_per_em: Int, advances: List<(Char, u16)> }

const letters: List<(Char, u16)> = [(' ', 1), ('a', 1), ('b', 2), ('c', 3), ('é', 2)]

// "ß" grows, the capitals of "ǰ" end in an accent, and U+0345 is an accent whose capital is a
// letter. The Greek mu has a capital, and the micro sign, U+00B5, stays as it is.
const capitals: List<(Text, Text)> = [
  ("a", "A"),
  ("b", "B"),
  ("c", "C"),
  ("é", "É"),
  ("ß", "SS"),
  ("ǰ", "J\u{30c}"),
  ("\u{345}", "Ι"),
  ("\u{3bc}", "\u{39c}"),
]

const all_letters = "abcéßǰABCÉSJΙ\u{b5}\u{3bc}\u{39c}"

pub const usual = Face {
  units_per_em: 3,
  advances: letters
    + "ABCÉSJΙßǰ\u{b5}\u{3bc}\u{39c}".chars.map(letter => (letter, u16(1 + Int(letter) % 3)))
    + ",.;:!?)(-'1\u{30c}\u{345}".chars.map(char => (char, u16(Int(char) % 2))),
}

// One way to make the choices. Each paragraph starts on a new line.
pub data Draft { penalty: Int = 0, paragraphs: List<Paragraph>, required: List<Requirement> = [] }

pub data Paragraph {
  text: Text,
  size: TypeSize,
  breakable: List<Stretch> = [],
  kept: List<Stretch> = [],
}

// The bytes of a paragraph that a marked part printed.
pub data Stretch { start: Int = 0, end: Int }

fn moved(stretches: [Stretch], offset: Int) -> List<Stretch> {
  stretches.map(stretch => Stretch { start: stretch.start + offset, end: stretch.end + offset })
}

// Required wording, and the bytes of a paragraph that it's printed in.
pub data Requirement { wording: Wording, paragraph: Int = 0, start: Int = 0, size: Int }

fn draft(text: Str, size: TypeSize) -> Draft { Draft { paragraphs: [Paragraph { text, size }] } }

fn required_draft(text: Str, size: TypeSize, wording: Wording) -> Draft {
  Draft { ..draft(text, size), required: [Requirement { wording, size: text.size }] }
}

// Two full stops that meet are printed as one.
fn joined(first: Str, second: Str) -> Text {
  (if second.starts_with(".") { first.trim_suffix(".") } else { first }) + second
}

// The second draft's first paragraph runs on from the first draft's last.
fn followed_by(first: Draft, second: Draft) -> Draft {
  var paragraphs = first.paragraphs
  last = paragraphs.size - 1
  paragraphs[last].text = joined(paragraphs[last].text, second.paragraphs[0].text)
  join = paragraphs[last].text.size - second.paragraphs[0].text.size
  paragraphs[last].breakable.extend(moved(second.paragraphs[0].breakable, join))
  paragraphs[last].kept.extend(moved(second.paragraphs[0].kept, join))
  paragraphs.extend(second.paragraphs[1..])
  required = first.required + second.required.map(own => Requirement {
    ..own,
    paragraph: last + own.paragraph,
    start: own.start + if own.paragraph == 0 { join } else { 0 },
  })

  Draft { penalty: first.penalty + second.penalty, paragraphs, required }
}

fn at_penalty(all: [Draft], penalty: Int) -> List<Draft> {
  all.map(one => Draft { ..one, penalty: one.penalty + penalty })
}

// Returns every way to write these words, with its penalty.
fn spellings(words: [Str], abbreviations: [Abbreviation]) -> List<(List<Text>, Int)> {
  if words.is_empty() { return [([], 0)] }

  var starts: List<(Text, Int, Int)> = [(words[0], 1, 0)]
  for Abbreviation { full, short, penalty } in abbreviations {
    for count in 1..=words.size {
      ending = copy words[..count].join(" ").strip_prefix(full) else continue
      if ending.chars.all(char => char is ',' | '.' | ';' | ':' | '!' | '?' | ')') {
        starts.push((joined(short, ending), count, penalty))
      }
    }
  }

  starts.flat_map(((start, count, penalty)) => {
    spellings(words[count..], abbreviations).map(((rest, more)) => ([start] + rest, penalty + more))
  })
}

fn printed(text: Str, in_capitals: Bool) -> Text {
  var wording = copy text
  if in_capitals {
    for (small, capital) in capitals { wording = wording.replace(small, capital) }
  }

  wording
}

// Returns every draft, in the order of the choices.
pub fn drafts(
  part: Part,
  size: TypeSize,
  details: Details,
  in_capitals: Bool = false,
) -> List<Draft> {
  blank = Paragraph { text: "", size }
  match part {
    :text(text) => [draft(printed(text, in_capitals), size)]
    :required(text) => [required_draft(text, size, :text(text.words().list().join(" ")))]
    :required_field(name) => [required_draft(details[name].trim(), size, :field(name))]
    :field(name, abbreviations) => spellings(details[name].words().list(), abbreviations)
      .map(((words, penalty)) => Draft {
        ..draft(printed(words.join(" "), in_capitals), size),
        penalty,
      })
    :line_break => [Draft { paragraphs: [blank, blank] }]
    :choice(options) => options.flat_map(
      ((inner, cost)) => at_penalty(drafts(inner, size, details, in_capitals), cost)
    )
    :sized(sizes, inner) => sizes.flat_map(((inner_size, cost)) => {
      at_penalty(drafts(inner, inner_size, details, in_capitals), cost).map(one => {
        required = one.required.map(own => Requirement { ..own, paragraph: own.paragraph + 1 })
        Draft { ..one, paragraphs: [blank] + one.paragraphs + [blank], required }
      })
    })
    :breakable(inner) => {
      var all = drafts(inner, size, details, in_capitals)
      for edit one in all {
        for edit paragraph in one.paragraphs {
          paragraph.breakable.push(Stretch { end: paragraph.text.size })
        }
      }

      all
    }
    :kept_together(inner) => {
      var all = drafts(inner, size, details, in_capitals)
      for edit one in all {
        one.paragraphs[0].kept.push(Stretch { end: one.paragraphs[0].text.size })
      }

      all
    }
    :capitals(inner) => drafts(inner, size, details, in_capitals: true)
    :sequence(parts) => {
      var all: List<Draft> = [draft("", size)]
      for inner in parts {
        endings = drafts(inner, size, details, in_capitals)
        all = all.flat_map(start => endings.map(ending => followed_by(start, ending)))
      }

      all
    }
  }
}

// Returns the required wording that some drafts have and others lack.
pub fn uncertain(all: [Draft]) -> List<Wording> {
  wordings = all.map(one => one.required.map(own => own.wording))
  Set.of(wordings.join([])).filter(wording => wordings.any(own => not own.has(wording))).keys()
}

// Returns the required wording that begins or ends inside a word of some draft, if every detail is
// a letter.
pub fn run_into(part: Part) -> Set<Wording> {
  details: Details = Map.of_pairs([("shop", "b"), ("town", "b"), ("offer", "b")])
  var found = Set<Wording>()
  for one in drafts(part, base_size, details) {
    for Requirement { wording, paragraph, start, size } in one.required {
      text = one.paragraphs[paragraph].text
      if size > 0 and (is_inside_word(text, start) or is_inside_word(text, start + size)) {
        found.add(wording)
      }
    }
  }

  found
}

fn is_inside_word(text: Str, at: Int) -> Bool { is_between(all_letters + "1", text, at, at) }

fn is_between(alphabet: Str, text: Str, start: Int, end: Int) -> Bool {
  alphabet.chars.any(char => text[..start].ends_with("{char}"))
    and alphabet.chars.any(char => text[end..].starts_with("{char}"))
}

fn is_too_wide(text: Str, size: TypeSize, space: Space, face: Face) -> Bool {
  var units = 0
  for (char, advance) in face.advances { units += text.count("{char}") * advance }
  units * size.em > space.width * face.units_per_em
}

// Whether a line may end with the byte before `at`.
fn Paragraph.may_end_at(self, at: Int) -> Bool {
  ends_word = not @text[at - 1].is_space() and (at == @text.size or @text[at].is_space())
  is_at_hyphen = @text[at - 1] == '-'
    and @breakable.any(stretch => stretch.start < at <= stretch.end)
    and is_between(all_letters, @text, at - 1, at)
  (ends_word or is_at_hyphen) and not @kept.any(stretch => {
    stretch.start < at < stretch.end
      and not @text[stretch.start..at].is_blank()
      and not @text[at..stretch.end].is_blank()
  })
}

// Returns the wording up to each place where a line may end, and whether a space comes before it.
fn Paragraph.pieces(self) -> List<(Text, Bool)> {
  var pieces = List<(Text, Bool)>(), start = 0
  for at in 1..=@text.size {
    if @may_end_at(at) {
      pieces.push((@text[start..at].words().list().join(" "), @text[start].is_space()))
      start = at
    }
  }

  pieces
}

pub fn typeset(one: Draft, space: Space, face: Face) -> Version? {
  var lines = List<Line>()
  for paragraph in one.paragraphs {
    size = paragraph.size
    for i, (piece, is_spaced) in paragraph.pieces() {
      if is_too_wide(piece, size, space, face) { return none }

      more = if is_spaced { " {piece}" } else { piece }
      if i == 0 or is_too_wide(lines[lines.size - 1].text + more, size, space, face) {
        if i > 0 { lines[lines.size - 1].carries_on = not is_spaced }
        lines.push(Line { text: piece, size })
      } else {
        lines[lines.size - 1].text.add(more)
      }
    }
  }

  if lines.sum(line => line.size.line_height) > space.height { return none }
  Version { penalty: one.penalty, lines }
}

pub fn wording(version: Version) -> List<Line> {
  var words = List<Line>(), unbroken = ""
  for line in version.lines {
    unbroken.add(line.text)
    if not line.carries_on {
      words.extend(unbroken.words().map(text => Line { text, size: line.size }))
      unbroken.clear()
    }
  }

  words
}

// Returns every version that fits, best first.
pub fn plain_fit(all: [Draft], space: Space, face: Face = usual) -> List<Version> {
  var versions = List<Version>(), wordings = Set<List<Line>>()
  for version in all
      .filter_map(one => typeset(one, space, face))
      .sorted_by(version => version.penalty) {
    if wordings.add(wording(version)) { versions.push(version) }
  }

  versions
}
