// Compares the machine with a plain version, which writes out every way to make the choices, sets
// each one, and sorts those that fit. It uses the package's types, but none of its code.
import copyfit {
  Abbreviation, Advert, CanBeLeftOut, Details, Font, Line, Outcome, Part, Penalty, RunInto, Space,
  TypeSize, Version, Wording,
}
import random

const largest = 1_000_000_000
const base_size = TypeSize { em: 3, line_height: 4 }

// What a font is made from.
data Face { units_per_em: Int, advances: List<(Char, u16)> }

const letters: List<(Char, u16)> = [(' ', 1), ('a', 1), ('b', 2), ('c', 3), ('é', 2)]

// "ß" grows, the capitals of "ǰ" end in an accent, and U+0345 is an accent whose capital is a
// letter. The Greek mu has a capital, and the micro sign, U+00B5, stays as it is.
const capitals: List<(Text, Text)> = [
  ("a", "A"),
  ("b", "B"),
  ("c", "C"),
  ("é", "É"),
  ("ß", "SS"),
  ("ǰ", "J\u{30c}"),
  ("\u{345}", "Ι"),
  ("\u{3bc}", "\u{39c}"),
]

const all_letters = "abcéßǰABCÉSJΙ\u{b5}\u{3bc}\u{39c}"

const usual = Face {
  units_per_em: 3,
  advances: letters
    + "ABCÉSJΙßǰ\u{b5}\u{3bc}\u{39c}".chars.map(letter => (letter, u16(1 + Int(letter) % 3)))
    + ",.;:!?)(-'1\u{30c}\u{345}".chars.map(mark => (mark, u16(Int(mark) % 2))),
}

// One way to make the choices. Each paragraph starts on a new line.
data Draft { penalty: Int = 0, paragraphs: List<Paragraph>, required: List<Marked> = [] }

data Paragraph {
  text: Text,
  size: TypeSize,
  breakable: List<Stretch> = [],
  kept: List<Stretch> = [],
}

// The bytes of a paragraph that a marked part printed.
data Stretch { start: Int = 0, end: Int }

fn moved(stretches: [Stretch], offset: Int) -> List<Stretch> {
  stretches.map(stretch => Stretch { start: stretch.start + offset, end: stretch.end + offset })
}

// Required wording, and the bytes of a paragraph that it's printed in.
data Marked { wording: Wording, paragraph: Int = 0, start: Int = 0, size: Int }

fn draft(text: Str, size: TypeSize) -> Draft { Draft { paragraphs: [Paragraph { text, size }] } }

fn required_draft(text: Str, size: TypeSize, wording: Wording) -> Draft {
  Draft { ..draft(text, size), required: [Marked { wording, size: text.size }] }
}

// Two full stops that meet are printed as one.
fn joined(first: Str, second: Str) -> Text {
  (if second.starts_with(".") { first.trim_suffix(".") } else { first }) + second
}

// The second draft's first paragraph runs on from the first draft's last.
fn followed_by(first: Draft, second: Draft) -> Draft {
  var paragraphs = first.paragraphs
  last = paragraphs.size - 1
  paragraphs[last].text = joined(paragraphs[last].text, second.paragraphs[0].text)
  join = paragraphs[last].text.size - second.paragraphs[0].text.size
  paragraphs[last].breakable.extend(moved(second.paragraphs[0].breakable, join))
  paragraphs[last].kept.extend(moved(second.paragraphs[0].kept, join))
  paragraphs.extend(second.paragraphs[1..])
  required = first.required + second.required.map(marked => Marked {
    ..marked,
    paragraph: last + marked.paragraph,
    start: marked.start + if marked.paragraph == 0 { join } else { 0 },
  })

  Draft { penalty: first.penalty + second.penalty, paragraphs, required }
}

fn at_penalty(all: [Draft], penalty: Int) -> List<Draft> {
  all.map(one => Draft { ..one, penalty: one.penalty + penalty })
}

// Returns every way to write these words, with its penalty.
fn spellings(words: [Str], abbreviations: [Abbreviation]) -> List<(List<Text>, Int)> {
  if words.is_empty() { return [([], 0)] }

  var starts: List<(Text, Int, Int)> = [(words[0], 1, 0)]
  for Abbreviation { full, short, penalty } in abbreviations {
    for count in 1..=words.size {
      marks = copy words[..count].join(" ").strip_prefix(full) else continue
      if marks.chars.all(mark => mark is ',' | '.' | ';' | ':' | '!' | '?' | ')') {
        starts.push((joined(short, marks), count, penalty))
      }
    }
  }

  starts.flat_map(((start, count, penalty)) => {
    spellings(words[count..], abbreviations).map(((rest, more)) => ([start] + rest, penalty + more))
  })
}

fn printed(text: Str, in_capitals: Bool) -> Text {
  var wording = copy text
  if in_capitals {
    for (small, capital) in capitals { wording = wording.replace(small, capital) }
  }

  wording
}

// Returns every draft, in the order of the choices.
fn drafts(part: Part, size: TypeSize, details: Details, in_capitals: Bool = false) -> List<Draft> {
  blank = Paragraph { text: "", size }
  match part {
    :text(text) => [draft(printed(text, in_capitals), size)]
    :required(text) => [required_draft(text, size, :text(text.words().list().join(" ")))]
    :required_field(name) => [required_draft(details[name].trim(), size, :field(name))]
    :field(name, abbreviations) => spellings(details[name].words().list(), abbreviations)
      .map(((words, penalty)) => Draft {
        ..draft(printed(words.join(" "), in_capitals), size),
        penalty,
      })
    :line_break => [Draft { paragraphs: [blank, blank] }]
    :choice(options) => options.flat_map(
      ((inner, cost)) => at_penalty(drafts(inner, size, details, in_capitals), cost)
    )
    :sized(sizes, inner) => sizes.flat_map(((inner_size, cost)) => {
      at_penalty(drafts(inner, inner_size, details, in_capitals), cost).map(one => {
        required = one.required.map(marked => Marked { ..marked, paragraph: marked.paragraph + 1 })
        Draft { ..one, paragraphs: [blank] + one.paragraphs + [blank], required }
      })
    })
    :breakable(inner) => {
      var all = drafts(inner, size, details, in_capitals)
      for edit one in all {
        for edit paragraph in one.paragraphs {
          paragraph.breakable.push(Stretch { end: paragraph.text.size })
        }
      }

      all
    }
    :kept_together(inner) => {
      var all = drafts(inner, size, details, in_capitals)
      for edit one in all {
        one.paragraphs[0].kept.push(Stretch { end: one.paragraphs[0].text.size })
      }

      all
    }
    :capitals(inner) => drafts(inner, size, details, in_capitals: true)
    :sequence(parts) => {
      var all: List<Draft> = [draft("", size)]
      for inner in parts {
        endings = drafts(inner, size, details, in_capitals)
        all = all.flat_map(start => endings.map(ending => followed_by(start, ending)))
      }

      all
    }
  }
}

// Returns the required wording that some drafts have and others lack.
fn uncertain(all: [Draft]) -> List<Wording> {
  wordings = all.map(one => one.required.map(marked => marked.wording))
  Set.of(wordings.join([])).filter(wording => wordings.any(own => not own.has(wording))).keys()
}

// Returns the required wording that begins or ends inside a word of some draft, if every detail is
// a letter.
fn run_into(part: Part) -> Set<Wording> {
  details: Details = Map.of_pairs([("shop", "b"), ("town", "b"), ("offer", "b")])
  var found = Set<Wording>()
  for one in drafts(part, base_size, details) {
    for Marked { wording, paragraph, start, size } in one.required {
      text = one.paragraphs[paragraph].text
      if size > 0 and (is_inside_word(text, start) or is_inside_word(text, start + size)) {
        found.add(wording)
      }
    }
  }

  found
}

fn is_inside_word(text: Str, at: Int) -> Bool { is_between(all_letters + "1", text, at, at) }

fn is_between(alphabet: Str, text: Str, start: Int, end: Int) -> Bool {
  alphabet.chars.any(char => text[..start].ends_with("{char}"))
    and alphabet.chars.any(char => text[end..].starts_with("{char}"))
}

fn is_too_wide(text: Str, size: TypeSize, space: Space, face: Face) -> Bool {
  var units = 0
  for (char, advance) in face.advances { units += text.count("{char}") * advance }
  units * size.em > space.width * face.units_per_em
}

// Whether a line may end with the byte before `at`.
fn Paragraph.may_end_at(self, at: Int) -> Bool {
  ends_word = not @text[at - 1].is_space() and (at == @text.size or @text[at].is_space())
  is_at_hyphen = @text[at - 1] == '-'
    and @breakable.any(stretch => stretch.start < at <= stretch.end)
    and is_between(all_letters, @text, at - 1, at)
  (ends_word or is_at_hyphen) and not @kept.any(stretch => {
    stretch.start < at < stretch.end
      and not @text[stretch.start..at].is_blank()
      and not @text[at..stretch.end].is_blank()
  })
}

// Returns the wording up to each place where a line may end, and whether a space comes before it.
fn Paragraph.pieces(self) -> List<(Text, Bool)> {
  var pieces = List<(Text, Bool)>(), start = 0
  for at in 1..=@text.size {
    if @may_end_at(at) {
      pieces.push((@text[start..at].words().list().join(" "), @text[start].is_space()))
      start = at
    }
  }

  pieces
}

fn typeset(one: Draft, space: Space, face: Face) -> Version? {
  var lines = List<Line>()
  for paragraph in one.paragraphs {
    size = paragraph.size
    for i, (piece, is_spaced) in paragraph.pieces() {
      if is_too_wide(piece, size, space, face) { return none }

      more = if is_spaced { " {piece}" } else { piece }
      if i == 0 or is_too_wide(lines[lines.size - 1].text + more, size, space, face) {
        if i > 0 { lines[lines.size - 1].carries_on = not is_spaced }
        lines.push(Line { text: piece, size })
      } else {
        lines[lines.size - 1].text.add(more)
      }
    }
  }

  if lines.sum(line => line.size.line_height) > space.height { return none }
  Version { penalty: one.penalty, lines }
}

fn wording(version: Version) -> List<Line> {
  var words = List<Line>(), unbroken = ""
  for line in version.lines {
    unbroken.add(line.text)
    if not line.carries_on {
      words.extend(unbroken.words().map(text => Line { text, size: line.size }))
      unbroken.clear()
    }
  }

  words
}

// Returns every version that fits, best first.
fn plain_fit(all: [Draft], space: Space, face: Face = usual) -> List<Version> {
  var versions = List<Version>(), wordings = Set<List<Line>>()
  for version in all
      .filter_map(one => typeset(one, space, face))
      .sorted_by(version => version.penalty) {
    if wordings.add(wording(version)) { versions.push(version) }
  }

  versions
}

// Makes random copy. Few letters and small penalties make duplicates and ties common.
// Those of some copy are far apart instead, so that the forecast can't have a lane for each.
type Writer {
  rng: random.Rng,
  scale: Int,
  stops_in_ten: Int,
  marked_in_ten: Int,
  capitals_in_ten: Int,
  choices_left: Int = 6,
  tallest: Int? = none,
  details: Details = Map(),
  may_run_into: Bool = false,
  is_kept: Bool = false,
}

fn Writer.new(seed: u64) -> Writer {
  var rng = random.new(seed)
  scale = [1, 1, 1, 9, 1000, 199_999_999][rng.below(6)]
  stops_in_ten = [0, 0, 1, 4, 8][rng.below(5)]
  marked_in_ten = [0, 0, 1, 3, 5][rng.below(5)]
  capitals_in_ten = [0, 0, 1, 3][rng.below(4)]
  Writer { rng, scale, stops_in_ten, marked_in_ten, capitals_in_ten }
}

// Some copy has no full stops at the ends of its wording, and some has them nearly everywhere.
fn Writer.with_stops(edit self, text: Str) -> Text {
  ends = List.filled_by(2, _ => {
    ".".repeat(if @rng.below(10) < @stops_in_ten { [1, 1, 2][@rng.below(3)] } else { 0 })
  })

  ends.join(text)
}

fn Writer.hyphenated(edit self) -> Text {
  ["-", "a-", "-b", "é-é", "a-b-c", "1-a-1"][@rng.below(6)]
}

fn Writer.of_odd_case(edit self) -> Text {
  ["A", "CC", "ß", "ǰ", "\u{345}", "\u{b5}", "\u{3bc}"][@rng.below(7)]
}

fn Writer.text(edit self) -> Text {
  if @rng.below(10) < @marked_in_ten { return @hyphenated() }

  var text = ""
  for _ in 0..@rng.below(5) {
    text.add(["a", "b", "c", "é", ",", " ", " ", " a ", "\t\r\n"][@rng.below(9)])
    if @rng.below(10) < @marked_in_ten { text.add(@hyphenated()) }
    if @rng.below(10) < @capitals_in_ten { text.add(@of_odd_case()) }
  }

  @with_stops(text)
}

fn Writer.penalty(edit self) -> Penalty {
  [0, 0, 1, 1, 2, 5][@rng.below(6)] * @scale + @rng.below(min(@scale, 2))
}

fn Writer.type_size(edit self) -> TypeSize {
  line_height = if @tallest is some(most) { 1 + @rng.below(most) } else { 3 + @rng.below(2) }
  TypeSize { em: 2 + @rng.below(3), line_height }
}

// Returns how many alternatives the next choice may have, so that all the drafts can be listed.
fn Writer.alternatives(edit self) -> Int {
  if @choices_left == 0 { return 1 }
  @choices_left -= 1
  2 + @rng.below(2)
}

fn Writer.abbreviations(edit self) -> List<Abbreviation> {
  List.filled_by(@alternatives() - 1, _ => {
    full = ["a", "cc", "a cc", "cc a", "cc."][@rng.below(5)]
    Abbreviation {
      full,
      short: @with_stops(["a", "b", "a a", "a-a", "\u{b5}a"][@rng.below(5)]),
      penalty: @penalty(),
    }
  })
}

// The last three marks aren't closing ones, so they stop an abbreviation from matching.
fn Writer.marks(edit self) -> Text {
  marks = [",", ".", ";", ":", "!", "?", ")", "(", "-", "'"]
  List.filled_by([0, 0, 1, 1, 2][@rng.below(5)], _ => marks[@rng.below(marks.size)]).join("")
}

fn Writer.value(edit self) -> Text {
  words = List.filled_by(@rng.below(4), _ => {
    if @rng.below(10) < @capitals_in_ten { return @of_odd_case() }
    ["a", "cc", "cc", "\nacc", "a-cc"][@rng.below(5)] + @marks()
  })

  words.join(" ")
}

fn Writer.required(edit self) -> Part {
  match @rng.below(7) {
    0 => @set_apart(:required_field("shop"))
    1 => @set_apart(:required_field("town"))
    2 => :required(" b\n a ")
    3 => :required(@with_stops(["", "(a)", ","][@rng.below(3)]))
    else => @set_apart(:required(["b a", "c", "é"][@rng.below(3)]))
  }
}

fn Writer.set_apart(edit self, take part: Part) -> Part {
  :sequence([@separator(), part, @separator()])
}

// What keeps required wording apart from its neighbor, unless it may be run into.
fn Writer.separator(edit self) -> Part {
  if @may_run_into and @rng.below(2) == 0 { return :sequence([]) }

  match @rng.below(8) {
    0 if not @is_kept => :line_break
    1 if not @is_kept => :sized([(@type_size(), 0)], :text(@text()))
    else => :text([" ", " ", ",", "-", "."][@rng.below(5)])
  }
}

fn Writer.marked(edit self, depth: Int) -> Part {
  if @rng.below(2) == 0 { return :breakable(@part(depth)) }

  was_kept = replace(edit @is_kept, true)
  count = if depth == 0 { 1 } else { 1 + @rng.below(3) }
  parts = List.filled_by(count, _ => @part(max(depth - 1, 0)))
  @is_kept = was_kept
  :kept_together(:sequence(parts))
}

fn Writer.part(edit self, depth: Int) -> Part {
  if @rng.below(10) < @marked_in_ten { return @marked(depth) }
  if @rng.below(10) < @capitals_in_ten { return :capitals(@part(depth)) }
  if @rng.below(12) == 0 { return @required() }

  match if depth == 0 { @rng.below(3) } else { @rng.below(14) } {
    0..=1 => :text(@text())
    2 => :field(["town", "offer"][@rng.below(2)], @abbreviations())
    3 if not @is_kept => :line_break
    4..=5 => :sequence(List.filled_by(@rng.below(4), _ => @part(depth - 1)))
    6..=7 if not @is_kept =>
      :sized(List.filled_by(@alternatives(), _ => (@type_size(), @penalty())), @part(depth - 1))
    else => :choice(List.filled_by(@alternatives(), _ => (@part(@rng.below(depth)), @penalty())))
  }
}

// This copy may be such as to leave out required wording.
fn Writer.careless(edit self) -> Part {
  @details["shop"] = " {@with_stops("{@value()} b")} "
  @details["town"] = @with_stops("cc{@marks()} {@value()}")
  @details["offer"] = @with_stops(@value())
  :sequence(List.filled_by(7, _ => @part(3)))
}

// Adds any required wording that could be left out, where it can't be.
fn Writer.whole(edit self) -> Part {
  var parts: List<Part> = [@careless()]
  for wording in uncertain(drafts(parts[0], base_size, @details)) {
    parts.insert(
      @rng.below(parts.size + 1),
      @set_apart(match wording {
        :text(text) => :required(text)
        :field(name) => :required_field(name)
      }),
    )
  }

  :sequence(parts)
}

fn Writer.space(edit self) -> Space { Space { width: @rng.below(20), height: @rng.below(30) } }

fn compiled(part: Part) -> Advert {
  Advert.new(part, Font.proportional(usual.units_per_em, Map.of_pairs(usual.advances)), base_size)
}

fn finished(versions: [Version]) -> Outcome {
  if versions.is_empty() { :nothing_fits } else { :found(copy versions) }
}

test "the machine finds what trying every draft finds" (seed: u64) {
  var writer = Writer.new(seed)
  part = writer.whole()
  ad = compiled(part)
  all = drafts(part, base_size, writer.details)
  for _ in 0..6 {
    space = writer.space()
    versions = plain_fit(all, space)
    for count in [1, 2, 3, 7, 1000] {
      expect ad.fit(space, writer.details, count) == finished(versions.first_items(count))
    }
  }
}

test "copy is refused just when one of its drafts lacks required wording" (seed: u64) {
  var writer = Writer.new(seed)
  for _ in 0..10 {
    writer.choices_left = 4
    part = writer.careless()
    left_out = uncertain(drafts(part, base_size, writer.details))
    _ = compiled(part) catch CanBeLeftOut { wording } {
      expect left_out.has(wording)
      continue
    }

    expect left_out.is_empty()
  }
}

test "copy is refused just when one of its drafts runs into required wording" (seed: u64) {
  var writer = Writer.new(seed)
  writer.may_run_into = true
  for _ in 0..10 {
    writer.choices_left = 4
    part = writer.whole()
    spoiled = run_into(part)
    ad = compiled(part) catch RunInto { wording } {
      expect spoiled.has(wording)
      continue
    }

    expect spoiled.is_empty()

    space = writer.space()
    versions = plain_fit(drafts(part, base_size, writer.details), space)
    expect ad.fit(space, writer.details, 7) == finished(versions.first_items(7))
  }
}

// Each alternative has the same required wording, so none is needed outside the choice.
test "it finds the same when the required wording is all inside a choice" (seed: u64) {
  var writer = Writer.new(seed)
  terms = [writer.required(), writer.required()]
  _ = writer.careless()
  writer.choices_left = 4
  part: Part = :choice(List.filled_by(3, _ => {
    var parts: List<Part> = [:text(writer.text()), :field("offer", writer.abbreviations())]
    parts.extend(terms)
    writer.rng.shuffle(edit parts)
    (Part.sequence(parts), writer.penalty())
  }))

  space = writer.space()
  versions = plain_fit(drafts(part, base_size, writer.details), space)
  expect compiled(part).fit(space, writer.details, 7) == finished(versions.first_items(7))
}

test "with any budget, it has the best versions so far, and doesn't guess at the rest" (seed: u64) {
  var writer = Writer.new(seed)
  part = writer.whole()
  ad = compiled(part)
  space = writer.space()
  versions = plain_fit(drafts(part, base_size, writer.details), space)

  var budget = 0
  while ad.fit(space, writer.details, 3, budget) is :out_of_budget(so_far) {
    expect so_far.size < 3 and so_far == versions.first_items(so_far.size)
    budget += 1 + budget / 8
  }

  expect ad.fit(space, writer.details, 3, budget) == finished(versions.first_items(3))
}

// The forecast rounds widths if a line has more than 131,071 of the font's units.
test "it finds the same with a font whose units are far finer" (seed: u64) {
  var writer = Writer.new(seed)
  part = writer.whole()
  fine = Map.of_pairs(usual.advances.map(((char, advance)) => (char, advance * 21_845)))
  ad = Advert.new(part, Font.proportional(usual.units_per_em * 21_845, fine), base_size)
  all = drafts(part, base_size, writer.details)
  for _ in 0..6 {
    space = writer.space()
    expect ad.fit(space, writer.details, 7) == finished(plain_fit(all, space).first_items(7))
  }
}

// Returns a space that's just tall enough for one of the drafts, or just too short. A forecast
// that's too high by any amount shows up there.
fn Writer.tight_space(edit self, all: [Draft], width: Int, face: Face) -> Space {
  one = all[@rng.below(all.size)]
  lines = typeset(one, Space { width, height: largest }, face)?.lines else []
  Space { width, height: max(lines.sum(line => line.size.line_height) - @rng.below(2), 0) }
}

// Gives a font odd advances, which the forecast has to round. Any may be 0, even that of a space.
fn Writer.face(edit self) -> Face {
  most = [2, 4, 700, 65_536][@rng.below(4)]
  advances = usual.advances.map(((char, _)) => {
    (char, if @rng.below(6) == 0 { u16(0) } else { u16(@rng.below(most)) })
  })

  Face { units_per_em: 1 + @rng.below(most - 1), advances }
}

test "it finds the same in any font, with lines of any height, in a space that's tight" (
  seed: u64,
) {
  var writer = Writer.new(seed)
  face = writer.face()
  writer.tallest = [1, 7, 1000, 300_000_000, largest][writer.rng.below(5)]
  (size, part) = (writer.type_size(), writer.whole())
  ad = Advert.new(part, Font.proportional(face.units_per_em, Map.of_pairs(face.advances)), size)
  all = drafts(part, size, writer.details)
  for _ in 0..6 {
    space = writer.tight_space(all, writer.rng.below(40), face)
    versions = plain_fit(all, space, face)
    for count in [1, 7] {
      expect ad.fit(space, writer.details, count) == finished(versions.first_items(count))
    }
  }
}

// The forecast rounds a passage's lines if they vary by 64 or more, and stops counting at 8,192.
test "it finds the same when the copy takes thousands of lines" (seed: u64) {
  var writer = Writer.new(seed)
  writer.choices_left = 2
  longest = [150, 150, 150, 600, 9000][writer.rng.below(5)]
  long: Part = :choice(List.filled_by(3, _ => {
    (Part.text(" ccc".repeat(longest - writer.rng.below(150))), writer.penalty())
  }))

  parts: List<Part> = [
    writer.whole(),
    :sized([(writer.type_size(), 0)], long),
    :text(writer.text()),
  ]
  part: Part = :sequence(parts)
  all = drafts(part, base_size, writer.details)
  space = writer.tight_space(all, 18 + writer.rng.below(9), usual)
  expect compiled(part).fit(space, writer.details) == finished(plain_fit(all, space).first_items(3))
}

// The forecast tells at most 64 ways apart to choose the sizes around a part.
test "it finds the same when sized parts are nested deeply" (seed: u64) {
  var writer = Writer.new(seed), part: Part = :text("a")
  for _ in 0..3 + writer.rng.below(6) {
    sizes = List.filled_by(2, _ => (writer.type_size(), writer.penalty()))
    part = :sized(sizes, :sequence([:text(writer.text()), part, :text("{writer.text()} b")]))
  }

  all = drafts(part, base_size, Map())
  space = writer.tight_space(all, 6 + writer.rng.below(14), usual)
  expect compiled(part).fit(space, count: 7) == finished(plain_fit(all, space).first_items(7))
}

// A space is called far too small by the area of the words. If that counted anything that isn't
// printed, it would show when a draft has few gaps, and fills one line.
test "it finds the same when short copy fills its space exactly" (seed: u64) {
  var writer = Writer.new(seed)
  _ = writer.careless()
  writer.choices_left = 2
  var part: Part = :sequence(List.filled_by(3, _ => match writer.rng.below(4) {
    0 => Part.field("offer", writer.abbreviations())
    1 => Part.required(writer.with_stops("-"))
    else => Part.choice(
      List.filled_by(writer.alternatives(), _ => (Part.text(writer.text()), writer.penalty()))
    )
  }))

  if writer.capitals_in_ten > 0 { part = :capitals(part) }

  face = Face { ..usual, advances: usual.advances.map(((char, _)) => (char, u16(char != ' '))) }
  ad = Advert.new(
    part,
    Font.proportional(face.units_per_em, Map.of_pairs(face.advances)),
    base_size,
  )
  all = drafts(part, base_size, writer.details)
  for width in 0..30 {
    space = Space { width, height: base_size.line_height }
    expect ad.fit(space, writer.details, 7) == finished(plain_fit(all, space, face).first_items(7))
  }
}

// Short copy in a narrow box ends a line nearly everywhere that it may.
test "it finds the same when marked copy is set at every width" (seed: u64) {
  var writer = Writer.new(seed)
  _ = writer.careless()
  writer.marked_in_ten = 4
  for _ in 0..6 {
    writer.choices_left = 3
    part: Part = :sequence(List.filled_by(4, _ => writer.part(writer.rng.below(3))))
    all = drafts(part, base_size, writer.details)
    if not uncertain(all).is_empty() { continue }

    ad = compiled(part)
    for width in 1..24 {
      space = writer.tight_space(all, width, usual)
      expect ad.fit(space, writer.details, 7) == finished(plain_fit(all, space).first_items(7))
    }
  }
}

// Copy in parts of a character or two, so that most hyphens, spaces and stops are at an edge.
fn Writer.scraps(edit self, depth: Int, is_kept: Bool = false) -> Part {
  match if depth == 0 { @rng.below(4) } else { @rng.below(14) } {
    0 if not is_kept and @alternatives() > 1 => :choice([(:line_break, 0), (:text(""), 1)])
    0..=3 => :text(["a", "a", "b-", "-b", "-", " ", ".", ""][@rng.below(8)])
    4..=5 => :breakable(@scraps(depth, is_kept))
    6..=7 => :kept_together(@scraps(depth, is_kept: true))
    8..=9 =>
      :choice(List.filled_by(@alternatives(), _ => (@scraps(depth - 1, is_kept), @penalty())))
    else => :sequence(List.filled_by(3, _ => @scraps(depth - 1, is_kept)))
  }
}

test "it finds the same when marked copy is in scraps" (seed: u64) {
  var writer = Writer.new(seed)
  for round in 0..10 {
    writer.choices_left = 3
    var part: Part = :sequence(List.filled_by(3, _ => writer.scraps(2)))
    if round % 2 == 0 { part = :breakable(part) }

    (ad, all) = (compiled(part), drafts(part, base_size, Map()))
    for width in 1..12 {
      space = writer.tight_space(all, width, usual)
      expect ad.fit(space, count: 7) == finished(plain_fit(all, space).first_items(7))
    }
  }
}

// Takes out the marks that say where lines may break.
fn unmarked(part: Part) -> Part {
  match part {
    :breakable(inner) | :kept_together(inner) => unmarked(inner)
    :sequence(parts) => :sequence(parts.map(unmarked))
    :choice(options) => :choice(options.map(((inner, cost)) => (unmarked(inner), cost)))
    :sized(sizes, inner) => :sized(sizes, unmarked(inner))
    :capitals(inner) => :capitals(unmarked(inner))
    else => part
  }
}

// This doesn't rest on the model's idea of where a line may end.
test "marks never change the wording, or make it cheaper, however its lines are broken" (
  seed: u64,
) {
  var writer = Writer.new(seed)
  (writer.marked_in_ten, writer.choices_left) = (4, 4)
  part = writer.whole()
  (marked, ample) = (compiled(part), Space { width: largest, height: largest })
  approved = compiled(unmarked(part)).fit(ample, writer.details, 1 << 40)
  expect marked.fit(ample, writer.details, 1 << 40) == approved

  prices = Map.of(approved.versions(), version => (wording(version), version.penalty))
  for width in [6, 12, 18, 30, 50] {
    for version in marked.fit(Space { width, height: largest }, writer.details, 7).versions() {
      expect prices.get(wording(version)) is some(price) and price <= version.penalty
    }
  }
}

// The odd characters meet required wording on each side, with the mark around any stretch of them.
test "scraps in capitals are refused just when they're printed against required wording" {
  scraps: List<Text> = ["", "a", "-", "ß", "ǰ", "\u{345}"]
  (first, second) = (scraps[each(0..scraps.size)], scraps[each(0..scraps.size)])
  var parts: List<Part> = [:text(first), :text(second)]
  parts.insert(each(0..3), :required(each("b", "ǰ", "\u{345}")))
  start = each(0..3)
  end = each(start + 1..4)
  part: Part =
    :sequence(parts[..start] + [Part.capitals(:sequence(parts[start..end]))] + parts[end..])

  ad = compiled(part) catch RunInto { wording } {
    expect run_into(part).has(wording)
    return
  }

  expect run_into(part).is_empty()

  space = Space { width: 30, height: 30 }
  expect ad.fit(space) == finished(plain_fit(drafts(part, base_size, Map()), space))
}

// Returns a text as it might be pasted. The model's font has none of the characters that this adds.
fn Writer.pasted(edit self, text: Str) -> Text {
  var pasted = @unseen()
  for char in text.chars {
    pasted.add(match char {
      '-' if @rng.below(2) == 0 => "\u{2010}"
      ' ' if @rng.below(2) == 0 => "\u{b}"
      else => "{char}"
    })

    pasted.add(@unseen())
  }

  pasted
}

fn Writer.unseen(edit self) -> Text {
  dropped = ["\u{ad}", "\u{200e}", "\u{202a}", "\u{202c}", "\u{202d}", "\u{2066}", "\u{2069}"]
  List.filled_by([0, 0, 1, 2][@rng.below(4)], _ => dropped[@rng.below(dropped.size)]).join("")
}

fn Writer.with_pasted_abbreviations(edit self, part: Part) -> Part {
  match part {
    :field(name, approved) =>
      :field(name, approved.map(one => Abbreviation { ..one, full: @pasted(one.full) }))
    :sequence(parts) => :sequence(parts.map(inner => @with_pasted_abbreviations(inner)))
    :choice(options) =>
      :choice(options.map(((inner, cost)) => (@with_pasted_abbreviations(inner), cost)))
    :sized(sizes, inner) => :sized(sizes, @with_pasted_abbreviations(inner))
    :breakable(inner) => :breakable(@with_pasted_abbreviations(inner))
    :kept_together(inner) => :kept_together(@with_pasted_abbreviations(inner))
    :capitals(inner) => :capitals(@with_pasted_abbreviations(inner))
    else => part
  }
}

test "pasted details and abbreviations give what typed ones do" (seed: u64) {
  var writer = Writer.new(seed)
  part = writer.whole()
  typed = copy writer.details
  pasted: Details = Map.of_pairs(typed.map((name, value) => (name, writer.pasted(value))))
  (ad, all) = (compiled(writer.with_pasted_abbreviations(part)), drafts(part, base_size, typed))
  for _ in 0..6 {
    space = writer.tight_space(all, writer.rng.below(40), usual)
    expect ad.fit(space, pasted, 7) == finished(plain_fit(all, space).first_items(7))
  }
}
