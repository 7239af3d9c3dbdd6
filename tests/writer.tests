// Makes random copy, details, fonts and spaces that are small enough for the model.
import copyfit { Abbreviation, Details, Part, Penalty, Space, TypeSize }
import random
import ./model { Draft, Face, base_size, drafts, largest, typeset, uncertain, usual }

// Few letters and small penalties make duplicates and ties common. Those of some copy are far apart
// instead, so that the forecast can't have a lane for each.
pub type Writer {
  pub rng: random.Rng,
  scale: Int,
  stops_in_ten: Int,
  pub break_marks_in_ten: Int,
  pub capitals_in_ten: Int,
  pub choices_left: Int = 6,
  pub tallest: Int? = none,
  pub details: Details = Map(),
  pub may_run_into: Bool = false,
  is_kept: Bool = false,
}

pub fn Writer.new(seed: u64) -> Writer {
  var rng = random.new(seed)
  scale = [1, 1, 1, 9, 1000, 199_999_999][rng.below(6)]
  stops_in_ten = [0, 0, 1, 4, 8][rng.below(5)]
  break_marks_in_ten = [0, 0, 1, 3, 5][rng.below(5)]
  capitals_in_ten = [0, 0, 1, 3][rng.below(4)]
  Writer { rng, scale, stops_in_ten, break_marks_in_ten, capitals_in_ten }
}

// Some copy has no full stops at the ends of its wording, and some has them nearly everywhere.
pub fn Writer.with_stops(edit self, text: Str) -> Text {
  ends = List.filled_by(2, _ => {
    ".".repeat(if @rng.below(10) < @stops_in_ten { [1, 1, 2][@rng.below(3)] } else { 0 })
  })

  ends.join(text)
}

fn Writer.hyphenated(edit self) -> Text {
  ["-", "a-", "-b", "é-é", "a-b-c", "1-a-1"][@rng.below(6)]
}

fn Writer.of_odd_case(edit self) -> Text {
  ["A", "CC", "ß", "ǰ", "\u{345}", "\u{b5}", "\u{3bc}"][@rng.below(7)]
}

pub fn Writer.text(edit self) -> Text {
  if @rng.below(10) < @break_marks_in_ten { return @hyphenated() }

  var text = ""
  for _ in 0..@rng.below(5) {
    text.add(["a", "b", "c", "é", ",", " ", " ", " a ", "\t\r\n"][@rng.below(9)])
    if @rng.below(10) < @break_marks_in_ten { text.add(@hyphenated()) }
    if @rng.below(10) < @capitals_in_ten { text.add(@of_odd_case()) }
  }

  @with_stops(text)
}

pub fn Writer.penalty(edit self) -> Penalty {
  [0, 0, 1, 1, 2, 5][@rng.below(6)] * @scale + @rng.below(min(@scale, 2))
}

pub fn Writer.type_size(edit self) -> TypeSize {
  line_height = if @tallest is some(most) { 1 + @rng.below(most) } else { 3 + @rng.below(2) }
  TypeSize { em: 2 + @rng.below(3), line_height }
}

// Returns how many alternatives the next choice may have, so that all the drafts can be listed.
pub fn Writer.alternatives(edit self) -> Int {
  if @choices_left == 0 { return 1 }
  @choices_left -= 1
  2 + @rng.below(2)
}

pub fn Writer.abbreviations(edit self) -> List<Abbreviation> {
  List.filled_by(@alternatives() - 1, _ => {
    full = ["a", "cc", "a cc", "cc a", "cc."][@rng.below(5)]
    Abbreviation {
      full,
      short: @with_stops(["a", "b", "a a", "a-a", "\u{b5}a"][@rng.below(5)]),
      penalty: @penalty(),
    }
  })
}

// The last three signs aren't closing ones, so they stop an abbreviation from matching.
fn Writer.punctuation(edit self) -> Text {
  signs = [",", ".", ";", ":", "!", "?", ")", "(", "-", "'"]
  List.filled_by([0, 0, 1, 1, 2][@rng.below(5)], _ => signs[@rng.below(signs.size)]).join("")
}

fn Writer.value(edit self) -> Text {
  words = List.filled_by(@rng.below(4), _ => {
    if @rng.below(10) < @capitals_in_ten { return @of_odd_case() }
    ["a", "cc", "cc", "\nacc", "a-cc"][@rng.below(5)] + @punctuation()
  })

  words.join(" ")
}

pub fn Writer.required(edit self) -> Part {
  match @rng.below(7) {
    0 => @set_apart(:required_field("shop"))
    1 => @set_apart(:required_field("town"))
    2 => :required(" b\n a ")
    3 => :required(@with_stops(["", "(a)", ","][@rng.below(3)]))
    else => @set_apart(:required(["b a", "c", "é"][@rng.below(3)]))
  }
}

fn Writer.set_apart(edit self, take part: Part) -> Part {
  :sequence([@separator(), part, @separator()])
}

// What keeps required wording apart from its neighbor, unless it may be run into.
fn Writer.separator(edit self) -> Part {
  if @may_run_into and @rng.below(2) == 0 { return :sequence([]) }

  match @rng.below(8) {
    0 if not @is_kept => :line_break
    1 if not @is_kept => :sized([(@type_size(), 0)], :text(@text()))
    else => :text([" ", " ", ",", "-", "."][@rng.below(5)])
  }
}

fn Writer.breakable_or_kept(edit self, depth: Int) -> Part {
  if @rng.below(2) == 0 { return :breakable(@part(depth)) }

  was_kept = replace(edit @is_kept, true)
  count = if depth == 0 { 1 } else { 1 + @rng.below(3) }
  parts = List.filled_by(count, _ => @part(max(depth - 1, 0)))
  @is_kept = was_kept
  :kept_together(:sequence(parts))
}

pub fn Writer.part(edit self, depth: Int) -> Part {
  if @rng.below(10) < @break_marks_in_ten { return @breakable_or_kept(depth) }
  if @rng.below(10) < @capitals_in_ten { return :capitals(@part(depth)) }
  if @rng.below(12) == 0 { return @required() }

  match if depth == 0 { @rng.below(3) } else { @rng.below(14) } {
    0..=1 => :text(@text())
    2 => :field(["town", "offer"][@rng.below(2)], @abbreviations())
    3 if not @is_kept => :line_break
    4..=5 => :sequence(List.filled_by(@rng.below(4), _ => @part(depth - 1)))
    6..=7 if not @is_kept =>
      :sized(List.filled_by(@alternatives(), _ => (@type_size(), @penalty())), @part(depth - 1))
    else => :choice(List.filled_by(@alternatives(), _ => (@part(@rng.below(depth)), @penalty())))
  }
}

// This copy may be such as to leave out required wording.
pub fn Writer.careless(edit self) -> Part {
  @details["shop"] = " {@with_stops("{@value()} b")} "
  @details["town"] = @with_stops("cc{@punctuation()} {@value()}")
  @details["offer"] = @with_stops(@value())
  :sequence(List.filled_by(7, _ => @part(3)))
}

// Adds any required wording that could be left out, where it can't be.
pub fn Writer.whole(edit self) -> Part {
  var parts: List<Part> = [@careless()]
  for wording in uncertain(drafts(parts[0], base_size, @details)) {
    parts.insert(
      @rng.below(parts.size + 1),
      @set_apart(match wording {
        :text(text) => :required(text)
        :field(name) => :required_field(name)
      }),
    )
  }

  :sequence(parts)
}

pub fn Writer.space(edit self) -> Space { Space { width: @rng.below(20), height: @rng.below(30) } }

// Returns a space that's just tall enough for one of the drafts, or just too short. A forecast
// that's too high by any amount shows up there.
pub fn Writer.tight_space(edit self, all: [Draft], width: Int, face: Face) -> Space {
  one = all[@rng.below(all.size)]
  lines = typeset(one, Space { width, height: largest }, face)?.lines else []
  Space { width, height: max(lines.sum(line => line.size.line_height) - @rng.below(2), 0) }
}

// Gives a font odd advances, which the forecast has to round. Any may be 0, even that of a space.
pub fn Writer.face(edit self) -> Face {
  most = [2, 4, 700, 65_536][@rng.below(4)]
  advances = usual.advances.map(((char, _)) => {
    (char, if @rng.below(6) == 0 { u16(0) } else { u16(@rng.below(most)) })
  })

  Face { units_per_em: 1 + @rng.below(most - 1), advances }
}

// Copy in parts of a character or two, so that most hyphens, spaces and stops are at an edge.
pub fn Writer.scraps(edit self, depth: Int, is_kept: Bool = false) -> Part {
  match if depth == 0 { @rng.below(4) } else { @rng.below(14) } {
    0 if not is_kept and @alternatives() > 1 => :choice([(:line_break, 0), (:text(""), 1)])
    0..=3 => :text(["a", "a", "b-", "-b", "-", " ", ".", ""][@rng.below(8)])
    4..=5 => :breakable(@scraps(depth, is_kept))
    6..=7 => :kept_together(@scraps(depth, is_kept: true))
    8..=9 =>
      :choice(List.filled_by(@alternatives(), _ => (@scraps(depth - 1, is_kept), @penalty())))
    else => :sequence(List.filled_by(3, _ => @scraps(depth - 1, is_kept)))
  }
}

// Returns a text as it might be pasted. The model's font has none of the characters that this adds.
pub fn Writer.pasted(edit self, text: Str) -> Text {
  var pasted = @unseen()
  for char in text.chars {
    pasted.add(match char {
      '-' if @rng.below(2) == 0 => "\u{2010}"
      ' ' if @rng.below(2) == 0 => "\u{b}"
      else => "{char}"
    })

    pasted.add(@unseen())
  }

  pasted
}

fn Writer.unseen(edit self) -> Text {
  dropped = ["\u{ad}", "\u{200e}", "\u{202a}", "\u{202c}", "\u{202d}", "\u{2066}", "\u{2069}"]
  List.filled_by([0, 0, 1, 2][@rng.below(4)], _ => dropped[@rng.below(dropped.size)]).join("")
}

pub fn Writer.with_pasted_abbreviations(edit self, part: Part) -> Part {
  match part {
    :field(name, approved) =>
      :field(name, approved.map(one => Abbreviation { ..one, full: @pasted(one.full) }))
    :sequence(parts) => :sequence(parts.map(inner => @with_pasted_abbreviations(inner)))
    :choice(options) =>
      :choice(options.map(((inner, cost)) => (@with_pasted_abbreviations(inner), cost)))
    :sized(sizes, inner) => :sized(sizes, @with_pasted_abbreviations(inner))
    :breakable(inner) => :breakable(@with_pasted_abbreviations(inner))
    :kept_together(inner) => :kept_together(@with_pasted_abbreviations(inner))
    :capitals(inner) => :capitals(@with_pasted_abbreviations(inner))
    else => part
  }
}
