// Compares the package with the plain version in model.tests, on the copy that writer.tests makes.
import copyfit {
  Advert, CanBeLeftOut, Details, Font, Outcome, Part, RunInto, Space, TypeSize, Version,
}
import ./model { Face, base_size, drafts, largest, plain_fit, run_into, uncertain, usual, wording }
import ./writer { Writer }

fn compiled(part: Part, face: Face = usual, size: TypeSize = base_size) -> Advert {
  Advert.new(part, Font.proportional(face.units_per_em, Map.of_pairs(face.advances)), size)
}

fn finished(versions: [Version]) -> Outcome {
  if versions.is_empty() { :nothing_fits } else { :found(copy versions) }
}

test "the machine finds what trying every draft finds" (seed: u64) {
  var writer = Writer.new(seed)
  part = writer.whole()
  ad = compiled(part)
  all = drafts(part, base_size, writer.details)
  for _ in 0..6 {
    space = writer.space()
    versions = plain_fit(all, space)
    for count in [1, 2, 3, 7, 1000] {
      expect ad.fit(space, writer.details, count) == finished(versions.first_items(count))
    }
  }
}

test "copy is refused just when one of its drafts lacks required wording" (seed: u64) {
  var writer = Writer.new(seed)
  for _ in 0..10 {
    writer.choices_left = 4
    part = writer.careless()
    left_out = uncertain(drafts(part, base_size, writer.details))
    _ = compiled(part) catch CanBeLeftOut { wording } {
      expect left_out.has(wording)
      continue
    }

    expect left_out.is_empty()
  }
}

test "copy is refused just when one of its drafts runs into required wording" (seed: u64) {
  var writer = Writer.new(seed)
  writer.may_run_into = true
  for _ in 0..10 {
    writer.choices_left = 4
    part = writer.whole()
    spoiled = run_into(part)
    ad = compiled(part) catch RunInto { wording } {
      expect spoiled.has(wording)
      continue
    }

    expect spoiled.is_empty()

    space = writer.space()
    versions = plain_fit(drafts(part, base_size, writer.details), space)
    expect ad.fit(space, writer.details, 7) == finished(versions.first_items(7))
  }
}

// Each alternative has the same required wording, so none is needed outside the choice.
test "it finds the same when the required wording is all inside a choice" (seed: u64) {
  var writer = Writer.new(seed)
  terms = [writer.required(), writer.required()]
  _ = writer.careless()
  writer.choices_left = 4
  part: Part = :choice(List.filled_by(3, _ => {
    var parts: List<Part> = [:text(writer.text()), :field("offer", writer.abbreviations())]
    parts.extend(terms)
    writer.rng.shuffle(edit parts)
    (Part.sequence(parts), writer.penalty())
  }))

  space = writer.space()
  versions = plain_fit(drafts(part, base_size, writer.details), space)
  expect compiled(part).fit(space, writer.details, 7) == finished(versions.first_items(7))
}

test "with any budget, it has the best versions so far, and doesn't guess at the rest" (seed: u64) {
  var writer = Writer.new(seed)
  part = writer.whole()
  ad = compiled(part)
  space = writer.space()
  versions = plain_fit(drafts(part, base_size, writer.details), space)

  var budget = 0
  while ad.fit(space, writer.details, 3, budget) is :out_of_budget(so_far) {
    expect so_far.size < 3 and so_far == versions.first_items(so_far.size)
    budget += 1 + budget / 8
  }

  expect ad.fit(space, writer.details, 3, budget) == finished(versions.first_items(3))
}

// The forecast rounds widths if a line has more than 131,071 of the font's units.
test "it finds the same with a font whose units are far finer" (seed: u64) {
  var writer = Writer.new(seed)
  part = writer.whole()
  fine = Map.of_pairs(usual.advances.map(((char, advance)) => (char, advance * 21_845)))
  ad = Advert.new(part, Font.proportional(usual.units_per_em * 21_845, fine), base_size)
  all = drafts(part, base_size, writer.details)
  for _ in 0..6 {
    space = writer.space()
    expect ad.fit(space, writer.details, 7) == finished(plain_fit(all, space).first_items(7))
  }
}

test "it finds the same in any font, with lines of any height, in a space that's tight" (
  seed: u64,
) {
  var writer = Writer.new(seed)
  face = writer.face()
  writer.tallest = [1, 7, 1000, 300_000_000, largest][writer.rng.below(5)]
  (size, part) = (writer.type_size(), writer.whole())
  ad = compiled(part, face, size)
  all = drafts(part, size, writer.details)
  for _ in 0..6 {
    space = writer.tight_space(all, writer.rng.below(40), face)
    versions = plain_fit(all, space, face)
    for count in [1, 7] {
      expect ad.fit(space, writer.details, count) == finished(versions.first_items(count))
    }
  }
}

// The forecast rounds a passage's lines if they vary by 64 or more, and stops counting at 8,192.
test "it finds the same when the copy takes thousands of lines" (seed: u64) {
  var writer = Writer.new(seed)
  writer.choices_left = 2
  longest = [150, 150, 150, 600, 9000][writer.rng.below(5)]
  long: Part = :choice(List.filled_by(3, _ => {
    (Part.text(" ccc".repeat(longest - writer.rng.below(150))), writer.penalty())
  }))

  parts: List<Part> = [
    writer.whole(),
    :sized([(writer.type_size(), 0)], long),
    :text(writer.text()),
  ]
  part: Part = :sequence(parts)
  all = drafts(part, base_size, writer.details)
  space = writer.tight_space(all, 18 + writer.rng.below(9), usual)
  expect compiled(part).fit(space, writer.details) == finished(plain_fit(all, space).first_items(3))
}

// The forecast tells at most 64 ways apart to choose the sizes around a part.
test "it finds the same when sized parts are nested deeply" (seed: u64) {
  var writer = Writer.new(seed), part: Part = :text("a")
  for _ in 0..3 + writer.rng.below(6) {
    sizes = List.filled_by(2, _ => (writer.type_size(), writer.penalty()))
    part = :sized(sizes, :sequence([:text(writer.text()), part, :text("{writer.text()} b")]))
  }

  all = drafts(part, base_size, Map())
  space = writer.tight_space(all, 6 + writer.rng.below(14), usual)
  expect compiled(part).fit(space, count: 7) == finished(plain_fit(all, space).first_items(7))
}

// A space is called far too small by the area of the words. If that counted anything that isn't
// printed, it would show when a draft has few gaps, and fills one line.
test "it finds the same when short copy fills its space exactly" (seed: u64) {
  var writer = Writer.new(seed)
  _ = writer.careless()
  writer.choices_left = 2
  var part: Part = :sequence(List.filled_by(3, _ => match writer.rng.below(4) {
    0 => Part.field("offer", writer.abbreviations())
    1 => Part.required(writer.with_stops("-"))
    else => Part.choice(
      List.filled_by(writer.alternatives(), _ => (Part.text(writer.text()), writer.penalty()))
    )
  }))

  if writer.capitals_in_ten > 0 { part = :capitals(part) }

  face = Face { ..usual, advances: usual.advances.map(((char, _)) => (char, u16(char != ' '))) }
  ad = compiled(part, face)
  all = drafts(part, base_size, writer.details)
  for width in 0..30 {
    space = Space { width, height: base_size.line_height }
    expect ad.fit(space, writer.details, 7) == finished(plain_fit(all, space, face).first_items(7))
  }
}

// Short copy in a narrow box ends a line nearly everywhere that it may.
test "it finds the same when marked copy is set at every width" (seed: u64) {
  var writer = Writer.new(seed)
  _ = writer.careless()
  writer.break_marks_in_ten = 4
  for _ in 0..6 {
    writer.choices_left = 3
    part: Part = :sequence(List.filled_by(4, _ => writer.part(writer.rng.below(3))))
    all = drafts(part, base_size, writer.details)
    if not uncertain(all).is_empty() { continue }

    ad = compiled(part)
    for width in 1..24 {
      space = writer.tight_space(all, width, usual)
      expect ad.fit(space, writer.details, 7) == finished(plain_fit(all, space).first_items(7))
    }
  }
}

test "it finds the same when marked copy is in scraps" (seed: u64) {
  var writer = Writer.new(seed)
  for round in 0..10 {
    writer.choices_left = 3
    var part: Part = :sequence(List.filled_by(3, _ => writer.scraps(2)))
    if round % 2 == 0 { part = :breakable(part) }

    (ad, all) = (compiled(part), drafts(part, base_size, Map()))
    for width in 1..12 {
      space = writer.tight_space(all, width, usual)
      expect ad.fit(space, count: 7) == finished(plain_fit(all, space).first_items(7))
    }
  }
}

// Takes out the marks that say where lines may break.
fn unmarked(part: Part) -> Part {
  match part {
    :breakable(inner) | :kept_together(inner) => unmarked(inner)
    :sequence(parts) => :sequence(parts.map(unmarked))
    :choice(options) => :choice(options.map(((inner, cost)) => (unmarked(inner), cost)))
    :sized(sizes, inner) => :sized(sizes, unmarked(inner))
    :capitals(inner) => :capitals(unmarked(inner))
    else => part
  }
}

// This doesn't rest on the model's idea of where a line may end.
test "marks never change the wording, or make it cheaper, however its lines are broken" (
  seed: u64,
) {
  var writer = Writer.new(seed)
  (writer.break_marks_in_ten, writer.choices_left) = (4, 4)
  part = writer.whole()
  (marked, ample) = (compiled(part), Space { width: largest, height: largest })
  approved = compiled(unmarked(part)).fit(ample, writer.details, 1 << 40)
  expect marked.fit(ample, writer.details, 1 << 40) == approved

  prices = Map.of(approved.versions(), version => (wording(version), version.penalty))
  for width in [6, 12, 18, 30, 50] {
    for version in marked.fit(Space { width, height: largest }, writer.details, 7).versions() {
      expect prices.get(wording(version)) is some(price) and price <= version.penalty
    }
  }
}

// The odd characters meet required wording on each side, with the mark around any stretch of them.
test "scraps in capitals are refused just when they're printed against required wording" {
  scraps: List<Text> = ["", "a", "-", "ß", "ǰ", "\u{345}"]
  (first, second) = (scraps[each(0..scraps.size)], scraps[each(0..scraps.size)])
  var parts: List<Part> = [:text(first), :text(second)]
  parts.insert(each(0..3), :required(each("b", "ǰ", "\u{345}")))
  start = each(0..3)
  end = each(start + 1..4)
  part: Part =
    :sequence(parts[..start] + [Part.capitals(:sequence(parts[start..end]))] + parts[end..])

  ad = compiled(part) catch RunInto { wording } {
    expect run_into(part).has(wording)
    return
  }

  expect run_into(part).is_empty()

  space = Space { width: 30, height: 30 }
  expect ad.fit(space) == finished(plain_fit(drafts(part, base_size, Map()), space))
}

test "pasted details and abbreviations give what typed ones do" (seed: u64) {
  var writer = Writer.new(seed)
  part = writer.whole()
  typed = copy writer.details
  pasted: Details = Map.of_pairs(typed.map((name, value) => (name, writer.pasted(value))))
  (ad, all) = (compiled(writer.with_pasted_abbreviations(part)), drafts(part, base_size, typed))
  for _ in 0..6 {
    space = writer.tight_space(all, writer.rng.below(40), usual)
    expect ad.fit(space, pasted, 7) == finished(plain_fit(all, space).first_items(7))
  }
}
