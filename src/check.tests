import random
import ./layout { TypeSize }

const space = Space { width: 10, height: 6 }

fn version(penalty: Int, texts: [Str]) -> Version {
  size = TypeSize { em: 2, line_height: 3 }
  Version { penalty, lines: texts.map(text => Line { text, size }) }
}

fn passes(versions: [Version]) -> Bool {
  are_sound(versions, space, Font.monospaced(), ["T&Cs apply"])
}

test "versions that fit exactly pass" {
  expect passes([version(1, ["T&Cs", "apply"]), version(1, ["*T&Cs", "apply"])])
}

test "a version that's too wide, too tall, reworded, unprintable or out of order is caught" {
  wrong = match each(0..5) {
    0 => version(1, ["T&Cs", "apply."])
    1 => version(1, ["T&Cs", "apply", "!"])
    2 => version(1, ["T&C", "apply"])
    3 => version(1, ["T&Cs", "apply\u{7}"])
    else => version(0, ["T&Cs", "apply"])
  }

  expect not passes([version(1, ["T&Cs", "apply"]), wrong])
}

fn has_wording(printed: Str, wording: Str) -> Bool {
  are_sound([version(0, [printed])], Space { width: 1_000_000_000, height: 3 }, Font.monospaced(), [
    copy wording,
  ])
}

test "a required price that has become another price is caught" {
  expect not has_wording("Only £52 pizzas", "Only £5")
  expect has_wording("Only £52 pizzas, or Only £5.", "Only £5")
  expect has_wording("東京店", "東京")
}

// A "~" ends a line whose last word carries on.
fn passes_with(texts: [Str], required: [Text]) -> Bool {
  size = TypeSize { em: 1, line_height: 1 }
  lines =
    texts.map(text => Line { text: text.trim_suffix("~"), size, carries_on: text.ends_with("~") })
  are_sound(
    [Version { penalty: 0, lines }],
    Space { width: 20, height: 3 },
    Font.monospaced(),
    required,
  )
}

test "required wording may be broken at a hyphen, but can't gain or lose a space there" {
  town: List<Text> = ["Stratford-upon-Avon"]
  expect passes_with(["Stratford-~", "upon-~", "Avon"], town)
  expect not passes_with(["Stratford-", "upon-Avon"], town)
  expect not passes_with(["Stratford- upon-Avon"], town)
  expect not passes_with(["Stratford-~", "upon-Avon"], ["Stratford- upon-Avon"])
}

test "a word that's broken anywhere but at a hyphen between letters is caught" {
  texts =
    each<List<Text>>(["Strat~", "ford"], ["9-~", "to"], ["for-~", "1"], ["a--~", "b"], ["a-~"])
  expect not passes_with(texts.map(text => text[..]), [])
}

// Puts brackets around each run of the letters and digits that these tests use.
fn bracketed(text: Str) -> Text {
  text.chars
    .map(char => if char is 'a' | 'b' | 'é' | '𝟗' { "[{char}]" } else { "{char}" })
    .join("")
    .replace("][", "")
}

// Text that repeats itself has the wording in many places, which overlap.
test "wording is found just if it's somewhere that no letter or digit runs into it" (seed: u64) {
  var rng = random.new(seed)
  for _ in 0..50 {
    phrases = List.filled_by(3, _ => {
      List.filled_by(rng.below(4), _ => ["a", "b", "é", "𝟗", " ", " ", "店"][rng.below(7)]).join("")
    })

    wording = phrases[0].repeat(rng.below(6)) + phrases[0].first_chars(rng.below(3))
    printed = List
        .filled_by(3, _ => phrases[rng.below(3)] + phrases[0].repeat(rng.below(20)))
        .join("")
      + phrases[1]
    expect has_wording(printed, wording) == bracketed(printed).contains(bracketed(wording))
  }
}

// Checks each version by itself.
fn plainly_sound(versions: [Version], font: Font, required: [Text]) -> Bool {
  versions.map(one => one.penalty).is_sorted() and versions.all(one => {
    whole = one.lines.map(line => line.text).join(" ")
    one.lines.all(line => font.measure(line.text) * line.size.em <= space.width)
      and one.lines.sum(line => line.size.line_height) <= space.height
      and required.all(wording => bracketed(whole).contains(bracketed(wording)))
  })
}

test "it agrees with a plain check, when each version is a small change to the last" (seed: u64) {
  var rng = random.new(seed), lines = List<Line>(), versions = List<Version>()
  required = each<List<Text>>([], ["a"], ["a a", "b"])
  for penalty in 0..40 {
    line = Line {
      text: ["a", "a a", "b a", "bbb a", "a bbbb"][rng.below(5)],
      size: TypeSize { em: 1 + rng.below(2), line_height: 1 },
    }

    // A version that's wrong is dropped, so that later ones are reached.
    var changed = lines
    if rng.below(2) == 0 and not changed.is_empty() { _ = changed.remove(rng.below(changed.size)) }
    if rng.below(4) > 0 { changed.insert(rng.below(changed.size + 1), line) }
    versions.push(Version { penalty: penalty - 2 * Int(rng.below(9) == 0), lines: changed })

    is_sound = plainly_sound(versions, Font.monospaced(), required)
    expect are_sound(versions, space, Font.monospaced(), required) == is_sound
    if is_sound or versions.size == 1 { lines = changed }
    if not is_sound { _ = versions.pop() }
  }
}
