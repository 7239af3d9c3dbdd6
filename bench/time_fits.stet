// Times the demo's advertisement, and then tiny, huge and odd ones that no head office would write.
import copyfit {
  Advert, Details, Part, Space, TypeSize, abbreviated, optional, sequence, sized, text,
}
import random
import ../demo/pizza

fn word(edit rng: random.Rng) -> Text {
  var letters = " "
  for _ in 0..4 + rng.below(7) { letters.push_char(Char(u8(97 + rng.below(26)))) }
  letters
}

// Copy in three sizes, with an abbreviation or an omission after every second word.
fn long_advert(choices: Int, max_penalty: Int, unit: Int = 1) -> Advert {
  var rng = random.new(1), parts = List<Part>()
  for _ in 0..choices {
    parts.push(text(word(edit rng)))
    full = word(edit rng)
    penalty = (1 + rng.below(max_penalty)) * unit
    parts.push(
      if rng.below(2) == 0 {
        abbreviated(full, full[..4], penalty)
      } else {
        optional(text(full), penalty)
      }
    )
  }

  size = TypeSize { em: 10, line_height: 12 }
  small = TypeSize { em: 9, line_height: 11 }
  Advert.new(
    sized([(size, 0), (small, choices * max_penalty / 16 * unit)], sequence(parts)),
    pizza.sans_serif(),
    size,
  )
}

// The forecast is weakest where words are in pieces, and where a `sized` part may be left out.
fn awkward_advert(choices: Int) -> Advert {
  var rng = random.new(1), parts = List<Part>()
  size = TypeSize { em: 10, line_height: 12 }
  for i in 0..choices {
    piece = word(edit rng)
    parts.push(text(word(edit rng)))
    parts.push(optional(text(piece[1..]), 1 + rng.below(9)))
    if i % 5 == 4 {
      parts.push(optional(sized([(TypeSize { em: 8, line_height: 9 }, 0)], text(piece)), 3))
    }
  }

  Advert.new(sequence(parts), pizza.sans_serif(), size)
}

// A lane for every penalty would take gigabytes here, and the search is long even with them.
fn lopsided_advert() -> Advert {
  var rng = random.new(1), parts: List<Part> = [optional(text("Keep this"), 1_000_000_000)]
  for _ in 0..40 {
    for _ in 0..4 { parts.push(optional(text(word(edit rng)), 1 + rng.below(9))) }
    heading = sized([(TypeSize { em: 14, line_height: 17 }, 0)], text(word(edit rng)))
    parts.push(optional(heading, 1 + rng.below(9)))
  }

  Advert.new(sequence(parts), pizza.sans_serif(), TypeSize { em: 10, line_height: 12 })
}

fn time(
  name: Str,
  advert: Advert,
  space: Space,
  rounds: Int,
  details: Details = Map(),
  count: Int = 5,
  budget: Int = 4_000_000_000,
) {
  start = Clock.monotonic()
  var answer = ""
  for _ in 0..rounds {
    answer = match advert.fit(space, details, count, budget) {
      :found(versions) => "penalty {versions[0].penalty}"
      :nothing_fits => "nothing fits"
      :out_of_budget(_) => "out of budget"
    }
  }

  nanoseconds = (Clock.monotonic() - start).micros() * 1000 / rounds
  took = if nanoseconds < 10_000 { "{nanoseconds}ns" } else { "{nanoseconds / 1000 * 1us}" }
  Console.print("{name}: {answer}, in {took}")
}

fn main() {
  details: Details = Map.of_pairs([
    ("town", "Newcastle upon Tyne"),
    ("address", "Unit 14, Eldon Square Shopping Centre, Percy Street"),
    ("offer", "Any two large pizzas for £19.99"),
  ])

  time("the demo", pizza.advert(), Space { width: 180, height: 100 }, 2000, details)
  for (choices, max_penalty, rounds) in [
    (50, 10, 50),
    (200, 10, 3),
    (200, 1_000_000, 3),
    (1000, 10, 1),
  ] {
    advert = long_advert(choices, max_penalty)
    name = "{choices} choices of up to {max_penalty}"
    time(name, advert, Space { width: 200, height: choices * 7 / 2 }, rounds)
    time(name, advert, Space { width: 200, height: choices * 5 / 2 }, rounds)
  }

  tiny = Advert.new(text("Pizza"), pizza.sans_serif(), TypeSize { em: 10, line_height: 12 })
  time("one word", tiny, Space { width: 200, height: 20 }, 100_000)
  time("one word, tightly", tiny, Space { width: 25, height: 12 }, 100_000)

  tight = Space { width: 200, height: 175 }
  time("50 choices, in hundreds", long_advert(50, 10, unit: 100), tight, 50)
  time("50 choices, for 1,000 versions", long_advert(50, 10), tight, 3, count: 1000)
  time("1,000 choices, with room", long_advert(1000, 10), Space { width: 200, height: 99_999 }, 3)
  time("100 awkward choices", awkward_advert(100), Space { width: 200, height: 500 }, 3)
  time("500 awkward choices", awkward_advert(500), Space { width: 200, height: 2500 }, 1)
  time("200 choices, and a huge penalty", lopsided_advert(), Space { width: 200, height: 400 }, 1)

  vast = Space { width: 200, height: 17_500 }
  time("5,000 choices, to the budget", long_advert(5000, 1_000_000), vast, 1, budget: 10_000_000)
}
