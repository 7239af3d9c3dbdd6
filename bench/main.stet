// Times the demo's advertisement, and then much larger ones than a head office would write.
import copyfit {
  Advert, Details, Part, Space, TypeSize, abbreviated, optional, sequence, sized, text,
}
import random
import ../demo/pizza

fn word(edit rng: random.Rng) -> Text {
  var letters = " "
  for _ in 0..4 + rng.below(7) { letters.push_char(Char(u8(97 + rng.below(26)))) }
  letters
}

// Copy in three sizes, with an abbreviation or an omission after every second word.
fn long_advert(choices: Int, max_penalty: Int) -> Advert {
  var rng = random.new(1), parts = List<Part>()
  for _ in 0..choices {
    parts.push(text(word(edit rng)))
    full = word(edit rng)
    penalty = 1 + rng.below(max_penalty)
    parts.push(
      if rng.below(2) == 0 {
        abbreviated(full, full[..4], penalty)
      } else {
        optional(text(full), penalty)
      }
    )
  }

  size = TypeSize { em: 10, line_height: 12 }
  small = TypeSize { em: 9, line_height: 11 }
  Advert.new(
    sized([(size, 0), (small, choices * max_penalty / 16)], sequence(parts)),
    pizza.sans_serif(),
    size,
  )
}

fn time(name: Str, advert: Advert, space: Space, details: Details, rounds: Int) {
  start = Clock.monotonic()
  var answer = ""
  for _ in 0..rounds {
    answer = match advert.fit(space, details, count: 5, budget: 4_000_000_000) {
      :found(versions) => "penalty {versions[0].penalty}"
      :nothing_fits => "nothing fits"
      :out_of_budget(_) => "out of budget"
    }
  }

  Console.print("{name}: {answer}, in {(Clock.monotonic() - start) / rounds}")
}

fn main() {
  details: Details = Map.of_pairs([
    ("town", "Newcastle upon Tyne"),
    ("address", "Unit 14, Eldon Square Shopping Centre, Percy Street"),
    ("offer", "Any two large pizzas for £19.99"),
  ])

  time("the demo", pizza.advert(), Space { width: 180, height: 100 }, details, 2000)
  for (choices, max_penalty, rounds) in [
    (50, 10, 50),
    (200, 10, 3),
    (200, 1_000_000, 3),
    (1000, 10, 1),
  ] {
    advert = long_advert(choices, max_penalty)
    name = "{choices} choices of up to {max_penalty}"
    time(name, advert, Space { width: 200, height: choices * 7 / 2 }, Map(), rounds)
    time(name, advert, Space { width: 200, height: choices * 5 / 2 }, Map(), rounds)
  }
}
