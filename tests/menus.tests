// Draws menus that have too many choices to search without a sharp forecast. test/menus.sh fits
// some far longer ones, against the clock.
import copyfit {
  Abbreviation, Details, Outcome, Part, Penalty, Space, TypeSize, choose, field, optional, sequence,
  sized, text,
}
import random
import ./helpers { advert }

const dish_count = 20

fn word(edit rng: random.Rng) -> Part { text(" " + "x".repeat(rng.below(6)) + "{rng.below(99)}") }

fn phrases(edit rng: random.Rng) -> Part {
  sequence(List.filled_by(3, _ => {
    sequence([word(edit rng), optional(word(edit rng), 1 + rng.below(9))])
  }))
}

fn two_sizes(edit rng: random.Rng) -> List<(TypeSize, Penalty)> {
  small = TypeSize { em: 2, line_height: 3 }
  [(TypeSize { em: 3, line_height: 4 }, 0), (small, 1 + rng.below(9))]
}

fn best_five(part: Part, height: Int) -> Outcome {
  details: Details = Map.of_pairs([("shop", "High Street")])
  advert(part).fit(Space { width: 45, height }, details, count: 5, budget: 40_000)
}

// Each way to charge a penalty, and the same copy without the alternative that's charged for.
fn last_resorts(penalty: Penalty) -> List<(Part, Part)> {
  (offer, usual) = (text(" Free delivery."), TypeSize { em: 2, line_height: 3 })
  [
    (optional(offer, penalty), offer),
    (choose([(text(" Free."), penalty), (offer, 0)]), offer),
    (field("shop", [Abbreviation { full: "Street", short: "St", penalty }]), field("shop")),
    (
      sized([(usual, 0), (TypeSize { em: 1, line_height: 1 }, penalty)], offer),
      sized([(usual, 0)], offer),
    ),
  ]
}

test "a huge penalty that the best versions don't pay changes nothing, wherever it is" (seed: u64) {
  var rng = random.new(seed)
  dishes = List.filled_by(dish_count, _ => (two_sizes(edit rng), phrases(edit rng)))
  (last_resort, fixed) = last_resorts([5000, 1_000_000, 1_000_000_000][rng.below(3)])[rng.below(4)]
  (at, is_inside) = (rng.below(dish_count), rng.below(2) == 0 and fixed is not :sized(_, _))
  height = dish_count * (7 + rng.below(3))
  outcomes = [fixed, last_resort].map(extra => {
    var parts = dishes.map(((sizes, body)) => sized(sizes, body))
    (sizes, body) = dishes[at]
    if is_inside {
      parts[at] = sized(sizes, sequence([body, extra]))
    } else {
      parts.insert(at, extra)
    }

    best_five(sequence(parts), height)
  })

  expect outcomes[0] is :found(versions) and versions.size == 5
  expect outcomes[1] == outcomes[0]
}
