// A franchise's whole campaign: its copy, its shops and the boxes that they've booked. Lengths are
// in tenths of a point.
import copyfit {
  Abbreviation, Advert, Details, Outcome, Part, Penalty, Space, TypeSize, abbreviated, field,
  line_break, optional, required, required_field, sequence, sized, text,
}
import random
import ../../demo/pizza

// An advertisement, the boxes that it's fitted to, and how many shops run it.
pub data Booking { advert: Advert, boxes: List<Space>, shop_count: Int }

// The largest allowed, so that every search finishes.
const budget = 4_000_000_000

// Fits each advertisement to each of its boxes, for every shop that runs it.
pub fn fit_campaign(on_outcome: fn(Outcome)) {
  all_shops = shops()
  headline = sequence([required("Rosa's Pizza"), text(" in "), required_field("town")])
  for booking in bookings(headline) {
    for shop in all_shops[..booking.shop_count] {
      for box in booking.boxes { on_outcome(booking.advert.fit(box, shop, count: 5, budget)) }
    }
  }
}

// Compiles the six advertisements and the leaflet, which all begin with this headline.
pub fn bookings(headline: Part) -> List<Booking> {
  var rng = random.new(1)
  [
    (4, 15, 100),
    (4, 24, 100),
    (5, 33, 100),
    (5, 42, 100),
    (6, 51, 100),
    (6, 60, 100),
    (12, 150, 5),
  ].map(((block_count, choice_count, shop_count)) => Booking {
    advert: advert(edit rng, headline, block_count, choice_count),
    boxes: boxes(block_count, choice_count),
    shop_count,
  })
}

const phrases: List<Text> = [
  "fresh from the oven",
  "every day",
  "made by hand",
  "with our own sauce",
  "for all the family",
  "and",
  "hot to your door",
  "in thirty minutes",
  "try the new menu",
  "our famous crust",
  "plus",
  "free parking",
  "eat in or take away",
  "baked over oak",
  "at no extra cost",
  "book a table",
]

const short_forms: List<(Text, Text)> = [
  ("Monday to Saturday", "Mon-Sat"),
  ("telephone", "tel."),
  ("including", "incl."),
  ("and", "&"),
  ("approximately", "about"),
  ("minutes", "mins"),
  ("vegetarian", "veggie"),
  ("January", "Jan"),
  ("buy one get one free", "2 for 1"),
  ("seven days a week", "daily"),
  ("per cent", "%"),
]

const streets: List<Abbreviation> = [
  Abbreviation { full: "Street", short: "St", penalty: 1 },
  Abbreviation { full: "Road", short: "Rd", penalty: 1 },
  Abbreviation { full: "Avenue", short: "Ave", penalty: 1 },
  Abbreviation { full: "Saint", short: "St", penalty: 2 },
  Abbreviation { full: "Shopping Centre", short: "Centre", penalty: 3 },
  Abbreviation { full: "Industrial Estate", short: "Ind. Est.", penalty: 4 },
]

fn pick<T: Copy>(edit rng: random.Rng, items: [T]) -> T { items[rng.below(items.size)] }

// A headline, then blocks of body copy, and the small print last.
fn advert(edit rng: random.Rng, headline: Part, block_count: Int, choice_count: Int) -> Advert {
  var blocks = List<Part>(), choices_left = choice_count
  for block in 0..block_count {
    count = if block == 0 { 2 } else { choices_left / (block_count - block) }
    choices_left -= count

    var parts: List<Part> = match block {
      0 => [headline]
      1 => [required_field("offer"), text(",")]
      2 => [text("Find us at "), field("address", streets), text("."), line_break(), text("Open")]
      else => [text("Enjoy")]
    }

    for _ in 0..count { parts.push(compromise(edit rng)) }
    parts.push(text("."))

    is_last = block == block_count - 1
    if is_last {
      parts.push(required(" Terms apply. Not valid with any other offer."))
    }

    em = if block == 0 { 200 } else if is_last { 80 } else { 100 + 10 * rng.below(3) }
    penalty = 2 + rng.below(3)
    sizes: List<(TypeSize, Penalty)> = [
      (size(em), 0),
      (size(em * 9 / 10), penalty),
      (size(em * 8 / 10), penalty + 5),
    ]
    blocks.push(sized(sizes, sequence(parts)))
  }

  Advert.new(sequence(blocks), pizza.sans_serif(), size(80))
}

fn size(em: Int) -> TypeSize { TypeSize { em, line_height: em * 6 / 5 } }

// An abbreviation or an omission, which usually follows some wording that can't be changed.
fn compromise(edit rng: random.Rng) -> Part {
  lead = if rng.below(3) == 0 { "" } else { " " + pick(edit rng, phrases) }
  penalty = 1 + rng.below(9)
  (full, short) = pick(edit rng, short_forms)
  phrase = pick(edit rng, phrases)
  match rng.below(6) {
    0..=2 => sequence([text("{lead} "), abbreviated(full, short, penalty)])
    3..=4 => sequence([text(lead), optional(text(" {phrase}"), penalty)])
    else => sequence([text(lead), optional(text(", {phrase}"), penalty)])
  }
}

// Six boxes, from one that takes the copy in full to one that's too small for any version.
fn boxes(block_count: Int, choice_count: Int) -> List<Space> {
  full_area = 1_200_000 + block_count * 150_000 + choice_count * 145_000
  [(3000, 150), (2600, 90), (2200, 75), (2400, 62), (1800, 50), (1500, 25)].map(
    ((width, percent)) => Space { width, height: full_area * percent / 100 / width }
  )
}

pub fn shops() -> List<Details> {
  town_starts: List<Text> = ["Ash", "Kings", "Market Har", "Great Yar", "Bex", "Saint Al", "Wolver"]
  town_ends: List<Text> = ["ton", "ford", "borough", "ley-on-Sea", "bury upon Thames", "hampton"]
  premises: List<Text> = [
    "",
    "",
    "Unit 4, Eldon Shopping Centre, ",
    "Riverside Industrial Estate, ",
  ]
  names: List<Text> = ["High", "Station", "Saint Mary's", "Queen Victoria", "Mill", "Old London"]
  kinds: List<Text> = ["Street", "Road", "Avenue", "Lane"]
  offers: List<Text> = ["Two for", "Any two large pizzas for", "A family feast with sides for just"]

  var rng = random.new(2)
  List.filled_by(100, _ => {
    town = pick(edit rng, town_starts) + pick(edit rng, town_ends)
    street = "{1 + rng.below(200)} {pick(edit rng, names)} {pick(edit rng, kinds)}"
    address = pick(edit rng, premises) + street
    offer = "{pick(edit rng, offers)} £{9 + rng.below(20)}.99"
    Map.of_pairs([("town", town), ("address", address), ("offer", offer)])
  })
}
