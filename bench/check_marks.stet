// Times the campaign with its name, towns and phone numbers marked, and without. It fails if the
// marks more than double the time.
import copyfit { Details, Part, breakable, kept_together, required, required_field, sequence, text }
import ./adverts/franchise { Booking }

fn bookings(name: Part, town: Part, phone: Part) -> List<Booking> {
  franchise.bookings(sequence([name, text(" in "), town, text(", on "), phone]))
}

fn time(campaign: [Booking], shops: [Details]) -> Duration {
  start = Clock.monotonic()
  for booking in campaign {
    for shop in shops[..booking.shop_count] {
      for box in booking.boxes {
        if booking.advert.fit(box, shop, count: 5) is :out_of_budget(_) {
          panic("a search wasn't finished")
        }
      }
    }
  }

  Clock.monotonic() - start
}

fn main() -> u8 {
  var shops = franchise.shops()
  for i in 0..shops.size {
    shops[i]["phone"] = "0191 496 {i.zero_pad(4)}"
    if i % 4 == 0 { shops[i]["town"] = "Stratford-upon-Avon" }
  }

  (name, town, phone) = (required("Rosa's Pizza"), required_field("town"), required_field("phone"))
  plain = bookings(name, town, phone)
  marked = bookings(kept_together(name), breakable(town), kept_together(phone))

  // They take turns, and the best round of each counts, so a busy machine matters little.
  var plain_time = 1h, marked_time = 1h
  for _ in 0..20 {
    plain_time = min(plain_time, time(plain, shops))
    marked_time = min(marked_time, time(marked, shops))
  }

  Console.print("{plain_time} without marks, and {marked_time} with them")
  if marked_time <= plain_time * 2 { 0 } else { 1 }
}
