// Times a franchise's whole campaign. `campaign ROUNDS` repeats it, and `campaign print` prints
// every version, so that two builds can be compared.
import copyfit { Outcome, required, required_field, sequence, text }
import ./franchise

// The largest allowed, so that every search finishes.
const budget = 4_000_000_000

fn run(on_outcome: fn(Outcome)) {
  shops = franchise.shops()
  headline = sequence([required("Rosa's Pizza"), text(" in "), required_field("town")])
  for booking in franchise.bookings(headline) {
    for shop in shops[..booking.shop_count] {
      for box in booking.boxes { on_outcome(booking.advert.fit(box, shop, count: 5, budget)) }
    }
  }
}

fn print(outcome: Outcome) {
  match outcome {
    :found(_) => Console.print("found")
    :nothing_fits => Console.print("nothing fits")
    :out_of_budget(_) => Console.print("out of budget")
  }

  for version in outcome.versions() {
    lines = version.lines.map(line => "{line.size.em} {line.text}")
    Console.print("{version.penalty}: {lines.join(" / ")}")
  }
}

fn main() {
  [argument] = Env.args() else panic("give a number of rounds, or `print`")
  if argument == "print" { return run(print) }

  rounds = argument.to_int() else panic("give a number of rounds, or `print`")
  start = Clock.monotonic()
  var penalties = 0, lines = 0
  for _ in 0..rounds {
    run(
      outcome => for version in outcome.versions() {
        penalties += version.penalty
        lines += version.lines.size
      }
    )
  }

  Console.print("{lines} lines, with penalties of {penalties}")
  Log.line("{(Clock.monotonic() - start) / max(rounds, 1)} a round")
}
