// The coordinators' side of the demo. Each fits the advertisement in pizza.stet to the same box.
import copyfit { Details, Outcome, Space }
import ./pizza

fn details(town: Str, address: Str, offer: Str) -> Details {
  Map.of_pairs([("town", copy town), ("address", copy address), ("offer", copy offer)])
}

fn print(outcome: Outcome) {
  for version in outcome.versions() {
    Console.print("  Penalty {version.penalty}")
    for line in version.lines {
      Console.print("  {"{line.size.em}".pad_start(4)} pt  {line.text}")
    }
  }

  match outcome {
    :found(_) => {}
    :nothing_fits => Console.print("  Nothing fits. Book a larger space.")
    :out_of_budget(_) => Console.print("  The search was cut short. Give it a larger budget.")
  }
}

fn main() {
  advert = pizza.advert()
  shops = [
    details("Ely", "4 Market Street", "Two for £12"),
    details(
      "Newcastle upon Tyne",
      "Unit 14, Eldon Square Shopping Centre, Percy Street",
      "Any two large pizzas for £19.99",
    ),
    details(
      "Llanfairpwllgwyngyllgogerychwyrndrobwllllantysiliogogogoch",
      "1 Station Road",
      "Half price",
    ),
  ]

  for shop in shops {
    Console.print(shop["town"])
    print(advert.fit(Space { width: 180, height: 100 }, shop, count: 2))
  }
}
