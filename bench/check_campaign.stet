// Prints every version in a franchise's campaign, for test/campaign.sh to check.
import copyfit { Outcome }
import ./adverts/franchise { fit_campaign }

fn print(outcome: Outcome) {
  match outcome {
    :found(_) => Console.print("found")
    :nothing_fits => Console.print("nothing fits")
    :out_of_budget(_) => Console.print("out of budget")
  }

  for version in outcome.versions() {
    lines = version.lines.map(line => "{line.size.em} {line.text}")
    Console.print("{version.penalty}: {lines.join(" / ")}")
  }
}

fn main() { fit_campaign(print) }
