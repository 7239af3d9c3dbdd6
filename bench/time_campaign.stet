// Times a franchise's whole campaign. `time_campaign ROUNDS` repeats it.
import ./adverts/franchise { fit_campaign }

fn main() {
  rounds = Env.args().first()?.to_int() else panic("give a number of rounds")
  start = Clock.monotonic()
  var penalties = 0, lines = 0
  for _ in 0..rounds {
    fit_campaign(
      outcome => for version in outcome.versions() {
        penalties += version.penalty
        lines += version.lines.size
      }
    )
  }

  Console.print("{lines} lines, with penalties of {penalties}")
  Log.line("{(Clock.monotonic() - start) / max(rounds, 1)} a round")
}
