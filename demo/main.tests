import system { FakeLog, FakeStdout }

test "the demo fits two towns, and says that the third doesn't fit" {
  var stdout = FakeStdout.new()
  code = with Console = edit stdout, Log = FakeLog.new() { main() }
  expect code == 0

  printed = stdout.out.utf8_lossy()
  expect printed.starts_with("Ely\n  Penalty 4\n    20 pt  Rosa's Pizza is now\n")
  expect printed.contains(
    "Newcastle upon Tyne\n  Penalty 11\n    14 pt  Rosa's Pizza is now open in\n"
  )
  expect printed.count("6 pt  Terms apply. Not valid with any other offer.\n") == 4
  expect printed.ends_with("gogogoch\n  Nothing fits. Book a larger space.\n")
}

test "an address that's shortened to end in a full stop doesn't get another" {
  shop = details("Ely", "Riverside Industrial Estate", "Two for £12")
  outcome = pizza.advert().fit(Space { width: 900, height: 100 }, shop, count: 20)
  lines = outcome.versions().flat_map(version => version.lines)
  expect lines.any(line => line.text.contains("Ind. Est. Open"))
  expect not lines.any(line => line.text.contains(".."))
}
