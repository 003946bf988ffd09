import system { FakeLog, FakeStdout }

test "slow building makes the opening three days late" {
  var stdout = FakeStdout.new()
  code = with Console = edit stdout, Log = FakeLog.new() { main() }
  expect code == 0
  expect stdout.out.utf8_lossy().lines() == [
    "The plan:",
    "  slack 5: lease > permit > fitted > open",
    "  slack 15: lease > staffed > open",
    "Hiring will take 42 days:",
    "  staffed: slack 15 to 8",
    "Building will take 38 days:",
    "  lease: slack 5 to -3",
    "  permit: slack 5 to -3",
    "  fitted: slack 5 to -3",
    "  open: slack 5 to -3",
    "What's holding up the opening now?",
    "  slack -3: lease > permit > fitted > open",
  ]
}
