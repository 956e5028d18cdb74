import system { FakeLog, FakeStdout }

test "ten years of cuts lose no confirmed increment, and wear the flash little" {
  set_time_limit(120s)
  var stdout = FakeStdout.new()
  code = with Console = edit stdout, Log = FakeLog.new() { main() }
  expect code == 0
  expect stdout.out.utf8_lossy().lines().last_items(4) == [
    "3527256 increments were confirmed",
    "3467 were interrupted, and 1733 of those counted",
    "219 erases, or one for every 16114 increments",
    "10913 reads in 3651 startups",
  ]
}
