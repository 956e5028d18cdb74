import system { FakeLog, FakeStdout }

test "ten years of cuts lose no confirmed increment, and wear the flash little" {
  set_time_limit(120s)
  var stdout = FakeStdout.new()
  code = with Console = edit stdout, Log = FakeLog.new() { main() }
  expect code == 0
  expect stdout.out.utf8_lossy().lines().last_items(4) == [
    "3576672 increments were confirmed",
    "3519 were interrupted, and 1748 of those counted",
    "219 erases, or one for every 16339 increments",
    "10953 reads in 3651 startups",
  ]
}
