import system { FakeLog, FakeStdout }

test "ten years of cuts lose no confirmed increment, and wear the flash little" {
  set_time_limit(120s)
  var stdout = FakeStdout.new()
  code = with Console = edit stdout, Log = FakeLog.new() { main() }
  expect code == 0
  expect stdout.out.utf8_lossy().lines().last_items(4) == [
    "3589651 increments were confirmed",
    "3454 were interrupted, and 1743 of those counted",
    "223 erases, or one for every 16104 increments",
    "10913 reads in 3651 startups, and one for each increment",
  ]
}
