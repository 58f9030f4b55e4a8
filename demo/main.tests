import system { FakeLog, FakeStdout }

test "the demo races to the end, and prints two laps and the results" {
  set_time_limit(120s)
  var stdout = FakeStdout.new()
  code = with Console = edit stdout, Log = FakeLog.new() { main() }
  screen = stdout.out.utf8_lossy()
  expect code == 0
  expect screen.count("Lap ") == 2 and screen.count("Edith") == 3
  expect screen.contains(" 1 Dev    10:09.628") and screen.contains("12 Lena   11:09.850")
}
