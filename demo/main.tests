import system { FakeLog, FakeStdout }

test "the demo races to the end, and prints two laps and the results" {
  set_time_limit(120s)
  var stdout = FakeStdout.new()
  code = with Console = edit stdout, Log = FakeLog.new() { main() }
  screen = stdout.out.utf8_lossy()
  expect code == 0
  expect screen.count("Lap ") == 2 and screen.count("Edith") == 3
  expect screen.contains(" 1 Dev    10:09.628") and screen.contains("12 Lena   11:09.850")

  // Five riders are on the automatic, and the other seven shift by hand.
  rows = screen.lines().map(line => line.words().list().join(" "))
  expect screen.count(" off ") == 2 * 7
  expect rows.has("1 Dev 0.0 m 41.1 0% 11 off 99 18.5 80.0")
  expect rows.has("5 Bo 9.3 m 49.3 29% 12 80 rpm 75 18.1 40.0")
}
