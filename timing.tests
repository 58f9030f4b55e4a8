expect Crossing { ticks: 0, gap: 1, step: 4 }.time() == 2500us
expect Crossing { ticks: 100, gap: 1, step: 3 }.time() == 1s + 3334us
expect Crossing { ticks: 100, gap: 3, step: 3 }.time() == 1010ms
expect Crossing { ticks: max_ticks, gap: 1, step: 1 }.time().ms() == (max_ticks + 1) * 10

test "the best lap is kept when a slower one follows" {
  var laps = Laps {}
  for ticks in [300, 500, 900] { laps.record(Crossing { ticks, gap: 1, step: 2 }) }
  expect laps == Laps { completed: 3, last: 4s, best: 2s, total: 9005ms }
}
