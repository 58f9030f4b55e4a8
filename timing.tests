expect Crossing { ticks: 0, gap: 1, step: 4 }.time() == 2500us
expect Crossing { ticks: 100, gap: 1, step: 3 }.time() == 1s + 3334us
expect Crossing { ticks: 100, gap: 3, step: 3 }.time() == 1010ms
expect Crossing { ticks: max_ticks, gap: 1, step: 1 }.time().ms() == (max_ticks + 1) * 10

test "crossings that round to the same microsecond are still told apart" {
  first = Crossing { ticks: 7, gap: 999_998, step: 999_999 }
  second = Crossing { ticks: 7, gap: 999_999, step: 1_000_000 }
  expect first.time() == second.time()
  expect first.is_before(second) and not second.is_before(first)
}

test "equal fractions are a tie, and the end of a tick is before all of the next" {
  half = Crossing { ticks: 7, gap: 1, step: 2 }
  also_half = Crossing { ticks: 7, gap: 500, step: 1000 }
  expect not half.is_before(also_half) and not also_half.is_before(half)
  expect Crossing { ..half, gap: 2 }.is_before(Crossing { ticks: 8, gap: 1, step: 1_000_000 })
}

test "the best lap is kept when a slower one follows" {
  var laps = Laps {}
  for ticks in [300, 500, 900] { laps.record(Crossing { ticks, gap: 1, step: 2 }) }
  expect laps == Laps { completed: 3, last: 4s, best: 2s, total: 9005ms }
}
