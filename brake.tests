import ./flywheel { max_torque }

test road_feel {
  25_000, no_handicap, stall_turn     => 18_000
  25_000, 2000, stall_turn            => 9000
  25_000, no_handicap, 500_000        => 18_000
  25_000, no_handicap, stall_turn / 2 => 9000
  25_000, no_handicap, 0              => 0
  -50_000, no_handicap, stall_turn    => 0
}

// 100 rpm is a turn of 104,719.75, 115.5 rpm is 120,951.3, and 120 rpm is 125,663.7.
test least_load {
  0       => 0
  104_719 => 0
  104_720 => 1
  120_951 => 15_500
  125_663 => 20_000
  500_000 => 377_465
}

test "the motor takes two seconds to reach 20 N m, and stops there" {
  var brake = Brake.released(max_torque)
  brake.request(20_000)
  for _ in 0..199 { brake.run_motor() }
  expect brake.applied == 19_900
  for _ in 0..10 { brake.run_motor() }
  expect brake.applied == 20_000
}

test "a lower limit cuts the command at once, and the motor follows" {
  var brake = Brake { limit: 30_000, command: 30_000, applied: 30_000 }
  brake.set_limit(10_000)
  expect brake.command == 10_000 and brake.applied == 30_000
  brake.request(500_000)
  for _ in 0..200 { brake.run_motor() }
  expect brake.command == 10_000 and brake.applied == 10_000
}
