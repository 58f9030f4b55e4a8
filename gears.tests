import ./flywheel { Torque }

test in_gear {
  10_000, 1  => 2500
  10_000, 13 => 10_000
  10_000, 21 => 25_000
  3, 1       => 0
  999, 14    => 1118
}

// The gear after one look, for a rider who has chosen 80 rpm and has a limit of 30 N m. Without
// a `total`, their rpm has been the same for all 50 ticks.
fn after_look(
  gear: Gear,
  earlier_rpm: Size,
  rpm: Size,
  command: Torque,
  motor_ticks: Int,
  total: Size? = none,
) -> Gear {
  var brake = Brake.released(30_000)
  var gearbox = Gearbox { gear, chosen_cadence: 80, earlier_rpm, rpm_total: total else (50 * rpm) }
  brake.request(command)
  for _ in 0..motor_ticks { brake.run_motor() }
  gearbox.look(rpm, brake, is_driving: true)
  gearbox.gear
}

test "the automatic moves a gear for each whole 7 rpm, and three at most" {
  (off, gears) = each((0, 0), (6, 0), (7, 1), (13, 1), (14, 2), (20, 2), (21, 3), (80, 3))
  expect after_look(13, 80 - off, 80 - off, 0, 0) == 13 - gears
  expect after_look(13, 80 + off, 80 + off, 0, 0) == 13 + gears
}

test "the automatic stops at either end" {
  expect after_look(2, 40, 40, 0, 0) == 1 and after_look(20, 120, 120, 0, 0) == 21
}

test "the automatic waits while the cadence is coming back" {
  expect after_look(13, 69, 70, 0, 0) == 13 and after_look(13, 71, 70, 0, 0) == 12
  expect after_look(13, 91, 90, 0, 0) == 13 and after_look(13, 89, 90, 0, 0) == 14
}

test "the average has to be 7 rpm off too, on the same side and with no rounding" {
  (total, easier, harder) =
    each((50 * 73, 11, 13), (50 * 73 + 1, 13, 13), (50 * 87 - 1, 13, 13), (50 * 87, 13, 15))
  expect after_look(13, 66, 66, 0, 0, total) == easier
  expect after_look(13, 94, 94, 0, 0, total) == harder
}

test "the average alone makes no shift" {
  expect after_look(13, 74, 74, 0, 0, total: 50 * 59) == 13
  expect after_look(13, 86, 86, 0, 0, total: 50 * 101) == 13
}

test "the limit and the motor hold back a harder gear, and never an easier one" {
  (command, motor_ticks, harder) =
    each((29_999, 300, 14), (30_000, 300, 13), (11_000, 100, 14), (11_001, 100, 13))
  expect after_look(13, 90, 90, command, motor_ticks) == harder
  expect after_look(13, 70, 70, command, motor_ticks) == 12
}
