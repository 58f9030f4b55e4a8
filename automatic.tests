import ./flywheel { Torque }
import ./gears { Gear }

// The gear after one look, for a rider who has chosen 80 rpm and has a limit of 30 N m. Without an
// `earlier_rpm` or a `total`, their rpm has been the same since the last look.
fn gear_after_look(
  rpm: Size,
  earlier_rpm: Size? = none,
  total: Size? = none,
  from_gear: Gear = 13,
  command: Torque = 0,
  motor: Torque = 0,
) -> Gear {
  var brake = Brake.released(30_000)
  brake.request(motor)
  while brake.applied < brake.command { brake.run_motor() }
  brake.request(command)

  rpm_total = total else (50 * rpm)
  var automatic = Automatic { earlier_rpm: earlier_rpm else rpm, rpm_total }
  var gearbox = Gearbox.new(from_gear, chosen_cadence: 80)
  automatic.look(edit gearbox, Reading { rpm, watts: 200, is_racing: true, brake })
  gearbox.gear
}

test "the automatic moves a gear for each whole 7 rpm, and three at most" {
  (off, gears) = each((0, 0), (6, 0), (7, 1), (13, 1), (14, 2), (20, 2), (21, 3), (80, 3))
  expect gear_after_look(rpm: 80 - off) == 13 - gears
  expect gear_after_look(rpm: 80 + off) == 13 + gears
}

test "the automatic stops at either end" {
  expect gear_after_look(rpm: 40, from_gear: 2) == 1
    and gear_after_look(rpm: 120, from_gear: 20) == 21
}

test "the automatic waits while the cadence is coming back" {
  expect gear_after_look(rpm: 70, earlier_rpm: 69) == 13
    and gear_after_look(rpm: 70, earlier_rpm: 71) == 12
  expect gear_after_look(rpm: 90, earlier_rpm: 91) == 13
    and gear_after_look(rpm: 90, earlier_rpm: 89) == 14
}

test "the average has to be 7 rpm off too, on the same side and with no rounding" {
  (total, easier, harder) =
    each((50 * 73, 11, 13), (50 * 73 + 1, 13, 13), (50 * 87 - 1, 13, 13), (50 * 87, 13, 15))
  expect gear_after_look(rpm: 66, total: total) == easier
  expect gear_after_look(rpm: 94, total: total) == harder
}

test "the average alone makes no shift" {
  expect gear_after_look(rpm: 74, total: 50 * 59) == 13
  expect gear_after_look(rpm: 86, total: 50 * 101) == 13
}

test "the limit and the motor hold back a harder gear, and never an easier one" {
  (command, motor, harder) =
    each((29_999, 29_999, 14), (30_000, 30_000, 13), (11_000, 10_000, 14), (11_001, 10_000, 13))
  expect gear_after_look(rpm: 90, command: command, motor: motor) == harder
  expect gear_after_look(rpm: 70, command: command, motor: motor) == 12
}
