fn spun_for_a_minute(watts: Watts, brake: Torque) -> Flywheel {
  var wheel = Flywheel {}
  for _ in 0..6000 { wheel.spin(watts, brake) }
  wheel
}

test "a wheel settles where torque times speed is the rider's watts" {
  watts = each(50, 200, 3000)
  brake = each(0, 20_000, max_torque)
  speed = F64(spun_for_a_minute(watts, brake).turn) / 10_000.0
  torque = F64(brake) / 1000.0 + 0.5 + 0.03 * speed * speed
  expect (torque * speed - F64(watts)).abs() < 0.001 * F64(watts)
}

test "200 W against 18 N m is 90 rpm" { expect spun_for_a_minute(200, 18_000).rpm() == 90 }

test "a wheel coasts for a few seconds, and then stays still" {
  var wheel = spun_for_a_minute(200, 18_000)
  for _ in 0..100 { wheel.spin(0, 18_000) }
  expect 60 < wheel.rpm() < 75
  for _ in 0..400 { wheel.spin(0, 18_000) }
  expect wheel.turn == 0
}
