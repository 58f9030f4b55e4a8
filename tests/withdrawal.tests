// Riders who leave the race.

import peloton { Race, Report, Rider, Segment, meter, tick_length }
import ./helpers { climb, flat, line_up, ride, run_for, run_to_end, steep, strong }

fn places(race: Race) -> List<Int> { race.reports().map(bike => bike.place) }

// Bike 1 has ridden one of two laps, and bike 0 is well ahead.
fn after_80_seconds() -> Race {
  var race = line_up([Segment { meters: 500, grade: 0 }], [strong, strong], laps: 2)
  _ = run_for(edit race, 80s, [300, 150])
  race
}

fn won_after_a_withdrawal() -> Race {
  var race = after_80_seconds()
  race.withdraw(1)
  _ = run_to_end(edit race, [300, 20])
  race
}

test "a withdrawal stops the bike and takes the road off its brake, at once" {
  var race = after_80_seconds()
  before = race.reports()
  race.withdraw(1)
  bike = race.reports()[1]
  expect bike.has_withdrawn and bike.place == 2 and bike.position == 592_954_876
  expect bike.laps.completed == 1 and bike.laps.last == 69_033_057us
  expect bike.speed == 0 and bike.rpm == 81
  expect before[1].brake_command == 15_018 and bike.brake_command == 0
  expect bike.brake_applied == 15_018
  expect race.reports()[0] == before[0] and not race.is_over()
}

test "the race is over when the rest have finished" {
  race = won_after_a_withdrawal()
  reports = race.reports()
  expect race.elapsed() == tick_length * 9940
  expect (try reports[0].finish).time() == 99_390_467us

  bike = reports[1]
  expect bike.rpm == 76 and bike.place == 2 and bike.position == 592_954_876
  expect bike.laps == after_80_seconds().reports()[1].laps and bike.finish is none
}

test "withdrawing a finisher, or a rider who has withdrawn, changes nothing" {
  var race = won_after_a_withdrawal()
  before = race.reports()
  race.withdraw(0)
  race.withdraw(1)
  expect race.reports() == before and not before[0].has_withdrawn
  expect race.withdraw(each(2, -1)) fails :no_such_bike(_)
  expect race.reports() == before and race.order() == [0, 1]
}

test "withdrawn riders are placed last, by how far they rode" {
  var race = line_up([climb], [strong, strong, strong])
  _ = run_for(edit race, 60s, [250, 200, 100])
  race.withdraw(0)
  expect places(race) == [3, 1, 2] and race.order() == [1, 2, 0] and not race.is_over()
  race.withdraw(2)
  expect places(race) == [2, 1, 3] and race.order() == [1, 0, 2] and not race.is_over()
  race.withdraw(1)
  expect places(race) == [1, 2, 3] and race.order() == [0, 1, 2] and race.is_over()
}

test "a withdrawn rider spins their legs out, and only the caller shifts for them" {
  var race = line_up([steep], [Rider { ..strong, chosen_cadence: 85 }])
  climbing = try ride(edit race, 150, 90s).last()
  expect climbing.gear == 3 and climbing.brake_command == 13_094

  race.withdraw(0)
  easing = try ride(edit race, 20, 1s).last()
  expect easing.brake_command == 0 and easing.brake_applied == 3094

  spinning = try ride(edit race, 20, 29s).last()
  expect spinning.rpm == 77 and spinning.gear == 3 and spinning.chosen_cadence == 85
  expect spinning.position == 162_444_845 and spinning.grade == 100

  race.shift(0, :harder)
  expect race.reports()[0].gear == 4
}

test "riders can withdraw on the start line" {
  var race = line_up([Segment { meters: 500, grade: 0 }], [strong, strong, strong])
  race.withdraw(0)
  race.withdraw(2)
  expect places(race) == [2, 1, 2]
  expect race.order() == [1, 2, 0]  // Level riders are listed as they last stood.

  reports = run_for(edit race, 10s, [20, 100, 20])
  expect places(race) == [2, 1, 2]
  expect reports.map(bike => bike.position) == [0, 31_335_227, 0]
  expect reports[0].rpm == 58 and reports[2].rpm == 58
}

test "a withdrawn rider's brake keeps their least load, up to their limit" {
  var race = line_up([flat], [Rider { ..strong, gear: 15 }])
  racing = try ride(edit race, 300, 60s).last()
  race.withdraw(0)
  command = race.reports()[0].brake_command
  expect racing.rpm > 100 and command < racing.brake_command
  expect (command - 1000 * (racing.rpm - 100)).abs() <= 500

  sprinting = try ride(edit race, 1000, 60s).last()
  expect sprinting.rpm == 154 and (sprinting.brake_command - 54_000).abs() <= 500

  race.set_brake_limit(0, 9000)
  expect race.reports()[0].brake_command == 9000
}

test "a rider who withdraws gives no shelter from then on, even as they're passed" {
  var race = line_up([Segment { meters: 5000, grade: 0 }], [strong, strong])
  follower = run_for(edit race, 3s, [300, 150])[1]
  race.withdraw(0)
  expect follower.shelter > 0
  expect race.reports()[1] == Report { ..follower, place: 1, shelter: 0 }

  while race.reports()[1].position < race.reports()[0].position + 10 * meter {
    expect run_for(edit race, tick_length, [300, 150])[1].shelter == 0
  }
}

test "a rider who withdraws gets no shelter, at once or as they're passed" {
  var race = line_up([flat], [strong, strong, strong])
  expect run_for(edit race, 10s, [260, 230, 200]).map(bike => bike.shelter) == [0, 273, 400]
  race.withdraw(1)
  expect race.reports().map(bike => bike.shelter) == [0, 0, 161]

  for _ in 0..100 {
    expect run_for(edit race, tick_length, [260, 20, 200])[1].shelter == 0
  }

  reports = race.reports()
  expect reports[2].position == 51_560_410 and reports[2].shelter == 134
  expect reports[2].position > reports[1].position
}

test "withdrawn riders who are level have the same report, as a racer rides away" {
  var race = line_up([Segment { meters: 500, grade: 0 }], [strong, strong, strong])
  race.withdraw(0)
  race.withdraw(2)
  reports = run_for(edit race, 2s, [20, 100, 20])
  expect reports[0] == reports[2] and reports[0].shelter == 0
}

test "a rider who withdraws a tick from the line never finishes, even downhill" {
  var race = line_up([Segment { meters: 100, grade: -100 }], [strong]), last = copy race
  while not race.is_over() {
    last = copy race
    _ = ride(edit race, 300, tick_length)
  }

  before = last.reports()[0]
  last.withdraw(0)
  for bike in ride(edit last, 3000, 5s) {
    expect bike.finish is none and bike.position == before.position and bike.laps == before.laps
  }
}
