// The least load, which keeps the pedals from running away above 100 rpm.

import peloton { Rider, Segment, tick_length }
import ./helpers { climb, line_up, ride, strong, swing }

const sprint = [Segment { meters: 300, grade: 0 }]
const drop = Segment { meters: 2000, grade: -80 }

fn is_about(torque: Int, expected: Int) -> Bool { (torque - expected).abs() <= 50 }

test "a sprinter who holds 700 W over the line keeps their brake" {
  var race = line_up(sprint, [strong])
  finished = ride(edit race, 700, 60s).filter(bike => bike.finish is not none)
  expect race.is_over() and finished[0].laps.total == 26_327_633us
  expect finished.all(bike => bike.rpm == 141 and is_about(bike.brake_command, 40_560))
}

test "a low limit cuts the least load, and lets the pedals spin" {
  (limit, rpm) = each((9000, 238), (0, 271))
  var race = line_up(sprint, [Rider { brake_limit: limit }])
  history = ride(edit race, 700, 60s)
  last = try history.last()
  expect history.all(bike => bike.brake_command <= limit)
  expect last.laps.total == 26_327_633us and last.brake_command == limit and last.rpm == rpm
}

test "a finisher's brake is released within a second of when they stop pedaling" {
  var race = line_up(sprint, [strong])
  _ = ride(edit race, 700, 40s)
  expect (try ride(edit race, 0, 1s).last()).brake_command == 0
  expect ride(edit race, 0, 60s).all(bike => bike.brake_command == 0)
}

test "250 W over a crest into a drop stays within 116 rpm, and goes just as far" {
  var race = line_up([Segment { meters: 200, grade: 60 }, drop], [strong])
  history = ride(edit race, 250, 120s)
  last = try history.last()
  expect history.all(bike => bike.rpm <= 116)
  expect is_about(last.brake_command, 15_720) and last.position == 1_443_626_894
}

test "a handicap doesn't scale the least load" {
  var race = line_up([drop], [Rider { ..strong, handicap: each(1000, 4000) }])
  _ = ride(edit race, 250, 30s)
  settled = ride(edit race, 250, 30s)
  expect settled.all(bike => bike.rpm == 116 and is_about(bike.brake_command, 15_720))
}

test "a climb below 100 rpm is braked by the road alone" {
  var race = line_up([climb], [strong])
  history = ride(edit race, 150, 90s)
  last = try history.last()
  expect history.all(bike => bike.rpm < 100)
  expect last.rpm == 48 and last.brake_command == 28_764
}

// The flywheel turns by whole microradians, so a settled command can still flicker by 0.001 N m.
test "the brake settles under steady watts, from below and from above" {
  set_time_limit(120s)

  // The first road is over at once, which leaves the least load alone.
  road = each(
    Segment { meters: 1, grade: 0 },
    Segment { meters: 50_000, grade: -80 },
    Segment { meters: 50_000, grade: 0 },
    Segment { meters: 50_000, grade: 30 },
  )

  watts = each(40, 220, 250, 700, 1500, 2400, 3000)
  var race = line_up([road], [Rider { ..strong, handicap: each(1000, 4000) }])
  _ = ride(edit race, each(0, 3000), 15s)
  _ = ride(edit race, watts, 4m)
  expect swing(ride(edit race, watts, 20s)) <= 1
}

test "a sudden sprint overshoots for a few seconds, and doesn't start the brake hunting" {
  var race = line_up([Segment { meters: 1, grade: 0 }], [strong])
  _ = ride(edit race, 100, 30s)
  expect ride(edit race, 1000, 15s).map(bike => bike.rpm).max() == 199

  // By hand, 1000 W is 153.8 rpm against 53.8 N m and the wheel's own losses.
  expect ride(edit race, 1000, 5s).all(bike => bike.rpm == 154)
  expect swing(ride(edit race, 1000, 60s)) <= 1
}

test "a raised limit brings the least load at once, up to that limit" {
  var race = line_up(sprint, [Rider { brake_limit: 9000 }])
  _ = ride(edit race, 700, 60s)
  limit = each(5000, 9000, 60_000, 100_000)
  race.set_brake_limit(0, limit)
  bike = race.reports()[0]
  expect bike.rpm == 238 and bike.brake_command == limit and bike.brake_applied == 9000
}

test "a raised limit brings no more than the least load, until the next tick" {
  var race = line_up([climb], [Rider { brake_limit: 9000 }])

  // By hand, against 9 N m, 100 W is 81.6 rpm and 175 W is 118.4 rpm.
  (watts, rpm, command) = each((100, 82, 9000), (175, 118, 18_400))
  _ = ride(edit race, watts, 60s)
  race.set_brake_limit(0, 100_000)
  bike = race.reports()[0]
  expect bike.rpm == rpm and is_about(bike.brake_command, command)
  expect ride(edit race, watts, tick_length)[0].brake_command > 28_000
}
