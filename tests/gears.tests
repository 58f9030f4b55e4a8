// Gears, as a rider feels them.

import peloton { Report, Rider, Segment, tick_length }
import ./helpers { climb, flat, line_up, ride, steep, strong, swing }

test "an easier gear spins up a climb, and gets just as far" {
  (rider, gear, rpm, command) =
    each((strong, 13, 48, 28_764), (Rider { ..strong, gear: 7 }, 7, 83, 14_382))
  var race = line_up([climb], [rider])
  last = try ride(edit race, 150, 90s).last()
  expect last.gear == gear and last.rpm == rpm and last.brake_command == command
  expect last.position == 253_893_369
}

test "a gear scales the road, but not the least load or the limit" {
  (gear, brake_limit, rpm, command) =
    each((17, 100_000, 77, 28_340), (1, 100_000, 116, 15_724), (21, 20_000, 100, 20_000))
  var race = line_up([flat], [Rider { brake_limit, gear }])
  last = try ride(edit race, 250, 90s).last()
  expect last.rpm == rpm and last.brake_command == command and last.position == 834_346_923
}

test "a gear scales the road after the handicap and the easing below 40 rpm" {
  (gear, rpm, command) = each((13, 37, 25_017), (17, 29, 31_848))
  var race = line_up([steep], [Rider { ..strong, handicap: 1500, gear }])
  last = try ride(edit race, 100, 90s).last()
  expect last.rpm == rpm and last.brake_command == command
}

test "a shift shows at once, and changes the command at the next tick" {
  var race = line_up([flat], [Rider { ..strong, gear: 17 }])
  before = try ride(edit race, 250, 90s).last()
  race.shift(0, :to_gear(20))
  expect race.reports() == [Report { ..before, gear: 20 }]
  race.shift(0, :harder)
  race.shift(0, :harder)
  expect race.reports() == [Report { ..before, gear: 21 }] and before.brake_command == 28_340

  // Gear 17 is 160% of 17,713, and gear 21 is 250%.
  expect ride(edit race, 250, tick_length)[0].brake_command == 44_282
}

test "a shift moves one gear, and stays at either end" {
  (gear, easier, harder) = each((1, 1, 2), (13, 12, 14), (21, 20, 21))
  var race = line_up([flat], List.filled(3, Rider { ..strong, gear }))
  race.shift(0, :easier)
  race.shift(2, :harder)
  expect race.reports().map(bike => bike.gear) == [easier, gear, harder]
}

test "a finisher can shift, and still has just their least load" {
  var race = line_up([Segment { meters: 1, grade: 0 }], [strong])
  _ = ride(edit race, 250, 60s)
  var unshifted = copy race
  gear = each(1, 21)
  race.shift(0, :to_gear(gear))
  expect race.is_over()
  expect ride(edit race, 250, 2s)
    == ride(edit unshifted, 250, 2s).map(bike => Report { ..bike, gear })
}

// The flywheel turns by whole microradians, and a hard gear scales up the flicker from that.
test "the brake settles under steady watts, in the easiest gear and the hardest" {
  set_time_limit(120s)
  road = Segment { meters: 50_000, grade: each(-80, 0, 100) }
  watts = each(40, 250, 700)
  var race = line_up([road], [Rider { ..strong, gear: each(1, 21) }])
  _ = ride(edit race, watts, 4m)
  expect swing(ride(edit race, watts, 20s)) <= 5
}
