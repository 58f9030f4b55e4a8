// Gears, as a rider feels them.

import peloton { Rider, Segment }
import ./lone_rider { alone_on, ride, strong }

const flat = Segment { meters: 2000, grade: 0 }
const climb = Segment { meters: 2000, grade: 60 }
const steep = Segment { meters: 2000, grade: 100 }

test "an easier gear spins up a climb, and gets just as far" {
  (rider, gear, rpm, command) =
    each((strong, 13, 48, 28_764), (Rider { ..strong, gear: 7 }, 7, 83, 14_382))
  var race = alone_on([climb], rider)
  last = try ride(edit race, 150, 90s).last()
  expect last.gear == gear and last.rpm == rpm and last.brake_command == command
  expect last.position == 253_893_369
}

test "a gear scales the road, but not the least load or the limit" {
  (gear, brake_limit, rpm, command) =
    each((17, 100_000, 77, 28_340), (1, 100_000, 116, 15_724), (21, 20_000, 100, 20_000))
  var race = alone_on([flat], Rider { brake_limit, gear })
  last = try ride(edit race, 250, 90s).last()
  expect last.rpm == rpm and last.brake_command == command and last.position == 834_346_923
}

test "a gear scales the road after the handicap and the easing below 40 rpm" {
  (gear, rpm, command) = each((13, 37, 25_017), (17, 29, 31_848))
  var race = alone_on([steep], Rider { ..strong, handicap: 1500, gear })
  last = try ride(edit race, 100, 90s).last()
  expect last.rpm == rpm and last.brake_command == command
}
