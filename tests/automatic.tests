// The automatic, which shifts toward a rider's chosen cadence.

import math { tau }
import peloton { Race, Report, Rider, Segment, Shift, Watts, tick_length }
import ./helpers { climb, flat, line_up, ride, steep, strong }

const beginner = Rider { ..strong, chosen_cadence: 85 }

// Each change of gear, as its tick and the new gear, for a ride that began in gear 13.
fn shifts(history: [Report]) -> List<(Int, Int)> {
  var found = List<(Int, Int)>(), gear = 13
  for index, bike in history {
    if bike.gear != gear { found.push((index + 1, bike.gear)) }
    gear = bike.gear
  }

  found
}

test "a cadence turns the automatic on from the present gear, and a shift turns it off" {
  var race = line_up([flat], [Rider { ..strong, gear: 17 }])
  before = try ride(edit race, 250, 90s).last()
  expect before.chosen_cadence is none and before.brake_command == 28_340

  race.shift(0, :automatic(85))
  expect race.reports() == [Report { ..before, gear: 17, chosen_cadence: 85 }]

  race.shift(0, :to_gear(20))
  race.shift(0, :harder)
  race.shift(0, :harder)
  expect race.reports() == [Report { ..before, gear: 21 }]
  expect race.shift(1, :harder) fails :no_such_bike(1)
}

test "a shift that leaves the gear as it was still turns the automatic off" {
  var race = line_up([flat], [Rider { ..beginner, gear: each(1, 21) }])
  before = race.reports()[0]
  past_the_end = if before.gear == 1 { Shift.easier } else { Shift.harder }
  race.shift(0, each(past_the_end, :to_gear(before.gear)))
  expect before.chosen_cadence == 85
  expect race.reports() == [Report { ..before, chosen_cadence: none }]
}

test "it shifts down for a climb, and not for a rider who has stopped pedaling" {
  var race = line_up([steep], [beginner])
  history = ride(edit race, 150, 90s)
  last = try history.last()
  expect shifts(history) == [(250, 10), (300, 7), (350, 4), (950, 3)]
  expect last.rpm == 89 and last.brake_command == 13_094

  resting = ride(edit race, 0, 20s)
  expect resting.all(bike => bike.gear == 3) and (try resting.last()).rpm == 0
}

test "it leaves a rider in the gear that they shift to" {
  var race = line_up([steep], [beginner])
  _ = ride(edit race, 150, 90s)
  race.shift(0, :harder)
  history = ride(edit race, 150, 30s)
  last = try history.last()
  expect history.all(bike => bike.gear == 4 and bike.chosen_cadence is none)
  expect last.rpm == 82 and last.brake_command == 14_731
}

test "it doesn't pile up gears behind a low limit, or ahead of the motor" {
  var race = line_up([flat], [Rider { ..beginner, brake_limit: 9000 }])
  limited = ride(edit race, 250, 60s)
  expect (try limited.last()).rpm == 145

  race.set_brake_limit(0, 100_000)
  history = limited + ride(edit race, 250, 60s)
  last = try history.last()
  expect shifts(history) == [(6600, 16)]
  expect last.rpm == 86 and last.brake_command == 24_808
}

test "it follows the hills, changes no time, and stops at the finish" {
  hills = [
    Segment { meters: 500, grade: 0 },
    Segment { meters: 300, grade: 80 },
    Segment { meters: 600, grade: -60 },
  ]
  var race = line_up(hills, [Rider { ..beginner, brake_limit: 60_000 }])
  history = ride(edit race, 250, 240s)
  last = try history.last()
  expect shifts(history)[..6] == [(250, 14), (300, 16), (350, 18), (400, 21), (850, 20), (900, 19)]
  expect [5000, 10_000, 14_000].map(tick => history[tick - 1].gear) == [16, 10, 21]
  expect history.all(bike => bike.finish is none or bike.gear == 19)
  expect last.laps.total == 171_713_501us and last.rpm == 116

  var by_hand = line_up(hills, [Rider { brake_limit: 60_000 }])
  expect (try ride(edit by_hand, 250, 240s).last()).finish == last.finish
}

test "it doesn't shift in the very tick that a rider finishes in" {
  var race = line_up([Segment { meters: 13, grade: 0 }], [beginner])
  finished = try ride(edit race, 250, 400 * tick_length).last()
  expect (try finished.finish).time() == 3_995_162us
  expect finished.gear == 18 and finished.brake_command == 5572

  var longer = line_up([Segment { meters: 14, grade: 0 }], [beginner])
  history = ride(edit longer, 250, 400 * tick_length)
  expect history[398].gear == 18 and history[399].gear == 21
  expect history[399].brake_command == 27_752
}

test "it keeps to the race's 50th ticks, and knows the rpm from before it was turned on" {
  var race = line_up([steep], [strong])
  grinding = ride(edit race, 150, 90s + 49 * tick_length)
  race.shift(0, :automatic(85))
  history = grinding + ride(edit race, 150, tick_length)
  expect shifts(history) == [(9050, 10)]

  // That tick's command is already in the new gear.
  expect history[9049].brake_command < history[9048].brake_command * 3 / 4
}

test "its average counts the ticks from before it was turned on" {
  var race = line_up([climb], [Rider { ..strong, gear: 7 }])
  expect (try ride(edit race, 150, 9049 * tick_length).last()).rpm == 83
  var nearer = copy race

  race.shift(0, :automatic(90))
  shifted = ride(edit race, 150, tick_length)[0]
  expect shifted.gear == 6 and shifted.brake_command == 12_943

  nearer.shift(0, :automatic(89))
  expect ride(edit nearer, 150, 30s).all(bike => bike.gear == 7)
}

test "it settles on one gear under steady watts, and doesn't hunt" {
  set_time_limit(120s)
  road = Segment { meters: 50_000, grade: each(-30, 0, 60, 100) }
  (watts, cadence) = (each(75, 150, 300), each(60, 85, 95))
  var race = line_up([road], [Rider { ..strong, chosen_cadence: cadence }])
  settled = try ride(edit race, watts, 3m).last()
  expect ride(edit race, watts, 1m).all(bike => bike.gear == settled.gear)

  // It's near the cadence, unless it has run out of gears.
  expect settled.rpm >= cadence - 6 or settled.gear == 1
  expect settled.rpm <= cadence + 6 or settled.gear == 21
}

test "it shifts once on a long climb, though the watts pulse" {
  var race =
    line_up([Segment { meters: 20_000, grade: 60 }], [Rider { ..strong, chosen_cadence: 60 }])
  history = ride(edit race, 500, 5m, dipping_to: 100)
  last = try history.last()
  expect shifts(history) == [(500, 16)]
  expect last.rpm == 60 and last.brake_command == 42_483 and last.position == 1_589_725_507
}

test "it settles on the flat, though the watts pulse" {
  var race =
    line_up([Segment { meters: 20_000, grade: 0 }], [Rider { ..strong, chosen_cadence: 60 }])
  history = ride(edit race, 450, 5m, dipping_to: 50)
  last = try history.last()
  expect shifts(history) == [(150, 16), (200, 19), (300, 21), (4600, 20)]
  expect last.rpm == 53 and last.brake_command == 39_764
}

// How a rider's watts rise and fall about their mean, twice in each turn of the pedals.
type Stroke = smooth | stamping

fn Stroke.watts(self, mean: Watts, crank_turns: F64) -> Watts {
  wave = (2.0 * tau * crank_turns).sin()
  match self {
    :smooth => (F64(mean) * (1.0 + wave)).round().to_int() else panic("a sine is finite")
    :stamping => if wave >= 0.0 { mean * 9 / 5 } else { mean / 5 }
  }
}

test "it settles on one gear under the same pedaling, however the watts pulse with the stroke" {
  set_time_limit(120s)
  road = Segment { meters: 50_000, grade: each(-30, 0, 60, 100) }
  (stroke, mean, cadence) = (each(Stroke.all), each(100, 250, 400), each(60, 70, 80, 95))
  var race = line_up([road], [Rider { ..strong, chosen_cadence: cadence }])
  var reports = race.reports(), crank_turns = 0.0
  while race.elapsed() < 5m {
    gear = reports[0].gear
    race.tick([stroke.watts(mean, crank_turns)], edit reports)
    crank_turns += F64(reports[0].rpm) / F64(1m / tick_length)
    if race.elapsed() > 3m { expect reports[0].gear == gear }
  }
}

// The limit that README.md and NOTES.md give. Each shift keeps to the rules.
test "it can still hunt under very hard pulses, when the average itself swings by 14 rpm" {
  var race =
    line_up([Segment { meters: 20_000, grade: 100 }], [Rider { ..strong, chosen_cadence: 92 }])
  history = ride(edit race, 900, 5m, dipping_to: 100)
  late = shifts(history).filter(((tick, _)) => tick > 24_000)
  expect late.size == 20
  for (tick, gear) in late {
    total = history[tick - 50..tick].sum(bike => bike.rpm)
    expect 13 <= gear <= 15 and (total - 50 * 92).abs() >= 50 * 7
  }
}
