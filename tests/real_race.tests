// Races of a real length, ridden to the end beside the plain version. The short classes in
// class.tests are over before a bunch settles, a speed levels off or a motor reaches a heavy load.

import peloton { Course, Race, Report, Rider, Segment, Torque, Watts, tick_length }
import random
import ./plain { PlainRace, expect_same }

// The most that a race reached, so that a test can tell that it was as hard as it was meant to be.
data Extremes {
  brake: Int = 0,
  speed: Int = 0,
  // The longest unbroken time for which half of the riders were sheltered.
  bunched: Duration = 0s,
  elapsed: Duration = 0s,
  // Every gear that the automatic had a rider in.
  automatic_gears: Set<Int> = Set(),
}

// Handicaps bring everyone to about 280 W, so that they ride as a bunch. Each second, a rider may
// ease off, attack or change their limit. Every second rider is on the automatic. Whoever is
// leading at each of the `withdrawals` withdraws.
fn ride_beside_plain(
  segments: [Segment],
  laps: Int,
  size: Int,
  seed: Int,
  withdrawals: [Duration] = [],
) -> Extremes {
  var rng = random.new(seed)
  riders = List.filled_by(size, number => Rider {
    brake_limit: 100_000,
    handicap: rng.between(400, 2500),
    chosen_cadence: if number % 2 == 1 { 60 + 7 * (number / 2) } else { none },
  })

  var race = Race.new(Course.new(segments, laps), riders)
  var plain = PlainRace.new(segments, laps, riders)
  var reports = race.reports(), extremes = Extremes {}, bunched = 0s
  while not race.is_over() {
    efforts = riders.map(rider => {
      raced = if rng.chance(0.02) { rng.between(0, 800) } else { rng.between(270, 290) }
      Watts(raced * 1000 / rider.handicap)
    })

    if rng.chance(0.1) {
      (number, limit) = (rng.below(size), Torque(min(rng.between(0, 150_000), 100_000)))
      race.set_brake_limit(number, limit)
      plain.set_brake_limit(number, limit)
      expect_same(race.reports(), plain)
    }

    if withdrawals.has(race.elapsed()) {
      leader = race.order()[0]
      race.withdraw(leader)
      plain.withdraw(leader)
      expect_same(race.reports(), plain)
    }

    for _ in 0..1s / tick_length {
      race.tick(efforts, edit reports)
      plain.tick(efforts.map(watts => Int(watts)))
      expect_same(reports, plain)
      expect race.order().map(number => reports[number].place).is_sorted()

      bunched = if is_bunched(reports) { bunched + tick_length } else { 0s }
      extremes.bunched = max(extremes.bunched, bunched)
      for bike in reports {
        extremes.brake = max(extremes.brake, bike.brake_applied)
        extremes.speed = max(extremes.speed, bike.speed)
        if bike.chosen_cadence is not none { extremes.automatic_gears.add(bike.gear) }
      }
    }
  }

  expect plain.bikes.count(bike => plain.has_finished(bike)) == size - withdrawals.size
  Extremes { ..extremes, elapsed: race.elapsed() }
}

fn is_bunched(reports: [Report]) -> Bool {
  2 * reports.count(bike => bike.shelter > 0) >= reports.size
}

test "a dozen riders agree with the plain version over a hilly race of 7.5 km" {
  set_time_limit(120s)
  circuit = [
    Segment { meters: 1300, grade: 0 },
    Segment { meters: 400, grade: 60 },
    Segment { meters: 100, grade: 180 },
    Segment { meters: 600, grade: -75 },
    Segment { meters: 100, grade: 30 },
  ]
  reached = ride_beside_plain(circuit, laps: 3, size: 12, seed: 1)
  expect reached.elapsed > 10m and reached.bunched > 2m
  expect reached.brake == 100_000 and reached.speed > 18_000
  expect reached.automatic_gears.size >= 20
}

test "a bunch agrees with the plain version as it rides past leaders who withdraw" {
  set_time_limit(120s)
  circuit = [Segment { meters: 500, grade: 0 }, Segment { meters: 200, grade: 60 }]
  withdrawals = [30s, 31s, 80s, 120s]
  reached = ride_beside_plain(circuit, laps: 2, size: 12, seed: 2, withdrawals)
  expect reached.bunched > 1m
}

test "a few riders agree with the plain version over random long slopes" (seed: Int) {
  set_time_limit(120s)
  var rng = random.new(seed)
  segments = List.filled_by(rng.between(1, 3), _ => {
    Segment { meters: rng.between(50, 250), grade: rng.between(-120, 120) }
  })

  _ = ride_beside_plain(segments, laps: rng.between(1, 2), size: rng.between(2, 4), seed)
}
