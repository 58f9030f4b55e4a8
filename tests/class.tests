// Whole classes, run through the public calls only.

import peloton { Course, Race, Report, Rider, Segment, Shift, Torque, Watts }
import random
import ./plain { PlainRace, expect_same }

// A part of a class, for which each bike's effort and limit stay the same. A rider may shift or
// withdraw as it begins.
data Interval {
  efforts: List<Watts>,
  limits: List<Torque>,
  shifts: List<Shift?>,
  withdrawals: List<Bool>,
}

data Class { segments: List<Segment>, laps: Int, riders: List<Rider>, intervals: List<Interval> }

const ticks_per_interval = 100

// Short laps, so that a few seconds hold many slopes, laps and finishes.
fn random_class(seed: Int) -> Class {
  var rng = random.new(seed)
  size = rng.between(1, 14)
  steepest = if rng.chance(0.2) { 1000 } else { 80 }
  segments = List.filled_by(rng.between(1, 4), _ => {
    Segment { meters: rng.between(1, 12), grade: rng.between(-steepest, steepest) }
  })

  riders = List.filled_by(size, _ => {
    Rider {
      brake_limit: 100_000,
      handicap: if rng.chance(0.7) { 1000 } else { rng.between(250, 4000) },
      gear: if rng.chance(0.3) { 13 } else { rng.between(1, 21) },
      chosen_cadence: if rng.chance(0.3) { rng.between(60, 95) } else { none },
    }
  })

  // Some classes keep to one effort, give or take a watt, which makes ties and close finishes.
  (least, most) = if rng.chance(0.4) { (400, 401) } else { (0, 3000) }
  top_limit = if rng.chance(0.5) { 30 } else { 100 }

  // Nobody withdraws from half of the classes, and nearly everyone does from a few.
  leaving = if rng.chance(0.5) { 0.0 } else if rng.chance(0.7) { 0.1 } else { 0.4 }
  intervals = List.filled_by(10, _ => Interval {
    efforts: List.filled_by(
      size,
      _ => Watts(if rng.chance(0.03) { 0 } else { rng.between(least, most) }),
    ),
    limits: List.filled_by(size, _ => Torque(rng.between(0, top_limit) * 1000)),
    shifts: List.filled_by(size, _ => if rng.chance(0.3) { random_shift(edit rng) } else { none }),
    withdrawals: List.filled_by(size, _ => rng.chance(leaving)),
  })

  Class { segments, laps: rng.between(1, 3), riders, intervals }
}

fn random_shift(edit rng: random.Rng) -> Shift {
  match rng.below(4) {
    0 => :harder
    1 => :easier
    2 => :automatic(rng.between(60, 95))
    else => :to_gear(rng.between(1, 21))
  }
}

// The reports of every tick, and fresh ones as each interval begins.
fn Class.run(self) -> List<List<Report>> {
  var race = Race.new(Course.new(@segments, @laps), @riders)
  var reports = race.reports(), history = List<List<Report>>()
  for interval in @intervals {
    for number, limit in interval.limits { race.set_brake_limit(number, limit) }
    for number, shift in interval.shifts {
      if shift is some(choice) { race.shift(number, choice) }
    }

    for number, is_leaving in interval.withdrawals {
      if is_leaving { race.withdraw(number) }
    }

    reports = race.reports()
    expect_standings(race, reports)
    history.push(reports)
    for _ in 0..ticks_per_interval {
      race.tick(interval.efforts, edit reports)
      expect_standings(race, reports)
      history.push(reports)
    }
  }

  history
}

fn expect_standings(race: Race, reports: [Report]) {
  expect race.order().map(number => reports[number].place).is_sorted()
  expect Set.of(race.order()).size == reports.size
  expect race.is_over() == reports.all(bike => bike.finish is not none or bike.has_withdrawn)
}

test "every tick agrees with the plain version" (seed: Int) {
  set_time_limit(120s)
  class = random_class(seed)
  history = class.run()
  var plain = PlainRace.new(class.segments, class.laps, class.riders)
  for begun, interval in class.intervals {
    for number, limit in interval.limits { plain.set_brake_limit(number, limit) }
    for number, shift in interval.shifts {
      if shift is some(choice) { plain.shift(number, choice) }
    }

    for number, is_leaving in interval.withdrawals {
      if is_leaving { plain.withdraw(number) }
    }

    expect_same(history[plain.ticks + begun], plain)
    for _ in 0..ticks_per_interval {
      plain.tick(interval.efforts.map(watts => Int(watts)))
      expect_same(history[plain.ticks + begun], plain)
    }
  }
}

test "swapping bikes changes nothing about anyone's race" (seed: Int) {
  set_time_limit(120s)
  class = random_class(seed)
  var seats = List.filled_by(class.riders.size, number => number), rng = random.new(seed)
  rng.shuffle(edit seats)
  swapped = Class {
    ..class,
    riders: seats.map(seat => class.riders[seat]),
    intervals: class.intervals.map(interval => Interval {
      efforts: seats.map(seat => interval.efforts[seat]),
      limits: seats.map(seat => interval.limits[seat]),
      shifts: seats.map(seat => interval.shifts[seat]),
      withdrawals: seats.map(seat => interval.withdrawals[seat]),
    }),
  }

  expect swapped.run() == class.run().map(reports => seats.map(seat => reports[seat]))
}

fn without_pedals(reports: [Report]) -> List<Report> {
  reports.map(report => Report { ..report, brake_command: 0, brake_applied: 0, rpm: 0 })
}

// The automatic goes by the cadence, so a limit can change the gears of a rider who has used it.
fn without_automatic_gears(history: [List<Report>]) -> List<List<Report>> {
  var hidden = copy history, has_used_it = Set<Int>()
  for edit reports in hidden {
    for number, edit report in reports {
      if report.chosen_cadence is not none { has_used_it.add(number) }
      if has_used_it.has(number) { report.gear = 13 }
    }
  }

  hidden
}

test "brake limits change nothing but the pedals, and the gears that the automatic picks" (
  seed: Int,
) {
  set_time_limit(120s)
  class = random_class(seed)
  unlimited = Class {
    ..class,
    intervals: class.intervals.map(each => Interval { ..each, limits: [] }),
  }

  expect without_automatic_gears(unlimited.run()).map(without_pedals)
    == without_automatic_gears(class.run()).map(without_pedals)
}

fn without_pedals_or_gears(reports: [Report]) -> List<Report> {
  without_pedals(reports).map(report => Report { ..report, gear: 13, chosen_cadence: none })
}

test "gears and shifts change nothing but the pedals" (seed: Int) {
  set_time_limit(120s)
  class = random_class(seed)
  fixed = Class {
    ..class,
    riders: class.riders.map(rider => Rider { ..rider, gear: 13, chosen_cadence: none }),
    intervals: class.intervals.map(each => Interval { ..each, shifts: [] }),
  }

  expect fixed.run().map(without_pedals) == class.run().map(without_pedals_or_gears)
}
