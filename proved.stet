// Rules about whole races, and not single calls. Each function makes the calls that a user would,
// and is only here to be proved.

import ./bike { pedals_do_not_move_the_bike, spots }
import ./peloton { Course, Race, Report, Rider, Torque, Watts }

// Everything that a caller can do to a race.
pub type Call = tick(List<Watts>) | set_brake_limit(Int, Torque)

// Keeps one rider's lap times as the README says to, by saving `last` when `completed` goes up.
// Once they've finished, there's a time for each lap, and those add up to their finishing time.
pub fn laps_add_up(
  take course: Course,
  riders: [Rider],
  calls: [Call],
  number: Size,
) -> ProofOnly<Bool> {
  require number < riders.size
  claim succeeds and result

  var race = Race.new(course, riders), times = List<Duration>()
  var reports = race.reports()
  for call in calls {
    invariant race.reports().size == riders.size and reports.size == riders.size
    invariant times.size == race.reports()[number].laps.completed
    invariant times.sum(time => time.micros()) == race.reports()[number].laps.total.micros()

    match call {
      :set_brake_limit(bike, limit) => race.set_brake_limit(bike, limit) catch _ {}
      :tick(efforts) => {
        race.tick(efforts, edit reports) catch _ { continue }
        laps = reports[number].laps
        if laps.completed > times.size and laps.last is some(time) { times.push(time) }
      }
    }
  }

  proof_only(
    if race.reports()[number].finish is some(crossing) {
      times.size * race.course.lap_length == race.course.length
        and times.sum(time => time.micros()) == crossing.time().micros()
    } else {
      true
    }
  )
}

// For a rider who keeps the limit that they began with, the brake itself never goes above it,
// whatever anyone else does.
pub fn motor_keeps_to_the_limit(
  take course: Course,
  riders: [Rider],
  calls: [Call],
  number: Size,
) -> Bool {
  require number < riders.size
  claim succeeds and result

  var race = Race.new(course, riders)
  var reports = race.reports()
  for call in calls {
    invariant race.reports().size == riders.size
    invariant race.limits()[number] == riders[number].brake_limit
    invariant race.reports()[number].brake_applied <= riders[number].brake_limit

    match call {
      :set_brake_limit(bike, limit) => if bike != number {
        race.set_brake_limit(bike, limit) catch _ {}
      }
      :tick(efforts) => race.tick(efforts, edit reports) catch _ {}
    }
  }

  race.reports()[number].brake_applied <= riders[number].brake_limit
}

// Runs a race twice, with the same handicaps and watts. The second begins with any other limits,
// and ignores every change of limit. Only the brakes and the cadences can differ.
pub fn limits_do_not_change_the_race(
  course: Course,
  riders: [Rider],
  others: [Rider],
  calls: [Call],
) -> ProofOnly<Bool> {
  require riders.size > 0,
    riders.map(rider => rider.handicap) == others.map(rider => rider.handicap)
  claim succeeds and result

  var race = Race.new(course, riders), other = Race.new(course, others)
  for call in calls {
    invariant race_alike(race, other)

    match call {
      :set_brake_limit(bike, limit) => race.set_brake_limit(bike, limit) catch _ {}
      :tick(efforts) => tick_alike(edit race, edit other, efforts)
    }
  }

  proof alike_races_have_one_pack(race, other)
  proof_only(race.reports().map(without_pedals) == other.reports().map(without_pedals))
}

spec fn without_pedals(report: Report) -> Report {
  Report { ..report, brake_command: 0, brake_applied: 0, rpm: 0 }
}

fn tick_alike(edit race: Race, edit other: Race, efforts: [Watts]) {
  proved require race_alike(race, other)
  claim race_alike(race, other)

  proof alike_races_have_one_pack(race, other)
  prove every number, bike in race.bikes {
    if number < efforts.size {
      bike.moved(efforts[number], race.pack.shelters[number], race.course, race.ticks).races_like(
        other.bikes[number].moved(
          efforts[number],
          other.pack.shelters[number],
          other.course,
          other.ticks,
        )
      )
    }
  } by {
    pedals_do_not_move_the_bike(
      bike,
      other.bikes[number],
      efforts[number],
      race.pack.shelters[number],
      race.course,
      race.ticks,
    )
  }

  var reports = race.reports()
  race.tick(efforts, edit reports) catch _ {}
  other.tick(efforts, edit reports) catch _ {}
}

spec fn race_alike(race: Race, other: Race) -> Bool {
  race.course == other.course
    and race.ticks == other.ticks
    and race.bikes.size == other.bikes.size
    and every number, bike in race.bikes { bike.races_like(other.bikes[number]) }
}

proof fn alike_races_have_one_pack(race: Race, other: Race) {
  require race_alike(race, other)
  claim race.pack.places == other.pack.places and race.pack.shelters == other.pack.shelters

  prove spots(race.bikes) == spots(other.bikes)
}
