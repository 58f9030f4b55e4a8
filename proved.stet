// Rules about whole races, and not single calls. Each function makes the calls that a user would,
// and is only here to be proved.

import ./peloton { Course, Race, Rider, Torque, Watts }

// Everything that a caller can do to a race.
pub type Call = tick(List<Watts>) | set_brake_limit(Int, Torque)

// Keeps one rider's lap times as the README says to, by saving `last` when `completed` goes up.
// Once they've finished, there's a time for each lap, and those add up to their finishing time.
pub fn laps_add_up(
  take course: Course,
  riders: [Rider],
  calls: [Call],
  number: Size,
) -> ProofOnly<Bool> {
  require number < riders.size
  claim succeeds and result

  var race = Race.new(course, riders), times = List<Duration>()
  var reports = race.reports()
  for call in calls {
    invariant race.reports().size == riders.size and reports.size == riders.size
    invariant times.size == race.reports()[number].laps.completed
    invariant times.sum(time => time.micros()) == race.reports()[number].laps.total.micros()

    match call {
      :set_brake_limit(bike, limit) => race.set_brake_limit(bike, limit) catch _ {}
      :tick(efforts) => {
        race.tick(efforts, edit reports) catch _ { continue }
        laps = reports[number].laps
        if laps.completed > times.size and laps.last is some(time) { times.push(time) }
      }
    }
  }

  proof_only(
    if race.reports()[number].finish is some(crossing) {
      times.size * race.course.lap_length == race.course.length
        and times.sum(time => time.micros()) == crossing.time().micros()
    } else {
      true
    }
  )
}

// For a rider who keeps the limit that they began with, the brake itself never goes above it,
// whatever anyone else does.
pub fn motor_keeps_to_the_limit(
  take course: Course,
  riders: [Rider],
  calls: [Call],
  number: Size,
) -> Bool {
  require number < riders.size
  claim succeeds and result

  var race = Race.new(course, riders)
  var reports = race.reports()
  for call in calls {
    invariant race.reports().size == riders.size
    invariant race.limits()[number] == riders[number].brake_limit
    invariant race.reports()[number].brake_applied <= riders[number].brake_limit

    match call {
      :set_brake_limit(bike, limit) => if bike != number {
        race.set_brake_limit(bike, limit) catch _ {}
      }
      :tick(efforts) => race.tick(efforts, edit reports) catch _ {}
    }
  }

  race.reports()[number].brake_applied <= riders[number].brake_limit
}
