// Rules that follow from the claims in peloton.stet, most of them about whole races. Each function
// makes the calls that a user would, and is only here to be proved.

import ./automatic { follows_the_automatic }
import ./bike { pedals_do_not_move_the_bike }
import ./peloton { Course, Race, Report, Rider, Shift, Torque, Watts, meter }
import ./ranking { a_better_place_is_the_lead, leads, spots }
import ./reordering { lists_everyone, reordering_keeps_items }
import ./road { cost_of_road }

// Nobody is sheltered unless a rider who is still racing is ahead of them by less than 10 m.
pub proof fn shelter_comes_from_close_ahead(race: Race, number: Size) {
  require number < race.bikes.size

  spec me = race.reports()[number]
  claim me.shelter == 0 or any other in race.reports() {
    other.spot().is_racing() and 0 < other.position - me.position < 10 * meter
  }
}

// One rider is placed above another exactly when they're ahead, whatever their bike numbers.
pub proof fn places_follow_the_lead(race: Race, a: Size, b: Size) {
  require a < race.bikes.size, b < race.bikes.size

  spec one = race.reports()[a]
  spec other = race.reports()[b]
  claim (one.place < other.place) == leads(one.spot(), other.spot())

  // So finishes within the same tick are ordered by the exact fraction of that tick.
  claim if one.finish is some(mine)
      and other.finish is some(theirs)
      and mine.ticks == theirs.ticks {
    (one.place < other.place) == (mine.gap * theirs.step < theirs.gap * mine.step)
  }

  // And however far a withdrawn rider had got, they're placed behind everyone who hasn't withdrawn.
  claim if other.has_withdrawn and not one.has_withdrawn { one.place < other.place }

  a_better_place_is_the_lead(race.bikes, a, b)
}

// Everything that a caller can do to a race.
pub type Call = tick(List<Watts>) | set_brake_limit(Int, Torque) | shift(Int, Shift) | withdraw(Int)

// It fails if the race refuses the call.
inline fn make(edit race: Race, call: Call) {
  var reports = race.reports()
  match call {
    :tick(efforts) => race.tick(efforts, edit reports)
    :set_brake_limit(bike, limit) => race.set_brake_limit(bike, limit)
    :shift(bike, choice) => race.shift(bike, choice)
    :withdraw(bike) => race.withdraw(bike)
  }
}

// Keeps one rider's lap times as the README says to, by saving `last` when `completed` goes up.
// Once they've finished, there's a time for each lap, and those add up to their finishing time.
pub fn laps_add_up(
  take course: Course,
  riders: [Rider],
  calls: [Call],
  number: Size,
) -> ProofOnly<Bool> {
  require number < riders.size
  claim succeeds and result

  var race = Race.new(course, riders), times = List<Duration>()
  for call in calls {
    invariant times.size == race.reports()[number].laps.completed
    invariant times.sum(time => time.micros()) == race.reports()[number].laps.total.micros()

    make(edit race, call) catch _ {}
    laps = race.reports()[number].laps
    if laps.completed > times.size and laps.last is some(time) { times.push(time) }
  }

  proof_only(
    if race.reports()[number].finish is some(crossing) {
      times.size * race.course.lap_length == race.course.length
        and times.sum(time => time.micros()) == crossing.time().micros()
    } else {
      true
    }
  )
}

// For a rider who keeps the limit that they began with, the brake itself never goes above it,
// whatever anyone else does.
pub fn motor_keeps_to_the_limit(
  take course: Course,
  riders: [Rider],
  calls: [Call],
  number: Size,
) -> Bool {
  require number < riders.size
  claim succeeds and result

  var race = Race.new(course, riders)
  for call in calls {
    invariant race.limits()[number] == riders[number].brake_limit
    invariant race.reports()[number].brake_applied <= riders[number].brake_limit

    if call is :set_brake_limit(bike, _) and bike == number { continue }
    make(edit race, call) catch _ {}
  }

  race.reports()[number].brake_applied <= riders[number].brake_limit
}

// A tick changes a gear only for a racing rider who has chosen a cadence, and only toward it, by
// three gears at most in every 50th tick. It never turns the automatic on or off.
pub fn shifts_go_toward_the_cadence(edit race: Race, efforts: [Watts], number: Size) -> Report {
  proved require efforts.size == race.bikes.size and number < race.bikes.size

  spec before = (old race).reports()[number]
  claim succeeds and result.chosen_cadence == before.chosen_cadence
  claim if succeeds and result.gear != before.gear {
    before.chosen_cadence is some(cadence)
      and before.spot().is_racing()
      and race.ticks % 50 == 0
      and (result.gear - before.gear).abs() <= 3
      and if result.gear > before.gear { result.rpm > cadence } else { result.rpm < cadence }
  }

  var reports = race.reports()
  race.tick(efforts, edit reports)
  reports[number]
}

// Keeps the rpm that each tick reports to one rider. Whenever a tick shifts them, the average of
// the last 50 is 7 rpm or more from their chosen cadence, on the side that calls for that shift.
pub fn shifts_go_by_the_average(
  take course: Course,
  riders: [Rider],
  calls: [Call],
  number: Size,
) -> ProofOnly<Bool> {
  require number < riders.size
  claim succeeds and result

  var race = Race.new(course, riders), rpms = List<Int>()
  spec var were_all_called_for = true
  for call in calls {
    invariant rpms.size == race.ticks and were_all_called_for
    invariant race.bikes[number].automatic.rpm_total == total_since_a_look(rpms)

    spec before = race.reports()[number]
    spec was = race.bikes[number]
    make(edit race, call) catch _ { continue }
    :tick(efforts) = call else continue

    now = race.reports()[number]
    proof a_look_totals_the_last_50(rpms, now.rpm)
    rpms.push(now.rpm)

    // The automatic went by its own total, which by that lemma is the total of the last 50.
    prove follows_the_automatic(was, race.bikes[number], efforts[number], race.ticks)
    prove is_called_for(now.gear, before, rpms)
    spec were_all_called_for = were_all_called_for and is_called_for(now.gear, before, rpms)
  }

  proof_only(were_all_called_for)
}

spec fn total_since_a_look(rpms: [Int]) -> Int { rpms[rpms.size - rpms.size % 50..].sum() }

// The automatic keeps a running total, and not a list. It starts again at each look, and looks are
// 50 ticks apart, so at each one it holds just the last 50.
proof fn a_look_totals_the_last_50(earlier: [Int], rpm: Int) {
  spec rpms = earlier + [rpm]
  spec total = total_since_a_look(earlier) + rpm
  claim if rpms.size % 50 == 0 {
    rpms[rpms.size - 50..].sum() == total and total_since_a_look(rpms) == 0
  } else {
    total_since_a_look(rpms) == total
  }
}

spec fn is_called_for(gear: Int, before: Report, rpms: [Int]) -> Bool {
  if gear == before.gear { return true }
  cadence = before.chosen_cadence else return false
  if rpms.size < 50 { return false }

  total = rpms[rpms.size - 50..].sum()
  if gear > before.gear { total >= 50 * (cadence + 7) } else { total <= 50 * (cadence - 7) }
}

// From any point of a race, makes any calls but a rider's own shifts by hand. Their gear stays put
// unless they have chosen a cadence, and then it moves by three at most in half a second, however
// often they choose another.
pub fn gears_do_not_wander(edit race: Race, calls: [Call], number: Size) {
  proved require number < race.bikes.size
  proved require every call in calls {
    if call is :shift(bike, choice) { bike != number or choice is :automatic(_) }
  }

  spec before = (old race).reports()[number]
  claim race.bikes.size == (old race).bikes.size
  claim if race.reports()[number].chosen_cadence is none {
    race.reports()[number].gear == before.gear
  }

  claim if race.elapsed() - (old race).elapsed() <= 500ms {
    (race.reports()[number].gear - before.gear).abs() <= 3
  }

  for call in calls {
    invariant race.reports()[number].chosen_cadence is not none
      or race.reports()[number].gear == before.gear
    invariant (race.reports()[number].gear - before.gear).abs()
      <= 3 * (race.ticks / 50 - (old race).ticks / 50)

    spec was = race.bikes[number]
    make(edit race, call) catch _ { continue }
    :tick(efforts) = call else continue

    // Only a look moves the gear, and `ticks / 50` counts the looks.
    prove follows_the_automatic(was, race.bikes[number], efforts[number], race.ticks)
    prove (race.reports()[number].gear - was.gearbox.gear).abs()
      <= if race.ticks % 50 == 0 { 3 } else { 0 }
  }
}

// From any point of a race, withdraws a rider who hasn't finished, and then makes any calls. They
// stay out, just where they were and with the laps that they had, and they never finish.
pub fn a_withdrawal_is_final(edit race: Race, number: Size, calls: [Call]) -> Report {
  proved require number < race.bikes.size and race.bikes[number].finish is none

  spec before = (old race).reports()[number]
  claim succeeds and is_out_with(result, before)

  race.withdraw(number)
  for call in calls {
    invariant number < race.bikes.size and is_out_with(race.reports()[number], before)

    make(edit race, call) catch _ {}
  }

  race.reports()[number]
}

spec fn is_out_with(now: Report, before: Report) -> Bool {
  now.has_withdrawn
    and now.finish is none
    and now.speed == 0
    and now.position == before.position
    and now.grade == before.grade
    and now.laps == before.laps
}

// Nobody rides for free. However the slopes are laid out, a rider who hasn't finished has pedaled
// at least the work that it takes to lift them to where they are, and to roll their tires that far.
pub fn the_road_is_never_free(
  take course: Course,
  riders: [Rider],
  calls: [Call],
  number: Size,
) -> ProofOnly<Bool> {
  require number < riders.size
  claim succeeds and result

  var race = Race.new(course, riders)
  spec var pedaled = 0  // In nanojoules.
  for call in calls {
    invariant race.bikes.size == riders.size and race.handicaps()[number] == riders[number].handicap
    invariant race.bikes[number].finish is not none
      or race.bikes[number].motion.energy + cost_so_far(race, number) <= pedaled

    make(edit race, call) catch _ { continue }
    if call is :tick(efforts) {
      spec pedaled += efforts[number] * riders[number].handicap * 10_000
    }
  }

  proof_only(race.reports()[number].finish is not none or cost_so_far(race, number) <= pedaled)
}

spec fn cost_so_far(race: Race, number: Size) -> Int {
  require number < race.bikes.size

  position = race.reports()[number].position
  cost_of_road(race.course.height_at(position), position)
}

// Runs a race twice, with the same handicaps, watts and withdrawals. The second begins with any
// other limits and gears, and ignores every change to them. Only the brakes, the cadences and the
// gears can differ. With limits of 0 the second has no least load at all, so that doesn't change
// the race either.
pub fn limits_and_gears_do_not_change_the_race(
  course: Course,
  riders: [Rider],
  others: [Rider],
  calls: [Call],
) -> ProofOnly<Bool> {
  require riders.size > 0,
    riders.map(rider => rider.handicap) == others.map(rider => rider.handicap)
  claim succeeds and result

  var race = Race.new(course, riders), other = Race.new(course, others)
  for call in calls {
    invariant race_alike(race, other)

    match call {
      :set_brake_limit(_, _) | :shift(_, _) => make(edit race, call) catch _ {}
      :withdraw(bike) => withdraw_alike(edit race, edit other, bike)
      :tick(efforts) => tick_alike(edit race, edit other, efforts)
    }
  }

  proof alike_races_have_one_pack(race, other)
  proof_only(
    race.reports().map(without_pedals_or_gears) == other.reports().map(without_pedals_or_gears)
  )
}

spec fn without_pedals_or_gears(report: Report) -> Report {
  Report { ..report, brake_command: 0, brake_applied: 0, rpm: 0, gear: 13, chosen_cadence: none }
}

fn tick_alike(edit race: Race, edit other: Race, efforts: [Watts]) {
  proved require race_alike(race, other)
  claim race_alike(race, other)
  claim if efforts.size == race.bikes.size { race.ticks == old race.ticks + 1 }

  proof alike_races_have_one_pack(race, other)
  prove every number, bike in race.bikes {
    if number < efforts.size {
      bike.moved(efforts[number], race.pack.shelters[number], race.course, race.ticks).races_like(
        other.bikes[number].moved(
          efforts[number],
          other.pack.shelters[number],
          other.course,
          other.ticks,
        )
      )
    }
  } by {
    pedals_do_not_move_the_bike(
      bike,
      other.bikes[number],
      efforts[number],
      race.pack.shelters[number],
      race.course,
      race.ticks,
    )
  }

  var reports = race.reports()
  race.tick(efforts, edit reports) catch _ {}
  other.tick(efforts, edit reports) catch _ {}
}

fn withdraw_alike(edit race: Race, edit other: Race, number: Int) {
  proved require race_alike(race, other)
  claim race_alike(race, other)
  claim if 0 <= number < race.bikes.size { not race.bikes[number].spot().is_racing() }

  race.withdraw(number) catch _ {}
  other.withdraw(number) catch _ {}
}

spec fn race_alike(race: Race, other: Race) -> Bool {
  race.course == other.course
    and race.ticks == other.ticks
    and race.bikes.size == other.bikes.size
    and every number, bike in race.bikes { bike.races_like(other.bikes[number]) }
}

proof fn alike_races_have_one_pack(race: Race, other: Race) {
  require race_alike(race, other)
  claim race.pack.places == other.pack.places and race.pack.shelters == other.pack.shelters

  prove spots(race.bikes) == spots(other.bikes)
}

// Runs a race twice. In the second, bike n has the rider who was on bike `seats[n]` in the first,
// with their watts, shifts, changes of limit and withdrawal. Each rider gets just the same reports
// in both.
pub fn bike_numbers_do_not_change_the_race(
  course: Course,
  riders: [Rider],
  seats: [Size],
  calls: [Call],
) -> Bool {
  proved require riders.size > 0 and seats.size == riders.size and lists_everyone(seats)
  claim succeeds and result

  var race = Race.new(course, riders), swapped = Race.new(course, seats.map(seat => riders[seat]))
  for call in calls {
    invariant is_reseated(race, swapped, seats)

    match call {
      :set_brake_limit(bike, limit) => if seats.get(bike) is some(seat) {
        race.set_brake_limit(seat, limit)
        swapped.set_brake_limit(bike, limit)
      }
      :shift(bike, choice) => if seats.get(bike) is some(seat) {
        race.shift(seat, choice)
        swapped.shift(bike, choice)
      }
      :withdraw(bike) => if seats.get(bike) is some(seat) {
        race.withdraw(seat)
        swapped.withdraw(bike)
      }
      :tick(efforts) => if efforts.size == seats.size {
        tick_reseated(edit race, edit swapped, seats, efforts)
      }
    }
  }

  proof seats_keep_their_pack(race, swapped, seats)
  reports = race.reports()
  swapped.reports() == seats.map(seat => reports[seat])
}

fn tick_reseated(edit race: Race, edit swapped: Race, seats: [Size], efforts: [Watts]) {
  proved require is_reseated(race, swapped, seats) and efforts.size == seats.size
  claim succeeds and is_reseated(race, swapped, seats) and race.ticks == old race.ticks + 1

  proof seats_keep_their_pack(race, swapped, seats)
  var reports = race.reports()
  race.tick(efforts, edit reports)
  swapped.tick(seats.map(seat => efforts[seat]), edit reports)

  // The new spots are the same, so the new shelters are, and so the new commands are.
  prove every number, seat in seats { swapped.bikes[number].spot() == race.bikes[seat].spot() }
  proof seats_keep_their_pack(race, swapped, seats)
}

spec fn is_reseated(race: Race, swapped: Race, seats: [Size]) -> Bool {
  race.course == swapped.course
    and race.ticks == swapped.ticks
    and race.bikes.size == seats.size
    and swapped.bikes.size == seats.size
    and lists_everyone(seats)
    and every number, seat in seats { swapped.bikes[number] == race.bikes[seat] }
}

// A place is a count and a shelter is a sum, so neither depends on the order of the field.
proof fn seats_keep_their_pack(race: Race, swapped: Race, seats: [Size]) {
  require race.bikes.size == seats.size, swapped.bikes.size == seats.size, lists_everyone(seats)
  require every number, seat in seats { swapped.bikes[number].spot() == race.bikes[seat].spot() }
  claim every number, seat in seats {
    swapped.pack.places[number] == race.pack.places[seat]
      and swapped.pack.shelters[number] == race.pack.shelters[seat]
  }

  spec field = spots(race.bikes)
  reordering_keeps_items(field, seats)
  prove spots(swapped.bikes) == seats.map(seat => field[seat])
}
