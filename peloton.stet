// Joins a room of simulated exercise bikes into one race, in which hills and slipstreams change the
// brake on each flywheel.
//
// Make a Race from a Course and its Riders, and call `tick` every 10 ms with each rider's watts.
// All of the state is in integers, so the same efforts give the same race on every machine.
//
// The claims on `reports` say what's true at any moment, and those on each call say what it
// changes. proved.stet has the rules that follow from them.

pub module

// A panic in a tick would leave every brake stuck at its last command.
must only panic explicitly

import ./automatic { follows_the_automatic }
import ./bike { Bike, has_ridden }
import ./brake { motor_after }
import ./course as course_module
import ./effort
import ./flywheel
import ./gears { cadence_after, gear_after }
import ./pack { Pack, shelter_from }
import ./ranking { leads, spots }
import ./rider as rider_module
import ./road
import ./timing { has_timed }

pub type Cadence = gears.Cadence
pub type Course = course_module.Course
pub type CourseError = course_module.CourseError
pub type Crossing = timing.Crossing
pub type Distance = course_module.Distance
pub type Gear = gears.Gear
pub type Grade = course_module.Grade
pub type Handicap = effort.Handicap
pub type Laps = timing.Laps
pub type Report = rider_module.Report
pub type Rider = rider_module.Rider
pub type Segment = course_module.Segment
pub type Shelter = road.Shelter
pub type Shift = gears.Shift
pub type Spot = ranking.Spot
pub type Step = road.Step
pub type Ticks = timing.Ticks
pub type Torque = flywheel.Torque
pub type Watts = effort.Watts

// The Distance of one meter.
pub const meter = course_module.meter

// The time that one tick simulates.
pub const tick_length: Duration = effort.tick_length

pub type RaceError = no_riders | no_such_bike(Int) | wrong_count

RaceError is Shown {
  fn text(self) -> Text {
    match self {
      :no_riders => "a race needs at least one rider"
      :no_such_bike(number) => "there's no bike {number} in this race"
      :wrong_count => "a tick needs one effort and one report for each bike"
    }
  }
}

// A bike's number is its rider's index in the list that `new` was given.
pub type Race {
  pub readonly course: Course,
  internal readonly bikes: List<Bike>,
  internal readonly pack: Pack,
  internal readonly ticks: Ticks = 0,
}
  claim @pack.order.size == @bikes.size
  claim every bike in @bikes { bike.is_on(@course) and bike.is_timed_within(@ticks) }
  claim every bike in @bikes { bike.automatic.is_counted_within(@ticks) }
  claim @pack.describes(spots(@bikes))

  // Whatever was called last, a brake is commanded at least its least load, or its limit if that's
  // lower. Once its rider has finished or withdrawn, it's commanded no more than that.
  claim every bike in @bikes {
    bike.brake.command >= min(bike.least_torque(), bike.brake.limit)
  }
  claim every bike in @bikes {
    bike.spot().is_racing() or bike.brake.command <= bike.least_torque()
  }

  // What the calls leave alone. The course, the bikes and their handicaps are fixed, a limit
  // changes only when it's set, and only a tick moves the clock or what the automatic remembers.
  claim every pub method {
    @course == old @course
      and @bikes.size == (old @bikes).size
      and @handicaps() == (old self).handicaps()
  }
  claim every pub method except [set_brake_limit] { @limits() == (old self).limits() }
  claim every pub method except [tick] {
    @ticks == old @ticks
      and every each, was in old @bikes { @bikes[each].automatic == was.automatic }
  }

// Lines everyone up level on the start line, at rest and with their brakes released.
pub fn Race.new(take course: Course, riders: [Rider]) -> Race fails RaceError {
  claim fails == riders.is_empty()
  claim if succeeds { result.limits() == riders.map(rider => rider.brake_limit) }
  claim if succeeds { result.handicaps() == riders.map(rider => rider.handicap) }
  claim if succeeds {
    every number, bike in result.reports() {
      bike.gear == riders[number].gear and bike.chosen_cadence == riders[number].chosen_cadence
    }
  }

  claim if succeeds {
    result.course == course and result.ticks == 0 and every bike in result.reports() {
      bike.position == 0
        and bike.finish is none
        and not bike.has_withdrawn
        and bike.laps.last is none
        and bike.laps.best is none
        and bike.laps.total == 0s
        and bike.brake_applied == 0
    }
  }

  claim if succeeds {
    result.bikes == riders.map(rider => Bike.at_start(rider, result.course))
  }

  if riders.is_empty() { fail :no_riders }

  bikes = riders.map(rider => Bike.at_start(rider, course))
  Race { course, bikes, pack: Pack.level(riders.size) }
}

// A new list with a report for each bike. Make one before the race, and pass it to every tick.
pub fn Race.reports(self) -> List<Report> {
  claim result.size == @bikes.size

  // Brakes. None is ever commanded above its rider's chosen limit.
  claim every number, bike in result { bike.brake_command <= @limits()[number] }

  // Fast pedals are always held back, as far as the limit allows. These go by the cadence that's
  // shown, which is within half an rpm of the real one. And a rider who has finished or withdrawn
  // is never braked by more than that cadence calls for.
  claim every number, bike in result {
    bike.brake_command >= min(1000 * (bike.rpm - 100) - 500, @limits()[number])
  }

  claim every bike in result {
    bike.spot().is_racing() or bike.brake_command <= max(1000 * (bike.rpm - 100) + 500, 0)
  }

  // Shelter. It's the total from the riders who are racing close ahead, up to 40%. A rider who has
  // finished or withdrawn gets none.
  claim every bike in result {
    total = result.sum(other => shelter_from(other.spot(), bike.position))
    bike.shelter == if bike.spot().is_racing() { min(400, total) } else { 0 }
  }

  // Places. Each is one more than the number of riders who are ahead.
  claim every bike in result {
    bike.place == 1 + result.count(other => leads(other.spot(), bike.spot()))
  }

  // Riding. The grade is the course's own, and a rider who has withdrawn stands still.
  claim every bike in result {
    bike.finish is not none or bike.grade == @course.grade_at(bike.position)
  }

  claim every bike in result {
    if bike.has_withdrawn { bike.speed == 0 and bike.finish is none }
  }

  // Times. Every lap that's been ridden is counted, and the last one ends at the finishing time.
  claim every bike in result {
    bike.laps.completed == bike.position / @course.lap_length
      and (bike.finish is not none) == (bike.position == @course.length)
      and if bike.finish is some(crossing) { bike.laps.total == crossing.time() }
  }

  List.filled_by(
    @bikes.size,
    number => @bikes[number].report(@pack.places[number], @pack.shelters[number]),
  )
}

// Runs the race for one tick, given the watts on each bike. It returns each bike's brake command,
// position and lap times in `reports`, which the caller owns so that nothing is allocated.
pub fn Race.tick(edit self, efforts: [Watts], edit reports: [Report]) fails RaceError {
  claim never allocates
  claim never frees
  claim terminates
  claim fails == (efforts.size != @bikes.size or reports.size != @bikes.size)

  // So all that's claimed of `reports` holds after each tick. The rest is what a tick changes.
  claim if succeeds { reports == @reports() } else { self == old self and reports == old reports }
  claim if succeeds { @ticks == old @ticks + 1 }

  spec before = (old self).reports()

  // Brakes. Up to its limit, each is commanded the larger of what the road asks in its gear and the
  // least load. Its motor follows the last command.
  claim if succeeds {
    every number, bike in reports {
      was = before[number]
      asked = max(@bikes[number].road_torque(bike.shelter), @bikes[number].least_torque())
      bike.brake_command == min(asked, @limits()[number])
        and bike.brake_applied == motor_after(was.brake_applied, was.brake_command)
    }
  }

  // Gears. One changes only as the automatic's rules say.
  claim if succeeds {
    every number, was in old @bikes {
      follows_the_automatic(was, @bikes[number], efforts[number], @ticks)
    }
  }

  // Riding. Each rider goes as far as their own watts take them. A lap or a finish is timed at the
  // exact fraction of the tick that gets them to the line.
  claim if succeeds {
    every number, bike in reports {
      was = before[number]
      stride = (old @bikes)[number].stride(efforts[number], was.shelter, @course)
      has_ridden(was.spot(), bike.spot(), stride, old @ticks, @course)
        and has_timed(was.laps, bike.laps, was.position, stride, old @ticks, @course)
        and bike.speed == if bike.finish is none { stride / 10 } else { 0 }
    }
  }

  // They pay for just the height and the distance that they rode, wherever a slope changes.
  claim if succeeds {
    every number, was in old @bikes {
      @bikes[number].has_paid_for_the_road(was, efforts[number], before[number].shelter, @course)
    }
  }

  // Fairness. A bike is stepped by its own watts and its shelter, and by nothing else.
  claim if succeeds {
    every number, was in old @bikes {
      moved = was.moved(efforts[number], (old @pack).shelters[number], @course, old @ticks)
      @bikes[number] == moved.commanded(@pack.shelters[number])
    }
  }

  if efforts.size != @bikes.size or reports.size != @bikes.size { fail :wrong_count }

  for number, edit bike in @bikes {
    invariant every i in 0..number {
      @bikes[i] == (old @bikes)[i].moved(efforts[i], @pack.shelters[i], @course, @ticks)
    }

    bike.pedal(efforts[number])
    bike.ride(efforts[number], @pack.shelters[number], @course, @ticks)
    bike.run_automatic(efforts[number], @ticks)
  }

  // Everyone moves before anyone is compared, so a bike's number can't matter.
  @pack.update(@bikes)

  spec moved = @bikes
  for number, edit bike in @bikes {
    invariant every i in 0..number {
      reports[i] == @bikes[i].report(@pack.places[i], @pack.shelters[i])
    }

    bike.command_brake(@pack.shelters[number])
    reports[number] = bike.report(@pack.places[number], @pack.shelters[number])
  }

  prove spots(@bikes) == spots(moved)
  @ticks = Ticks.of(@ticks + 1) else panic("a race can't last 22,000 years")
}

// Changes a rider's limit. The very next command keeps to it, and to their least load.
pub fn Race.set_brake_limit(edit self, number: Int, limit: Torque) fails RaceError {
  claim succeeds == (0 <= number < @bikes.size)
  claim every each, chosen in @limits() {
    chosen == if each == number { limit } else { (old self).limits()[each] }
  }

  claim every each, was in old @bikes {
    @bikes[each] == if each == number { was.limited(limit) } else { was }
  }

  // Nothing else that's reported changes, so a finish stays and the motor doesn't jump.
  claim every each, was in (old self).reports() {
    @reports()[each]
      == if each == number {
        asked = max(was.brake_command, @bikes[each].least_torque())
        Report { ..was, brake_command: min(asked, limit) }
      } else {
        was
      }
  }

  edit bike = @bikes.get(number) else fail :no_such_bike(number)
  bike.set_brake_limit(limit)
}

// Changes a rider's gear, or hands it to the automatic. A fresh report shows that at once, but the
// command waits for the next tick.
pub fn Race.shift(edit self, number: Int, choice: Shift) fails RaceError {
  claim succeeds == (0 <= number < @bikes.size)
  claim every each, was in old @bikes {
    @bikes[each] == if each == number { was.shifted_by_hand(choice) } else { was }
  }

  // Nothing else that's reported changes, not even the command.
  claim every each, was in (old self).reports() {
    @reports()[each]
      == if each == number {
        Report { ..was, gear: gear_after(choice, was.gear), chosen_cadence: cadence_after(choice) }
      } else {
        was
      }
  }

  edit bike = @bikes.get(number) else fail :no_such_bike(number)
  bike.shift(choice)
}

// Takes a rider out of the race for good. A fresh report and the order show that at once. It does
// nothing to a rider who has finished or already withdrawn.
pub fn Race.withdraw(edit self, number: Int) fails RaceError {
  claim never allocates
  claim succeeds == (0 <= number < @bikes.size)
  claim every each, was in old @bikes {
    @bikes[each] == if each == number { was.withdrawn() } else { was }
  }

  claim if fails or not (old self).reports()[number].spot().is_racing() { self == old self }

  // The bike stops and the road comes off its brake. Besides that, only places and shelter change,
  // as `reports` says.
  claim every each, was in (old self).reports() {
    now = @reports()[each]
    kept = Report { ..was, place: now.place, shelter: now.shelter }
    now
      == if each == number and was.finish is none {
        brake_command = min(@bikes[each].least_torque(), @limits()[each])
        Report { ..kept, has_withdrawn: true, speed: 0, brake_command }
      } else {
        kept
      }
  }

  edit bike = @bikes.get(number) else fail :no_such_bike(number)
  if not bike.is_racing() { return }

  bike.withdraw()
  @pack.update(@bikes)
}

// Bike numbers, from the leader back. Level riders are listed as they last stood, so show their
// reports' places, and not their indexes here.
pub fn Race.order(self) -> [Size] {
  claim result.size == @bikes.size and every number in 0..@bikes.size { result.has(number) }
  claim every j in 0..result.size {
    every i in 0..j { @reports()[result[i]].place <= @reports()[result[j]].place }
  }

  @pack.order
}

pub fn Race.elapsed(self) -> Duration {
  claim result.micros() == 10_000 * @ticks

  tick_length * @ticks
}

// Whether everyone has finished or withdrawn. Go on ticking after that while anyone is still
// pedaling, so that their brake follows their cadence.
pub fn Race.is_over(self) -> Bool {
  claim result == every bike in @reports() { bike.finish is not none or bike.has_withdrawn }

  @bikes.all(bike => not bike.is_racing())
}

// The brake limit that each rider has chosen, by bike number.
pub spec fn Race.limits(self) -> [Torque] { @bikes.map(bike => bike.brake.limit) }

pub spec fn Race.handicaps(self) -> [Handicap] { @bikes.map(bike => bike.handicap) }
