// One rider: their stationary bike, and their virtual one on the course. Each spec function follows
// the code that it describes.

part proofs/bike

import ./automatic { Automatic, Reading, follows_the_automatic }
import ./brake { Brake, least_load, least_load_at, road_feel, torque_for }
import ./course { Course, Cursor, Distance, road_ahead_rises_with_the_course }
import ./effort { Handicap, Watts, tick_length, work }
import ./flywheel { Flywheel, Torque }
import ./gears { Gearbox, Shift, geared, in_gear }
import ./ranking { Spot }
import ./rider { Report, Rider }
import ./road { Motion, Shelter, cost_of_road, force_at, resistance }
import ./timing { Crossing, Laps, Ticks, has_timed }

internal type Bike {
  internal readonly brake: Brake,
  internal readonly flywheel: Flywheel,
  internal readonly gearbox: Gearbox,
  internal readonly automatic: Automatic,
  internal readonly handicap: Handicap,
  internal readonly motion: Motion,
  internal readonly position: Distance = 0,
  cursor: Cursor,
  next_line: Int,
  laps: Laps,
  internal readonly finish: Crossing? = none,
  internal readonly has_withdrawn: Bool = false,
}

// A finisher rests on the line. Anyone else is short of it, and within a lap of their next line.
// Every line that they've passed has been counted, and their cursor is on the right slope. A rider
// who has withdrawn is at rest, and hasn't finished.
internal spec fn Bike.is_on(self, course: Course) -> Bool {
  @laps.completed >= 0
    and @next_line == (@laps.completed + 1) * course.lap_length
    and 0 < @next_line - @position <= course.lap_length
    and (not @has_withdrawn or (@finish is none and @motion == Motion.at_rest()))
    and if @finish is some(crossing) {
      @position == course.length and @motion.step == 0 and @laps.total == crossing.time()
    } else {
      @position < course.length and course.is_under(@cursor, @position)
    }
}

internal spec fn Bike.is_timed_within(self, ticks: Int) -> Bool {
  0 <= @laps.total.micros() <= ticks * 10_000
}

internal spec fn Bike.spot(self) -> Spot {
  Spot { position: @position, finish: @finish, has_withdrawn: @has_withdrawn }
}

internal fn Bike.at_start(rider: Rider, course: Course) -> Bike {
  Bike {
    brake: Brake.released(rider.brake_limit),
    flywheel: Flywheel.at_rest(),
    gearbox: Gearbox.new(rider.gear, rider.chosen_cadence),
    automatic: Automatic.at_start(),
    handicap: rider.handicap,
    laps: Laps.none_yet(),
    motion: Motion.at_rest(),
    cursor: course.start(),
    next_line: course.lap_length,
  }
}

internal fn Bike.is_racing(self) -> Bool { @finish is none and not @has_withdrawn }

// Steps the stationary bike, whose motor is following the last command.
internal fn Bike.pedal(edit self, watts: Watts) {
  @brake.run_motor()
  @flywheel.spin(watts, @brake.applied)
}

// Steps the virtual bike through the tick that follows `ticks` whole ones. It doesn't read the
// brake, the flywheel or the gear, or else a low limit or an easy gear would be a way to cheat.
internal fn Bike.ride(edit self, watts: Watts, shelter: Shelter, course: Course, ticks: Ticks) {
  proved require @is_on(course) and @is_timed_within(ticks)
  claim @is_on(course) and @is_timed_within(ticks + 1)
  claim (@brake, @flywheel, @handicap) == old (@brake, @flywheel, @handicap)
  claim (@gearbox, @automatic) == old (@gearbox, @automatic)

  spec stride = (old self).stride(watts, shelter, course)
  claim has_ridden((old self).spot(), @spot(), stride, ticks, course)
  claim has_timed(old @laps, @laps, old @position, stride, ticks, course)
  claim @has_paid_for_the_road(old self, watts, shelter, course)
  claim if @finish is none { @motion.step == stride }

  if not @is_racing() { return }

  @motion.advance(work(watts, @handicap), course.ahead(@cursor, @position), shelter)
  step = @motion.step

  // A lap is at least a meter and a step at most one, so a tick can't end two laps.
  proof the_finish_is_a_line(@laps.completed, course.lap_length, course.length)
  if step >= @next_line - @position {
    @laps.record(Crossing { ticks, gap: @next_line - @position, step })
    prove @laps.total.micros()
      == ticks * 10_000 + ((@next_line - @position) * 10_000).ceil_div(step)
    @next_line += course.lap_length
  }

  // A finish divides by the same step that moves a rider who doesn't reach the line.
  prove step == stride

  if step >= course.length - @position {
    @finish = Crossing { ticks, gap: course.length - @position, step }
    @position = course.length
    @motion = Motion.at_rest()
  } else {
    proof road_ahead_rises_with_the_course(course, @cursor, @position, step)
    @position += step
    course.follow(edit @cursor, @position)
  }
}

// How far these watts take the rider in the next tick, even if that's past the finish.
internal spec fn Bike.stride(self, watts: Watts, shelter: Shelter, course: Course) -> Int {
  require @is_on(course)
  claim if @spot().is_racing() { result >= min(watts, 1) }

  if not @spot().is_racing() { return 0 }
  @motion.advanced(work(watts, @handicap), course.ahead(@cursor, @position), shelter).step
}

// What riding `stride` does, in the tick that follows `ticks` whole ones. A finish is the part of
// that stride that it took to reach the line, and once it's recorded it stays. Riding never
// withdraws a rider, or moves one who has withdrawn.
pub spec fn has_ridden(before: Spot, after: Spot, stride: Int, ticks: Int, course: Course) -> Bool {
  if not before.is_racing() { return after == before }
  if after.has_withdrawn { return false }

  to_go = course.length - before.position
  if stride < to_go {
    return after.finish is none and after.position == before.position + stride
  }

  after.position == course.length
    and after.finish is some(crossing)
    and crossing.ticks == ticks
    and crossing.gap == to_go
    and crossing.step == stride
}

// A bike that's still racing has the energy that it had, plus its rider's work, less what the
// course and the air took between its two positions. None comes from nowhere, and none is lost.
internal spec fn Bike.has_paid_for_the_road(
  self,
  before: Bike,
  watts: Watts,
  shelter: Shelter,
  course: Course,
) -> Bool {
  pedaled = work(watts, before.handicap)
  distance = @position - before.position
  height = course.height_at(@position) - course.height_at(before.position)
  not @spot().is_racing()
    or @motion.energy
      == before.motion.energy
        + pedaled
        - cost_of_road(height, distance)
        - before.motion.cost_of_air(pedaled, shelter, distance)
}

internal fn Bike.run_automatic(edit self, watts: Watts, ticks: Ticks) {
  proved require @automatic.is_counted_within(ticks)
  claim @automatic.is_counted_within(ticks + 1)
  claim follows_the_automatic(old self, self, watts, ticks + 1)
  claim self == Bike { ..old self, gearbox: @gearbox, automatic: @automatic }

  rpm = @flywheel.rpm()
  is_look_due = @automatic.count(rpm, ticks)
  if not is_look_due { return }

  // Taking a Reading in every tick, and not just for a look, would slow a tick by 3%.
  @automatic.look(edit @gearbox, Reading { rpm, watts, is_racing: @is_racing(), brake: @brake })
}

// Commands the brake for the road where the rider now is, in their gear, or for the least load if
// that's more. The road asks nothing of a rider who has finished or withdrawn.
internal fn Bike.command_brake(edit self, shelter: Shelter) {
  claim @brake.command == min(max(@road_torque(shelter), @least_torque()), @brake.limit)

  force = resistance(@motion.step, @cursor.grade, shelter)
  road = if @is_racing() { road_feel(force, @handicap, @flywheel.turn) } else { 0 }
  @brake.request(max(in_gear(road, @gearbox.gear), least_load(@flywheel.turn)))
}

// What the road asks of the brake in the rider's gear, before their limit.
internal spec fn Bike.road_torque(self, shelter: Shelter) -> Int {
  if not @spot().is_racing() { return 0 }
  force = force_at(@motion.step, @cursor.grade, shelter)
  geared(torque_for(force, @handicap, @flywheel.turn), @gearbox.gear)
}

// What the cadence asks of the brake, before the rider's limit.
internal spec fn Bike.least_torque(self) -> Int { least_load_at(@flywheel.turn) }

// The old limit may have been cutting the least load, which can't wait for the next tick.
internal fn Bike.set_brake_limit(edit self, limit: Torque) {
  @brake.set_limit(limit)
  @brake.request(max(@brake.command, least_load(@flywheel.turn)))
}

internal fn Bike.shift(edit self, choice: Shift) { @gearbox.shift(choice) }

// Stops the virtual bike for good. The road's load comes off the brake, but the least load doesn't.
internal fn Bike.withdraw(edit self) {
  @has_withdrawn = true
  @motion = Motion.at_rest()
  @brake.request(least_load(@flywheel.turn))
}

internal fn Bike.report(self, place: Int, shelter: Shelter) -> Report {
  Report {
    brake_command: @brake.command,
    brake_applied: @brake.applied,
    rpm: @flywheel.rpm(),
    gear: @gearbox.gear,
    chosen_cadence: @gearbox.chosen_cadence,
    position: @position,
    speed: @motion.step * (1s / tick_length) / 1000,
    grade: @cursor.grade,
    shelter,
    place,
    laps: @laps,
    finish: @finish,
    has_withdrawn: @has_withdrawn,
  }
}
