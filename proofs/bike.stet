// Each of a bike's edits as a value, since a claim can't edit. proved.stet uses these to compare
// two races. The bike's lemmas come after them.

part of bike

// What `pedal`, `ride` and `run_automatic` leave.
internal spec fn Bike.moved(
  self,
  watts: Watts,
  shelter: Shelter,
  course: Course,
  ticks: Ticks,
) -> Bike {
  require @is_on(course), @is_timed_within(ticks), @automatic.is_counted_within(ticks)
  claim follows_the_automatic(self, result, watts, ticks + 1)

  var bike = self
  bike.pedal(watts)
  bike.ride(watts, shelter, course, ticks)
  bike.run_automatic(watts, ticks)
  bike
}

// What `command_brake` leaves.
internal spec fn Bike.commanded(self, shelter: Shelter) -> Bike {
  var bike = self
  bike.command_brake(shelter)
  bike
}

// What `set_brake_limit` leaves.
internal spec fn Bike.limited(self, limit: Torque) -> Bike {
  var bike = self
  bike.set_brake_limit(limit)
  bike
}

// What `shift` leaves.
internal spec fn Bike.shifted_by_hand(self, choice: Shift) -> Bike {
  var bike = self
  bike.shift(choice)
  bike
}

// What withdrawing leaves. It does nothing to a rider who is no longer racing.
internal spec fn Bike.withdrawn(self) -> Bike {
  var bike = self
  if @is_racing() { bike.withdraw() }
  bike
}

// The same rider in the same state on the road, whatever their brake, flywheel and gears are doing.
internal spec fn Bike.races_like(self, other: Bike) -> Bool {
  self == Bike {
    ..other,
    brake: @brake,
    flywheel: @flywheel,
    gearbox: @gearbox,
    automatic: @automatic,
  }
}

internal proof fn pedals_do_not_move_the_bike(
  a: Bike,
  b: Bike,
  watts: Watts,
  shelter: Shelter,
  course: Course,
  ticks: Ticks,
) {
  require a.is_on(course), a.is_timed_within(ticks), a.races_like(b)
  require a.automatic.is_counted_within(ticks), b.automatic.is_counted_within(ticks)
  claim a.moved(watts, shelter, course, ticks).races_like(b.moved(watts, shelter, course, ticks))
}

// So the next line is never beyond the finish.
proof fn the_finish_is_a_line(laps: Int, lap_length: Int, length: Int) {
  require lap_length > 0, length > 0, length % lap_length == 0, 0 <= laps * lap_length < length
  claim (laps + 1) * lap_length <= length
}
