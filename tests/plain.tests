// A plain version of the race, to test the package against. It calls none of the package's code and
// keeps no order, cursor or cache: it searches the course and compares every pair in each tick.

import peloton { Report, Rider, Segment, Shift }

const gear_percentages = [
  25, 28, 32, 36, 40, 45, 50, 56, 63, 71, 80, 90, 100, 112, 125, 140, 160, 180, 200, 225, 250,
]

// The moment `top / bottom` ticks after the start.
pub data Fraction { top: Int, bottom: Int }

pub data PlainBike {
  limit: Int,
  handicap: Int,
  gear: Int,
  cadence: Int?,
  // The rpm now, and at each of the 50 ticks before, oldest first.
  rpms: List<Int> = [0],
  command: Int = 0,
  applied: Int = 0,
  wheel_energy: Int = 0,
  turn: Int = 0,
  road_energy: Int = 0,
  step: Int = 0,
  position: Int = 0,
  crossings: List<Fraction> = [],
  is_out: Bool = false,
}

pub data PlainRace { segments: List<Segment>, laps: Int, bikes: List<PlainBike>, ticks: Int = 0 }

pub fn PlainRace.new(segments: [Segment], laps: Int, riders: [Rider]) -> PlainRace {
  bikes = riders.map(rider => PlainBike {
    limit: rider.brake_limit,
    handicap: rider.handicap,
    gear: rider.gear,
    cadence: rider.chosen_cadence,
  })

  PlainRace { segments, laps, bikes }
}

pub fn PlainRace.tick(edit self, efforts: [Int]) {
  shelters = @bikes.map(bike => @shelter(bike))
  for number in 0..@bikes.size {
    var bike = copy @bikes[number]
    bike.pedal(efforts[number])
    if @is_racing(bike) { @ride(edit bike, efforts[number], shelters[number]) }
    if (@ticks + 1) % 50 == 0 and efforts[number] != 0 and @is_racing(bike) { bike.look() }
    @bikes[number] = bike
  }

  commands = @bikes.map(bike => @command(bike))
  for number, edit bike in @bikes { bike.command = commands[number] }
  @ticks += 1
}

pub fn PlainRace.set_brake_limit(edit self, number: Int, limit: Int) {
  edit bike = @bikes[number]
  bike.limit = limit
  bike.command = min(max(bike.command, bike.least_load()), limit)
}

pub fn PlainRace.shift(edit self, number: Int, choice: Shift) {
  edit bike = @bikes[number]
  match choice {
    :to_gear(gear) => bike.gear = gear
    :harder => if bike.gear < 21 { bike.gear += 1 }
    :easier => if bike.gear > 1 { bike.gear -= 1 }
    :automatic(_) => {}
  }

  bike.cadence = if choice is :automatic(cadence) { cadence } else { none }
}

pub fn PlainRace.withdraw(edit self, number: Int) {
  if not @is_racing(@bikes[number]) { return }
  @bikes[number].is_out = true
  @bikes[number].step = 0
  @bikes[number].command = @command(@bikes[number])
}

pub fn expect_same(reports: [Report], plain: PlainRace) {
  for number, bike in plain.bikes {
    report = reports[number]
    expect report.brake_command == bike.command and report.brake_applied == bike.applied
    expect report.gear == bike.gear and report.chosen_cadence == bike.cadence
    expect report.position == bike.position and report.speed == bike.step / 10
    expect (F64(report.rpm) - F64(bike.turn) * 0.00095493).abs() < 0.501
    expect report.shelter == plain.shelter(bike) and report.place == plain.place(bike)
    expect (report.finish is not none) == plain.has_finished(bike)
    expect report.has_withdrawn == bike.is_out
    if report.finish is none { expect report.grade == plain.grade(bike.position) }

    times = bike.lap_times()
    expect report.laps.completed == times.size and report.laps.total.micros() == times.sum()
    expect report.laps.last?.micros() == times.last() and report.laps.best?.micros() == times.min()
    if report.finish is some(finish) { expect finish.time() == report.laps.total }
  }
}

pub fn PlainRace.has_finished(self, bike: PlainBike) -> Bool { bike.crossings.size == @laps }

pub fn PlainRace.is_racing(self, bike: PlainBike) -> Bool {
  not (@has_finished(bike) or bike.is_out)
}

pub fn PlainRace.place(self, bike: PlainBike) -> Int {
  1 + @bikes.count(other => @beats(other, bike))
}

pub fn PlainRace.shelter(self, bike: PlainBike) -> Int {
  if bike.is_out { return 0 }
  gaps = @bikes.filter(other => @is_racing(other)).map(other => other.position - bike.position)
  min(
    400,
    gaps.sum(gap => max(0, min(gap * 300 / 2_000_000, (10_000_000 - gap) * 300 / 8_000_000))),
  )
}

// The last slope goes on beyond the finish.
pub fn PlainRace.grade(self, position: Int) -> Int {
  var left = min(position, @laps * @lap_length() - 1) % @lap_length()
  for segment in @segments {
    left -= segment.meters * 1_000_000
    if left < 0 { return segment.grade }
  }

  panic("a lap is as long as its segments")
}

// In microseconds.
pub fn PlainBike.lap_times(self) -> List<Int> {
  ends = @crossings.map(crossing => (crossing.top * 10_000).ceil_div(crossing.bottom))
  List.filled_by(ends.size, lap => if lap == 0 { ends[0] } else { ends[lap] - ends[lap - 1] })
}

fn PlainRace.lap_length(self) -> Int { @segments.sum(segment => segment.meters) * 1_000_000 }

fn PlainRace.beats(self, one: PlainBike, other: PlainBike) -> Bool {
  if one.is_out { return other.is_out and one.position > other.position }
  if other.is_out { return true }
  if not (@has_finished(one) and @has_finished(other)) { return one.position > other.position }
  (mine, theirs) = (one.crossings[@laps - 1], other.crossings[@laps - 1])
  mine.top * theirs.bottom < theirs.top * mine.bottom
}

fn PlainRace.force(self, position: Int, step: Int, shelter: Int) -> Int {
  785 * (@grade(position) + 4) + step * step * (1000 - shelter) / 500_000_000
}

fn PlainRace.ride(self, edit bike: PlainBike, watts: Int, shelter: Int) {
  bike.road_energy += watts * bike.handicap * 10_000
  speed = (bike.road_energy / 400).isqrt()

  // A slope can change only at a whole meter, so the step is ridden from one of those to the next.
  bike.step = 0
  while bike.step < speed {
    at = bike.position + bike.step
    force = @force(at, speed, shelter)
    wanted = min(speed - bike.step, 1_000_000 - at % 1_000_000)
    ridden = if force > 0 { min(wanted, bike.road_energy / force) } else { wanted }
    bike.step += ridden
    bike.road_energy -= force * ridden
    if ridden < wanted { break }
  }

  for lap in 1..=@laps {
    gap = lap * @lap_length() - bike.position
    if 0 < gap <= bike.step {
      bike.crossings.push(Fraction { top: @ticks * bike.step + gap, bottom: bike.step })
    }
  }

  bike.position = min(bike.position + bike.step, @laps * @lap_length())
  if @has_finished(bike) { bike.step = 0 }
}

fn PlainRace.command(self, bike: PlainBike) -> Int {
  min(max(@road_torque(bike), bike.least_load()), bike.limit)
}

fn PlainRace.road_torque(self, bike: PlainBike) -> Int {
  if not @is_racing(bike) { return 0 }
  torque = (8000 + @force(bike.position, bike.step, @shelter(bike)) * 2 / 5) * 1000 / bike.handicap
  eased = if bike.turn < 42_000 { torque * bike.turn / 42_000 } else { torque }
  max(eased, 0) * gear_percentages[bike.gear - 1] / 100
}

// 1 N m for each rpm over 100, rounded up.
fn PlainBike.least_load(self) -> Int {
  rpm = Fraction { top: @turn * 100 * 60, bottom: 6_283_185 }
  if rpm.top <= 100 * rpm.bottom { return 0 }
  (1000 * (rpm.top - 100 * rpm.bottom)).ceil_div(rpm.bottom)
}

fn PlainBike.pedal(edit self, watts: Int) {
  @applied += (@command - @applied).clamp(-100, 100)
  @wheel_energy += watts * 10_000_000
  @turn = (@wheel_energy / 40).isqrt()
  torque = @applied + 500 + @turn * @turn / 3_333_333
  @turn = min(@turn, @wheel_energy / torque)
  @wheel_energy -= torque * @turn

  @rpms.push((2 * @turn * 6000 + 6_283_185) / (2 * 6_283_185))
  if @rpms.size > 51 { _ = @rpms.remove(0) }
}

// The automatic, one gear at a time.
fn PlainBike.look(edit self) {
  cadence = @cadence else return
  (earlier, rpm) = (@rpms[0], @rpms[50])
  is_held = @command == @limit or @command > @applied + 1000
  average = F64(@rpms[1..].sum()) / 50.0
  if rpm < cadence and average > F64(cadence - 7) { return }
  if rpm > cadence and average < F64(cadence + 7) { return }

  for difference in [7, 14, 21] {
    if rpm <= cadence - difference and not (rpm > earlier) and @gear > 1 { @gear -= 1 }
    if rpm >= cadence + difference and not (rpm < earlier) and not is_held and @gear < 21 {
      @gear += 1
    }
  }
}
