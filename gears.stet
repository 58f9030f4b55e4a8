// A bike's gears, which scale what the road asks of its brake, and the automatic that can shift
// them.

import ./brake { Brake, RoadTorque }
import ./flywheel { max_rpm }
import ./timing { Ticks }

// From the easiest to the hardest.
pub type Gear = Int where easiest_gear <= it <= hardest_gear

const easiest_gear = 1
const hardest_gear = 21

// It leaves what the road asks as it is.
pub const default_gear = 13

const percentages = [
  25, 28, 32, 36, 40, 45, 50, 56, 63, 71, 80, 90, 100, 112, 125, 140, 160, 180, 200, 225, 250,
]

// The rpm that a rider can ask the automatic for.
pub type Cadence = Int where 60 <= it <= 95

const ticks_between_looks = 50
const rpm_per_gear = 7
const max_gears_per_look = 3

// How many gears one shift goes up by. It's negative for an easier gear.
type Move = Int where -max_gears_per_look <= it <= max_gears_per_look

// What a rider can do with their gears. A shift past either end stays there. `automatic` turns the
// automatic on, from the present gear, and each of the others turns it off.
pub type Shift = to_gear(Gear) | harder | easier | automatic(Cadence)

internal type Gearbox {
  internal readonly gear: Gear,
  // It's none while the automatic is off.
  internal readonly chosen_cadence: Cadence?,
  // The rpm at the last look, which is kept while the automatic is off too.
  internal readonly earlier_rpm: Size = 0,
  // The sum of each tick's rpm since that look, which is also kept while it's off.
  internal readonly rpm_total: Size = 0,
}

internal fn Gearbox.new(gear: Gear, chosen_cadence: Cadence?) -> Gearbox {
  Gearbox { gear, chosen_cadence }
}

internal fn Gearbox.shift(edit self, choice: Shift) {
  @chosen_cadence = none
  match choice {
    :to_gear(gear) => @gear = gear
    :harder => @move_by(1)
    :easier => @move_by(-1)
    :automatic(cadence) => @chosen_cadence = cadence
  }
}

// Whether the automatic looks in the tick that follows `ticks` whole ones.
internal fn is_time_to_look(ticks: Ticks) -> Bool { (ticks + 1) % ticks_between_looks == 0 }

internal fn Gearbox.count_rpm(edit self, rpm: Size) {
  proved require @rpm_total + rpm <= max_rpm * ticks_between_looks

  @rpm_total += rpm
}

// One look by the automatic, once this tick's rpm has been counted. It shifts toward the chosen
// cadence, unless the rpm is already on its way back there. The rpm rises and falls with each
// stroke of the pedals, so its average since the last look has to call for a shift too.
internal fn Gearbox.look(edit self, rpm: Size, brake: Brake, is_driving: Bool) {
  claim @has_looked(old self, rpm, old @rpm_total, not is_driving, not brake.is_ready_for_more())

  if is_driving and @chosen_cadence is some(cadence) {
    gears = min((rpm - cadence).abs() / rpm_per_gear, max_gears_per_look)
    is_slow = rpm < cadence and @rpm_total <= (cadence - rpm_per_gear) * ticks_between_looks
    is_fast = rpm > cadence and @rpm_total >= (cadence + rpm_per_gear) * ticks_between_looks
    if is_slow and rpm <= @earlier_rpm { @move_by(-gears) }
    if is_fast and rpm >= @earlier_rpm and brake.is_ready_for_more() { @move_by(gears) }
  }

  @earlier_rpm = rpm
  @rpm_total = 0
}

fn Gearbox.move_by(edit self, gears: Move) {
  @gear = (@gear + gears).clamp(easiest_gear, hardest_gear)
}

internal fn in_gear(torque: RoadTorque, gear: Gear) -> Size {
  claim result == geared(torque, gear)

  torque * percentages[gear - easiest_gear] / 100
}

// The gear's percentage of a torque, rounded down.
internal spec fn geared(torque: Int, gear: Gear) -> Int {
  easier = [25, 28, 32, 36, 40, 45, 50, 56, 63, 71, 80, 90]
  harder = [112, 125, 140, 160, 180, 200, 225, 250]
  if gear == 13 { return torque }
  torque * (if gear < 13 { easier[gear - 1] } else { harder[gear - 14] }) / 100
}

// The total starts again at each look, so it can't overflow.
internal spec fn Gearbox.is_counted_within(self, ticks: Int) -> Bool {
  opaque
  @rpm_total <= max_rpm * (ticks % ticks_between_looks)
}

// Whether a tick with no look has added this rpm to the total, and changed nothing else.
internal spec fn Gearbox.has_counted(self, before: Gearbox, rpm: Int) -> Bool {
  opaque
  @rpm_total == before.rpm_total + rpm and self == Gearbox { ..before, rpm_total: @rpm_total }
}

// The gear that a rider's own choice leaves them in.
pub spec fn gear_after(choice: Shift, gear: Gear) -> Gear {
  match choice {
    :to_gear(chosen) => chosen
    :harder => if gear == 21 { 21 } else { gear + 1 }
    :easier => if gear == 1 { 1 } else { gear - 1 }
    :automatic(_) => gear
  }
}

pub spec fn cadence_after(choice: Shift) -> Cadence? {
  if choice is :automatic(cadence) { cadence } else { none }
}

// What one look does. `total` is the sum of the last 50 ticks' rpm, and `is_unfelt` says that the
// rider couldn't feel a harder gear yet.
internal spec fn Gearbox.has_looked(
  self,
  before: Gearbox,
  rpm: Int,
  total: Int,
  is_resting: Bool,
  is_unfelt: Bool,
) -> Bool {
  opaque
  if @earlier_rpm != rpm or @rpm_total != 0 { return false }
  if @chosen_cadence != before.chosen_cadence { return false }

  cadence = before.chosen_cadence else return @gear == before.gear
  if is_resting { return @gear == before.gear }

  if rpm < cadence {
    is_held = rpm > before.earlier_rpm or 50 * cadence - total < 350
    gears = if is_held { 0 } else { min((cadence - rpm) / 7, 3) }
    return @gear == max(before.gear - gears, 1)
  }

  is_held = rpm < before.earlier_rpm or total - 50 * cadence < 350 or is_unfelt
  gears = if is_held { 0 } else { min((rpm - cadence) / 7, 3) }
  @gear == min(before.gear + gears, 21)
}

// The harms, from the saddle: a harder gear that feels lighter, or a gear that makes an easier road
// feel heavier.
pub proof fn harder_gear_is_never_lighter(
  light: RoadTorque,
  heavy: RoadTorque,
  easy: Gear,
  hard: Gear,
) {
  require light <= heavy, easy <= hard
  claim in_gear(light, easy) <= in_gear(heavy, hard)
}
