// A bike's gears, which scale what the road asks of its brake, and a rider's choices of them.

import ./brake { RoadTorque }

// From the easiest to the hardest.
pub type Gear = Int where easiest_gear <= it <= hardest_gear

const easiest_gear = 1
const hardest_gear = 21

// It leaves what the road asks as it is.
pub const default_gear = 13

const percentages = [
  25, 28, 32, 36, 40, 45, 50, 56, 63, 71, 80, 90, 100, 112, 125, 140, 160, 180, 200, 225, 250,
]

// The rpm that a rider can ask the automatic for.
pub type Cadence = Int where 60 <= it <= 95

// What a rider can do with their gears. A shift past either end stays there. `automatic` turns the
// automatic on, from the present gear, and each of the others turns it off.
pub type Shift = to_gear(Gear) | harder | easier | automatic(Cadence)

internal type Gearbox {
  internal readonly gear: Gear,
  // It's none while the automatic is off.
  internal readonly chosen_cadence: Cadence?,
}

internal fn Gearbox.new(gear: Gear, chosen_cadence: Cadence?) -> Gearbox {
  Gearbox { gear, chosen_cadence }
}

internal fn Gearbox.shift(edit self, choice: Shift) {
  @chosen_cadence = none
  match choice {
    :to_gear(gear) => @gear = gear
    :harder => @move_by(1)
    :easier => @move_by(-1)
    :automatic(cadence) => @chosen_cadence = cadence
  }
}

internal fn Gearbox.move_by(edit self, gears: Int) {
  proved require -hardest_gear < gears < hardest_gear

  @gear = (@gear + gears).clamp(easiest_gear, hardest_gear)
}

internal fn in_gear(torque: RoadTorque, gear: Gear) -> Size {
  claim result == geared(torque, gear)

  torque * percentages[gear - easiest_gear] / 100
}

// The gear's percentage of a torque, rounded down.
internal spec fn geared(torque: Int, gear: Gear) -> Int {
  easier = [25, 28, 32, 36, 40, 45, 50, 56, 63, 71, 80, 90]
  harder = [112, 125, 140, 160, 180, 200, 225, 250]
  if gear == 13 { return torque }
  torque * (if gear < 13 { easier[gear - 1] } else { harder[gear - 14] }) / 100
}

// The gear that a rider's own choice leaves them in.
pub spec fn gear_after(choice: Shift, gear: Gear) -> Gear {
  match choice {
    :to_gear(chosen) => chosen
    :harder => if gear == 21 { 21 } else { gear + 1 }
    :easier => if gear == 1 { 1 } else { gear - 1 }
    :automatic(_) => gear
  }
}

pub spec fn cadence_after(choice: Shift) -> Cadence? {
  if choice is :automatic(cadence) { cadence } else { none }
}

// The harms, from the saddle: a harder gear that feels lighter, or a gear that makes an easier road
// feel heavier.
pub proof fn harder_gear_is_never_lighter(
  light: RoadTorque,
  heavy: RoadTorque,
  easy: Gear,
  hard: Gear,
) {
  require light <= heavy, easy <= hard
  claim in_gear(light, easy) <= in_gear(heavy, hard)
}
