// A bike's gears, which scale what the road asks of its brake.

import ./brake { RoadTorque }

// From the easiest to the hardest.
pub type Gear = Int where easiest_gear <= it <= hardest_gear

const easiest_gear = 1
const hardest_gear = 21

// It leaves what the road asks as it is.
pub const default_gear = 13

const percentages = [
  25, 28, 32, 36, 40, 45, 50, 56, 63, 71, 80, 90, 100, 112, 125, 140, 160, 180, 200, 225, 250,
]

// What a rider can do with their gears. A shift past either end stays there.
pub type Shift = to_gear(Gear) | harder | easier

internal type Gearbox { internal readonly gear: Gear }

internal fn Gearbox.new(gear: Gear) -> Gearbox { Gearbox { gear } }

internal fn Gearbox.shift(edit self, choice: Shift) {
  match choice {
    :to_gear(gear) => @gear = gear
    :harder => @move_by(1)
    :easier => @move_by(-1)
  }
}

fn Gearbox.move_by(edit self, gears: Int) {
  @gear = (@gear + gears).clamp(easiest_gear, hardest_gear)
}

internal fn in_gear(torque: RoadTorque, gear: Gear) -> Size {
  claim result == geared(torque, gear)

  torque * percentages[gear - easiest_gear] / 100
}

// The gear's percentage of a torque, rounded down.
internal spec fn geared(torque: Int, gear: Gear) -> Int {
  easier = [25, 28, 32, 36, 40, 45, 50, 56, 63, 71, 80, 90]
  harder = [112, 125, 140, 160, 180, 200, 225, 250]
  if gear == 13 { return torque }
  torque * (if gear < 13 { easier[gear - 1] } else { harder[gear - 14] }) / 100
}

// The gear that a rider's own choice leaves them in.
pub spec fn gear_after(choice: Shift, gear: Gear) -> Gear {
  match choice {
    :to_gear(chosen) => chosen
    :harder => if gear == 21 { 21 } else { gear + 1 }
    :easier => if gear == 1 { 1 } else { gear - 1 }
  }
}
