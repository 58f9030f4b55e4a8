// How much shelter one rider gives to another who is behind them.

import ./course { meter }
import ./road { Shelter }

// A rider this far ahead, or farther, gives no shelter.
pub const shelter_range = 10 * meter

// Shelter is best right on the wheel, which is a bike's length behind.
const wheel_gap = 2 * meter
const wheel_shelter = 300

// It fades to nothing as a rider draws level. If it didn't, whoever was a hair behind would
// always be flung past, and the lead would flicker.
internal fn slipstream(gap: Int) -> Shelter {
  claim result == 0 or 0 < gap < 10 * meter
  claim result == shelter_at(gap)

  if gap <= 0 or gap >= shelter_range { return 0 }
  if gap <= wheel_gap { return wheel_shelter * gap / wheel_gap }
  wheel_shelter * (shelter_range - gap) / (shelter_range - wheel_gap)
}

// 30% from a rider who is 2 m ahead, falling in a straight line to nothing at 0 m and at 10 m.
pub spec fn shelter_at(gap: Int) -> Int {
  claim 0 <= result <= 300

  // The harm: shelter from a rider who is level, behind or far off.
  claim if gap <= 0 or gap >= 10 * meter { result == 0 }

  // And the opposite harm: none from a rider who is close ahead.
  claim if meter <= gap <= 6 * meter { result >= 150 }

  max(0, min(300 * gap / (2 * meter), 300 * (10 * meter - gap) / (8 * meter)))
}

test slipstream {
  -meter     => 0
  0          => 0
  meter      => 150
  2 * meter  => 300
  6 * meter  => 150
  10 * meter => 0
  11 * meter => 0
}
