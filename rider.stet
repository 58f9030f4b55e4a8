// What the caller says about a rider, and what's reported back.

import ./course { Distance, Grade }
import ./effort { Handicap, no_handicap }
import ./flywheel { Torque }
import ./gears { Cadence, Gear, default_gear }
import ./ranking { Spot }
import ./road { Shelter }
import ./timing { Crossing, Laps }

// There's no default limit, since only the rider can say what's safe for them.
pub data Rider {
  brake_limit: Torque,
  handicap: Handicap = no_handicap,
  gear: Gear = default_gear,
  // Choosing one turns the automatic on.
  chosen_cadence: Cadence? = none,
}

// One bike, as it is at the end of a tick.
pub data Report {
  // What to send to the brake's motor. It's never above the rider's limit.
  brake_command: Torque,
  // Where the slow motor has got to, which is what the rider feels.
  brake_applied: Torque,
  rpm: Int,
  gear: Gear,
  // It's none while the automatic is off.
  chosen_cadence: Cadence?,
  // From the start, over all laps. It stops at the finish line.
  position: Distance,
  // In millimeters a second, and 0 once the rider has finished or withdrawn.
  speed: Int,
  grade: Grade,
  // It's 0 once the rider has finished or withdrawn.
  shelter: Shelter,
  // One more than the number of riders ahead, so those who are exactly level share a place.
  place: Int,
  laps: Laps,
  finish: Crossing?,
  // It's never true of a finisher.
  has_withdrawn: Bool,
}

pub spec fn Report.spot(self) -> Spot {
  Spot { position: @position, finish: @finish, has_withdrawn: @has_withdrawn }
}
