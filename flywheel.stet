// The flywheel of a stationary bike. Its speed and its torques are as the pedals feel them.

import ./effort { Watts, no_handicap, tick_length, work }

// Millinewton-meters at the crank, up to the most that the brake can hold.
pub type Torque = Int where 0 <= it <= max_torque

pub const max_torque = 100_000

// Microradians that the crank turns in one tick.
pub type Turn = Int where 0 <= it <= 500_000

// The cadence at the largest Turn.
internal const max_rpm = 477

const turn_per_revolution = 6_283_185

// An inertia of 8 kg m², which is a heavy wheel behind a belt.
const energy_per_turn_squared = 40

// The wheel's own losses are 0.5 N m in its bearings, and about 2.7 N m to the air at 90 rpm.
const bearing_torque = 500
const turn_squared_per_air_torque = 3_333_333

// The air takes more than any rider gives from 47 rad/s up, so 49 rad/s is out of reach.
const max_energy = energy_per_turn_squared * 490_000 * 490_000

type Energy = Int where 0 <= it <= max_energy

pub type Flywheel { energy: Energy = 0, internal turn: Turn = 0 }

internal fn Flywheel.at_rest() -> Flywheel { Flywheel {} }

// The cadence, to the nearest whole revolution of the pedals in a minute.
pub fn Flywheel.rpm(self) -> Int {
  (@turn * (1m / tick_length) + turn_per_revolution / 2) / turn_per_revolution
}

// The cadence in thousandths of an rpm, rounded up.
internal fn milli_rpm(turn: Turn) -> Size {
  (turn * (1m / tick_length) * 1000).ceil_div(turn_per_revolution)
}

// Spins for one tick. A real wheel gets the rider's real watts, whatever their handicap.
internal fn Flywheel.spin(edit self, watts: Watts, brake: Torque) {
  energy = @energy + work(watts, no_handicap)
  free_turn = (energy / energy_per_turn_squared).isqrt()
  torque = brake + bearing_torque + free_turn * free_turn / turn_squared_per_air_torque

  // Friction can stop the wheel, but can't turn it backward.
  @turn = if torque * free_turn > energy { energy / torque } else { free_turn }
  @energy = energy - torque * @turn
}
