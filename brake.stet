// The brake on a flywheel: what the road asks of it, the rider's limit, and the slow motor that
// sets it.

import ./effort { Handicap, no_handicap }
import ./flywheel { Torque, Turn }
import ./road { Force }

// The motor moves the brake by 10 N m in a second.
const motor_step = 100

// A stationary bike has no gears. So the road's force acts on a short lever, over a steady load,
// which keeps the cadence rideable from a descent to a steep climb.
const base_torque = 8000
const lever_millimeters = 400

// Below about 40 rpm the brake eases off, so that a tired rider can keep the pedals turning.
const stall_turn = 42_000

pub type Brake {
  // The most that the rider has chosen to push against.
  pub readonly limit: Torque,
  // What to send to the motor.
  pub readonly command: Torque = 0,
  // Where the motor has got to, which is what the flywheel feels.
  pub readonly applied: Torque = 0,
}
  claim @command <= @limit

internal fn Brake.released(limit: Torque) -> Brake { Brake { limit } }

// The torque that lets a rider feel the road. A handicap lightens it by as much as it adds to the
// rider's watts, so that riders who keep pace with each other pedal at about the same cadence.
internal fn road_feel(force: Force, handicap: Handicap, turn: Turn) -> Size {
  // A brake can't drive the pedals, however steep the descent.
  torque = max(base_torque + force * lever_millimeters / 1000, 0)
  torque * no_handicap / handicap * min(turn, stall_turn) / stall_turn
}

internal fn Brake.request(edit self, torque: Size) {
  claim @command == min(torque, @limit)
  claim @limit == old @limit and @applied == old @applied

  @command = min(torque, @limit)
}

// The command drops at once if it has to. The motor then follows at its own speed.
internal fn Brake.set_limit(edit self, limit: Torque) {
  claim @limit == limit and @command == min(old @command, limit) and @applied == old @applied

  @command = min(@command, limit)
  @limit = limit
}

// Runs the motor toward the command for one tick.
internal fn Brake.run_motor(edit self) {
  claim @limit == old @limit and @command == old @command

  // The brake never jerks, never tightens past the limit, and backs off if it's above it.
  claim (@applied - old @applied).abs() <= motor_step
  claim @applied <= max(@limit, old @applied - motor_step)

  @applied = @command.clamp(@applied - motor_step, @applied + motor_step)
}
