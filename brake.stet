// The brake on a flywheel: what the road asks of it, its least load, the rider's limit, and the
// slow motor that sets it.

import ./course { Grade }
import ./effort { Handicap, no_handicap }
import ./flywheel { Torque, Turn, milli_rpm }
import ./road { Force, Shelter, Step, resistance }

// The motor moves the brake by 10 N m in a second.
const motor_step = 100

// The road's force acts on a short lever, over a steady load, which keeps the pedals turning from a
// descent to a steep climb, even for a rider who never shifts.
const base_torque = 8000
const lever_millimeters = 400

// Below about 40 rpm the brake eases off, so that a tired rider can keep the pedals turning.
const stall_turn = 42_000

// Above 100 rpm the brake holds the pedals back, so that they can't run away from the rider's feet.
const runaway_milli_rpm = 100_000

// What the road asks for, which can be far more than a brake holds.
internal type RoadTorque = Int where 0 <= it <= 5_000_000

pub type Brake {
  // The most that the rider has chosen to push against.
  pub readonly limit: Torque,
  // What to send to the motor.
  pub readonly command: Torque = 0,
  // Where the motor has got to, which is what the flywheel feels.
  pub readonly applied: Torque = 0,
}
  claim @command <= @limit

internal fn Brake.released(limit: Torque) -> Brake { Brake { limit } }

// The torque that lets a rider feel the road. A handicap lightens it by as much as it adds to the
// rider's watts, so that riders who keep pace with each other pedal at about the same cadence.
internal fn road_feel(force: Force, handicap: Handicap, turn: Turn) -> RoadTorque {
  claim result == torque_for(force, handicap, turn)

  // A brake can't drive the pedals, however steep the descent.
  torque = max(base_torque + force * lever_millimeters / 1000, 0)
  torque * no_handicap / handicap * min(turn, stall_turn) / stall_turn
}

// 1 N m for each rpm over 100, which is a unit of Torque for each thousandth. It protects real
// legs, so neither a handicap nor a gear scales it.
internal fn least_load(turn: Turn) -> Size {
  claim result == least_load_at(turn)

  max(milli_rpm(turn) - runaway_milli_rpm, 0)
}

internal fn Brake.request(edit self, torque: Size) {
  claim @command == min(torque, @limit)
  claim @limit == old @limit and @applied == old @applied

  @command = min(torque, @limit)
}

// The command drops at once if it has to. The motor then follows at its own speed.
internal fn Brake.set_limit(edit self, limit: Torque) {
  claim @limit == limit and @command == min(old @command, limit) and @applied == old @applied

  @command = min(@command, limit)
  @limit = limit
}

// Runs the motor toward the command for one tick.
internal fn Brake.run_motor(edit self) {
  claim @limit == old @limit and @command == old @command

  // The brake never jerks, never tightens past the limit, and backs off if it's above it.
  claim (@applied - old @applied).abs() <= motor_step
  claim @applied <= max(@limit, old @applied - motor_step)

  claim @applied == motor_after(old @applied, @command)

  @applied = @command.clamp(@applied - motor_step, @applied + motor_step)
}

// 8 N m plus the road's force on a 0.4 m lever, over the handicap, and eased off below 40 rpm.
internal spec fn torque_for(force: Int, handicap: Handicap, turn: Turn) -> Int {
  full = max(8000 + force * 2 / 5, 0) * 1000 / handicap
  if turn >= 42_000 { full } else { full * turn / 42_000 }
}

// 1 N m for each rpm over 100, rounded up. A minute is 6000 ticks, and a revolution 6.283185 rad.
internal spec fn least_load_at(turn: Int) -> Int {
  over = turn * 6000 - 100 * 6_283_185
  if over > 0 { (over * 1000).ceil_div(6_283_185) } else { 0 }
}

// The motor goes straight toward its command at 10 N m a second, and stops there.
pub spec fn motor_after(applied: Int, command: Int) -> Int {
  if command > applied { min(command, applied + 100) } else { max(command, applied - 100) }
}

// The harms, from the saddle: a steeper road that feels lighter, shelter that feels heavier, or
// pedals that spin free on a climb.
pub proof fn harder_is_never_lighter(
  step: Step,
  easy: Grade,
  hard: Grade,
  sheltered: Shelter,
  exposed: Shelter,
  handicap: Handicap,
  turn: Turn,
) {
  require easy <= hard, exposed <= sheltered

  spec light = road_feel(resistance(step, easy, sheltered), handicap, turn)
  spec heavy = road_feel(resistance(step, hard, exposed), handicap, turn)
  claim light <= heavy
  claim if hard >= 0 and turn >= stall_turn { heavy >= 2000 }
}
