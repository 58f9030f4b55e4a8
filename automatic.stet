// The automatic, which shifts a rider toward their chosen cadence. All of its rule is here: first
// the code, and then the same rule for claims, which shares nothing with the code.

import ./bike { Bike }
import ./brake { Brake }
import ./effort { Watts }
import ./flywheel { max_rpm }
import ./gears { Cadence, Gearbox }
import ./timing { Ticks }

const ticks_between_looks = 50
const rpm_per_gear = 7
const max_gears_per_look = 3

// How many gears one shift goes up by. It's negative for an easier gear.
type Move = Int where -max_gears_per_look <= it <= max_gears_per_look

// A motor that's within 1 N m of its command has as good as caught up.
const max_motor_lag = 1000

// What the automatic remembers of the pedals. It's kept while the automatic is off too.
internal type Automatic {
  // The rpm at the last look.
  earlier_rpm: Size = 0,
  // The sum of each tick's rpm since that look.
  internal readonly rpm_total: Size = 0,
}

// What a look sees of a bike. The rider and the motor have moved by then, and the brake still
// has the last tick's command.
internal data Reading { rpm: Size, watts: Watts, is_racing: Bool, brake: Brake }

internal fn Automatic.at_start() -> Automatic {
  claim result.earlier_rpm == 0 and result.rpm_total == 0

  Automatic {}
}

// Counts the rpm of the tick that follows `ticks` whole ones, and returns whether a look is due.
internal fn Automatic.count(edit self, rpm: Size, ticks: Ticks) -> Bool {
  proved require @is_counted_within(ticks) and rpm <= max_rpm

  @rpm_total += rpm
  (ticks + 1) % ticks_between_looks == 0
}

// One look, once this tick's rpm has been counted.
internal fn Automatic.look(edit self, edit gearbox: Gearbox, now: Reading) {
  if gearbox.chosen_cadence is some(cadence) { gearbox.move_by(@move_toward(cadence, now)) }
  @earlier_rpm = now.rpm
  @rpm_total = 0
}

fn Automatic.move_toward(self, cadence: Cadence, now: Reading) -> Move {
  (rpm, brake) = (now.rpm, now.brake)
  is_driving = now.watts > 0 and now.is_racing
  if not is_driving { return 0 }

  // The rpm rises and falls with each stroke of the pedals, so its average has to be off too.
  is_slow = rpm < cadence and @rpm_total <= (cadence - rpm_per_gear) * ticks_between_looks
  is_fast = rpm > cadence and @rpm_total >= (cadence + rpm_per_gear) * ticks_between_looks

  // A harder gear wouldn't be felt if the limit is cutting the command, or the motor is well short.
  is_ready_for_more = brake.command < brake.limit and brake.command - brake.applied <= max_motor_lag

  // Either way, it waits while the rpm is already on its way back.
  gears = min((rpm - cadence).abs() / rpm_per_gear, max_gears_per_look)
  if is_slow and rpm <= @earlier_rpm { return -gears }
  if is_fast and rpm >= @earlier_rpm and is_ready_for_more { return gears }
  0
}

// The total starts again at each look, so it can't overflow.
internal spec fn Automatic.is_counted_within(self, ticks: Int) -> Bool {
  opaque
  @rpm_total <= max_rpm * (ticks % ticks_between_looks)
}

// Whether the race's `tick`th tick kept to the automatic's rule, be it by shifting or not. It
// counts the rpm in each tick. In every 50th it looks, and notes the rpm for its next look.
internal spec fn follows_the_automatic(before: Bike, after: Bike, watts: Watts, tick: Int) -> Bool {
  (was, now, rpm) = (before.automatic, after.automatic, after.flywheel.rpm())
  after.gearbox.chosen_cadence == before.gearbox.chosen_cadence
    and if tick % 50 == 0 {
      after.gearbox.gear == gear_called_for(before, after, watts)
        and now.earlier_rpm == rpm
        and now.rpm_total == 0
    } else {
      after.gearbox.gear == before.gearbox.gear
        and now.earlier_rpm == was.earlier_rpm
        and now.rpm_total == was.rpm_total + rpm
    }
}

// The gear that a look leaves. It goes by the command that stood before the tick, and where the
// motor and the rider are after it.
spec fn gear_called_for(before: Bike, after: Bike, watts: Watts) -> Int {
  opaque
  (gear, rpm) = (before.gearbox.gear, after.flywheel.rpm())
  cadence = before.gearbox.chosen_cadence else return gear
  is_driving = watts != 0 and after.spot().is_racing()
  if not is_driving { return gear }

  // An average of 50 ticks is 7 rpm off when their total is 50 times that.
  total_off = before.automatic.rpm_total + rpm - 50 * cadence
  if rpm < cadence {
    is_called_for = total_off <= -7 * 50 and rpm <= before.automatic.earlier_rpm
    return if is_called_for { max(gear - min((cadence - rpm) / 7, 3), 1) } else { gear }
  }

  command = before.brake.command
  is_ready_for_more = command != before.brake.limit and command <= after.brake.applied + 1000
  is_called_for = total_off >= 7 * 50 and rpm >= before.automatic.earlier_rpm and is_ready_for_more
  if is_called_for { min(gear + min((rpm - cadence) / 7, 3), 21) } else { gear }
}
