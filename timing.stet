// When a rider crosses the line, to a part of a tick, and the lap times that follow from that.

import ./effort { tick_length }
import ./road { Step }

// A count of ticks. The top is 22,000 years, which a Duration still holds.
pub type Ticks = Int where 0 <= it <= max_ticks

pub const max_ticks = 1 << 46

// The exact moment that a rider reached a line: after `ticks` whole ticks, and `gap / step` of the
// next. They began that tick `gap` short of the line, and were moving `step` in it.
pub data Crossing { ticks: Ticks, gap: Step, step: Step } where 0 < gap <= step

// The time since the start, rounded up to a microsecond. Places don't depend on this rounding.
pub fn Crossing.time(self) -> Duration {
  tick_length * @ticks + (tick_length.micros() * @gap).ceil_div(@step) * 1us
}

// Compares the fractions by multiplying them out, so that nothing is rounded.
internal fn Crossing.is_before(self, other: Crossing) -> Bool {
  if @ticks != other.ticks { return @ticks < other.ticks }
  @gap * other.step < other.gap * @step
}

pub type Laps {
  pub readonly completed: Int = 0,
  pub readonly last: Duration? = none,
  pub readonly best: Duration? = none,
  // The race's time when the last lap ended.
  pub readonly total: Duration = 0s,
}

internal fn Laps.none_yet() -> Laps { Laps {} }

internal fn Laps.record(edit self, crossing: Crossing) {
  // Rounding the crossings, and not each lap, keeps the laps adding up to the total.
  lap = crossing.time() - @total
  @total = crossing.time()
  @last = lap
  @best = min(lap, @best else lap)
  @completed += 1
}
