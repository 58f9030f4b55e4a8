// When a rider crosses the line, to a part of a tick, and the lap times that follow from that.

import ./course { Course }
import ./effort { tick_length }
import ./road { Step }

// A count of ticks. The top is 22,000 years, which a Duration still holds.
pub type Ticks = Int where 0 <= it <= max_ticks

pub const max_ticks = 1 << 46

// The exact moment that a rider reached a line: after `ticks` whole ticks, and `gap / step` of the
// next. They began that tick `gap` short of the line, and were moving `step` in it.
pub data Crossing { ticks: Ticks, gap: Step, step: Step } where 0 < gap <= step

// The time since the start, rounded up to a microsecond. Places don't depend on this rounding.
pub fn Crossing.time(self) -> Duration {
  spec exact = (@ticks * @step + @gap) * 10_000
  claim (result.micros() - 1) * @step < exact <= result.micros() * @step
  claim @ticks * 10_000 < result.micros() <= (@ticks + 1) * 10_000

  tick_length * @ticks + (tick_length.micros() * @gap).ceil_div(@step) * 1us
}

// Compares the fractions by multiplying them out, so that nothing is rounded.
internal fn Crossing.is_before(self, other: Crossing) -> Bool {
  claim result == is_earlier(self, other)
  claim result == (moment(self) < moment(other))

  proof fractions_keep_their_order(@gap, @step, other.gap, other.step)
  if @ticks != other.ticks { return @ticks < other.ticks }
  @gap * other.step < other.gap * @step
}

pub type Laps {
  pub readonly completed: Int = 0,
  pub readonly last: Duration? = none,
  pub readonly best: Duration? = none,
  // The race's time when the last lap ended.
  pub readonly total: Duration = 0s,
}

internal fn Laps.none_yet() -> Laps { Laps {} }

internal fn Laps.record(edit self, crossing: Crossing) {
  claim if 0s <= old @total < crossing.time() { has_added_a_lap(old self, self) }
  claim @total == crossing.time() and @completed == old @completed + 1

  // Rounding the crossings, and not each lap, keeps the laps adding up to the total.
  lap = crossing.time() - @total
  @total = crossing.time()
  @last = lap
  @best = min(lap, @best else lap)
  @completed += 1
}

// What riding `stride` from `position` does to the laps. One ends exactly when the stride reaches
// the next line, and it's timed from the part of the stride that got there.
pub spec fn has_timed(
  before: Laps,
  after: Laps,
  position: Int,
  stride: Int,
  ticks: Ticks,
  course: Course,
) -> Bool {
  to_go = (before.completed + 1) * course.lap_length - position
  if position == course.length or stride < to_go { return after == before }

  has_added_a_lap(before, after)
    and 0 < to_go
    and after.total.micros() == ticks * 10_000 + (to_go * 10_000).ceil_div(stride)
}

// The lap that was added is the time since the one before it ended.
pub spec fn has_added_a_lap(before: Laps, after: Laps) -> Bool {
  after.completed == before.completed + 1
    and after.last is some(lap)
    and lap > 0s
    and after.total.micros() == before.total.micros() + lap.micros()
    and after.best == min(lap, before.best else lap)
}

// Rounding never shows the winner of a close finish with the slower time.
pub proof fn times_follow_finishes(a: Crossing, b: Crossing) {
  claim if is_earlier(a, b) { a.time() <= b.time() }
}

// Whether `a.ticks + a.gap / a.step` is less than the same for b, in exact fractions.
pub spec fn is_earlier(a: Crossing, b: Crossing) -> Bool {
  (a.ticks * a.step + a.gap) * b.step < (b.ticks * b.step + b.gap) * a.step
}

// A crossing as one whole number, which lets proofs treat the order as that of the integers.
internal spec fn moment(crossing: Crossing) -> Int {
  claim 0 <= result <= (max_ticks + 1) * parts_per_tick

  crossing.ticks * parts_per_tick + crossing.gap * parts_per_tick / crossing.step
}

// A step is under 2^20, so two fractions that differ do so by more than one of these parts.
const parts_per_tick = 1 << 40

proof fn fractions_keep_their_order(a: Step, b: Step, c: Step, d: Step) {
  require 0 < a <= b, 0 < c <= d
  claim (a * d < c * b) == (a * parts_per_tick / b < c * parts_per_tick / d)
  claim 0 < a * parts_per_tick / b <= parts_per_tick
  claim 0 < c * parts_per_tick / d <= parts_per_tick

  // Both rounded values are multiplied back by `b * d`, which is at most parts_per_tick.
  spec first = a * parts_per_tick / b
  spec second = c * parts_per_tick / d
  prove first * b * d <= a * d * parts_per_tick
  prove c * b * parts_per_tick < (second + 1) * b * d
}
