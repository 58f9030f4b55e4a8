// What a rider puts into the pedals in one tick, and what a handicap makes of it.

pub const tick_length = 10ms

// The top is above any human sprint, so a higher reading is a sensor's fault.
pub type Watts = Int where 0 <= it <= 3000

// A fixed-point factor on a rider's watts, in thousandths. At 1250, 200 W races as 250 W.
pub type Handicap = Int where 250 <= it <= 4000

pub const no_handicap = 1000

// Energy is in nanojoules throughout. That's a millinewton times a micrometer, or a
// millinewton-meter times a microradian, so no work is ever rounded.
const work_per_watt = tick_length.micros() * 1000

// Up to a tick of the most watts, at the largest handicap.
pub type Work = Int where 0 <= it <= 12_000 * work_per_watt

internal fn work(watts: Watts, handicap: Handicap) -> Work {
  // The handicap is applied exactly.
  claim result * no_handicap == watts * work_per_watt * handicap

  watts * handicap * (work_per_watt / no_handicap)
}

expect work(100, no_handicap) == 1_000_000_000
expect work(200, 1250) == work(250, no_handicap)
