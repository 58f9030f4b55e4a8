// Runs and times an hour's class on a dozen bikes, whose efforts change every second.

import peloton { Cadence, Course, Race, Rider, Segment, Watts, tick_length }
import random

const bikes = 12
const brake_limit = 25_000

// Efforts within `spread` watts of 200. A small spread keeps a tight bunch, which is the most work.
fn time_an_hour(name: Str, spread: Int, chosen_cadence: Cadence? = none) {
  circuit = [
    Segment { meters: 1500, grade: 0 },
    Segment { meters: 500, grade: 50 },
    Segment { meters: 500, grade: -50 },
  ]
  riders = List.filled(bikes, Rider { brake_limit, chosen_cadence })
  var race = Race.new(Course.new(circuit, laps: 100), riders)
  var reports = race.reports(), efforts = List.filled(bikes, Watts(0)), rng = random.new(1)

  start = Clock.monotonic()
  for _ in 0..3600 {
    for edit watts in efforts { watts = rng.between(200 - spread, 200 + spread) }
    for _ in 0..1s / tick_length { race.tick(efforts, edit reports) }
    if reports.any(bike => bike.brake_command > brake_limit) { panic("a brake is over its limit") }
  }

  took = Clock.monotonic() - start
  laps = reports[race.order()[0]].laps.completed
  if laps != 12 { panic("200 W should be 12 laps in an hour") }
  Console.print(
    "{name}: {laps} laps in {took}, {took.micros() * 1000 / (1h / tick_length)} ns a tick"
  )
}

fn main() {
  time_an_hour("all level", 0)
  time_an_hour("tight bunch", 20)
  time_an_hour("strung out", 200)
  time_an_hour("strung out, on the automatic", 200, chosen_cadence: 85)
}
