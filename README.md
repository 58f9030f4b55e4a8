# peloton
Joins a room of simulated exercise bikes into one race. You supply a course and each rider's watts. Every 10 ms tick steps their flywheels, their slow brake motors and their virtual positions, and returns brake commands, positions, places and lap times. Hills tighten the brake, and sitting behind other riders eases it.

It reads no clock or device, and keeps all of its state in integers, so the same efforts always give the same race. A tick for a dozen bikes takes about a microsecond.

## Using it
Add this folder to a Stet program with `stet add DIR gym/peloton`.

```stet
import gym/peloton { Course, Race, Rider, Segment }

fn main() {
  lap = [Segment { meters: 400, grade: 0 }, Segment { meters: 100, grade: 60 }]
  riders = [Rider { brake_limit: 60_000 }, Rider { brake_limit: 15_000, handicap: 1500 }]
  var race = Race.new(Course.new(lap, laps: 2), riders)

  var reports = race.reports()  // Made once, and filled in by each tick.
  while not race.is_over() {
    race.tick([250, 165], edit reports)
    // Send reports[n].brake_command to bike n here.
  }

  for number in race.order() {
    bike = reports[number]
    Console.print("{bike.place}. bike {number} in {bike.laps.total}")
  }
}
```

demo/main.stet races a class of twelve. Build it with `stet build demo/main.stet -o tmp/demo`, and run tmp/demo.

| Call | What it does |
|-|-|
| `Course.new(segments, laps)` | Makes a course. It fails if it has no segments or no laps, or is over 2.3 billion km long. |
| `Race.new(course, riders)` | Lines up one rider or more. A bike's number is its rider's index. |
| `race.reports()` | Makes a list with a `Report` for each bike. |
| `race.tick(efforts, edit reports)` | Runs one tick, and fills in the reports. It fails, and changes nothing, unless both lists have one item for each bike. |
| `race.set_brake_limit(number, limit)` | Changes a rider's limit mid-race. It fails if there's no such bike. |
| `race.order()` | Lists the bike numbers, from the leader back. |
| `race.elapsed()`, `race.is_over()` | Say how long the race has run, and whether everyone has finished. |

A `Report` has `brake_command`, `brake_applied` (where the motor has got to), `rpm`, `position`, `speed`, `grade`, `shelter`, `place`, `laps` and `finish`. `laps` has `completed`, `last`, `best` and `total`, so to keep every lap time, save `last` whenever `completed` goes up. `finish` is the exact tick and fraction, once the rider has finished.

| Quantity | Unit | Range |
|-|-|-|
| `Watts` | Watts at the pedals | 0 to 3000 |
| `Torque`, for brakes and limits | Millinewton-meters at the crank. 200 W against 18,000 is 90 rpm | 0 to 100,000 |
| `Handicap` | Thousandths. At 1250, 200 W races as 250 W | 250 to 4000 |
| `Grade` | Millimeters climbed in a meter of road. 60 is 6% | -1000 to 1000 |
| `Shelter` | Thousandths of the air drag that's taken away | 0 to 400 |
| `position` | Micrometers from the start. Divide by `peloton.meter` | |
| `speed` | Millimeters a second | |

Passing a number that's out of its range panics, so convert one from a sensor or a form with `Watts.of(reading)` and the like, which return none for it.

## The model
- **The road.** Everyone races as 80 kg against the slope, the tires and the air. They're driven by their watts times their handicap.
- **Shelter.** A rider who is 2 m ahead takes away 30% of the drag. That fades to nothing at 10 m, and as the two draw level. Several riders' shelter adds up, to at most 40%.
- **The brake.** It's asked for 8 N m plus the road's force on a 0.4 m lever, divided by the handicap. That eases off below 40 rpm, and is cut at the rider's limit. The motor follows at 10 N m a second.
- **The flywheel.** It's driven by the rider's real watts, against the brake and its own friction, and that gives the cadence.

## What's proved
- No brake command in a report is above the limit that its rider last chose.
- The motor never moves faster than its rate, or tightens past the limit. If a rider lowers the limit below where the motor is, each step backs it off at its full rate until it's there.
- A tick reports shelter for a rider only if someone who is still racing is ahead of them, by more than nothing and less than 10 m. How much they get, and its effect on their speed and brake, is only tested.
- After a tick, one rider is placed above another exactly when they're ahead. Finishers go by their recorded tick and its exact fraction, whatever their bike numbers. The fraction's top is the distance that was left to the line. That its bottom is the distance ridden in that tick is only tested, as is the numbering of places.
- A handicap scales a tick's work with no rounding.
- A tick never allocates or frees memory, and always ends. No index is out of range, and no speed, energy or position overflows. The counts of ticks and laps are checked as it runs, and a race would panic after 22,000 years.

## What's only tested
- Each tick of random classes agrees with a plain version (tests/plain.tests) on brakes, cadence, positions, shelter, places and lap times. Lap times add up to the finishing time.
- Swapping riders between bikes changes nobody's race, and brake limits change nothing but the pedals.
- Steady speeds and cadences match the textbook formulas. The constants are typical values, and weren't measured on a real bike.
- test/hour.stet runs and times an hour's class on a dozen bikes.
