# peloton
This Stet package turns a gym's room of exercise bikes into one race. You supply a course and each rider's watts. Every 10 ms, a tick steps their simulated flywheels, slow brake motors and virtual positions, and returns brake commands, positions, places and lap times. Hills tighten a rider's brake, and the shelter of other riders eases it.

The package reads no clock or device, and keeps its state in integers, so the same efforts always give the same race.

## Running a race
With this package in a folder called peloton, make a program beside it:

```sh
stet new spin tool empty
cd spin
stet add ../peloton gym/peloton
```

Put this in src/main.stet. It races two riders over two laps, and the second has a handicap and automatic gears.

```stet
import gym/peloton { Course, Race, Rider, Segment, Watts }

fn main() {
  lap = [Segment { meters: 400, grade: 0 }, Segment { meters: 100, grade: 60 }]
  riders = [
    Rider { brake_limit: 60_000, gear: 15 },
    Rider { brake_limit: 15_000, handicap: 1500, chosen_cadence: 80 },  // On the automatic.
  ]
  var race = Race.new(Course.new(lap, laps: 2), riders)

  var reports = race.reports()  // Made once, and filled in by each tick.

  // Tick until the pedals have stopped too, since a brake only follows its rider in a tick.
  while not race.is_over() or reports.any(bike => bike.rpm > 0) {
    efforts: [Watts; 2] = if race.is_over() { [0, 0] } else { [250, 165] }
    race.tick(efforts, edit reports)
    // Send reports[n].brake_command to bike n here.
  }

  for number in race.order() {
    bike = reports[number]
    Console.print("{bike.place}. bike {number} in {bike.laps.total}")
  }
}
```

Build it with `stet build`, and run `tmp/main`. It prints:

```text
1. bike 0 in 118.659844s
2. bike 1 in 118.688652s
```

For a class of twelve, run `stet build demo/main.stet -o tmp/demo` in the package's folder, and then `tmp/demo`.

### Calls
| Call | What it does |
|-|-|
| `Course.new(segments, laps)` | Makes a course. It fails if it has no segments or no laps, or is over 2.3 billion km long. |
| `Race.new(course, riders)` | Lines up the riders, and fails if there are none. A bike's number is its rider's index. |
| `race.reports()` | Makes a list with a `Report` for each bike. |
| `race.tick(efforts, edit reports)` | Runs one tick, and fills in the reports. It fails unless both lists have one item for each bike. |
| `race.set_brake_limit(number, limit)` | Changes a rider's limit. |
| `race.shift(number, choice)` | Changes a rider's gear, or turns their automatic on. |
| `race.withdraw(number)` | Takes a rider out of the race for good. One who merely stops pedaling is still racing. |
| `race.order()` | Lists the bike numbers, from the leader back. |
| `race.elapsed()` | Says how long the race has run. |
| `race.is_over()` | Says whether every rider has finished or withdrawn, even if nobody finished. |

The three calls that take a bike's number fail if there's no such bike. You can make them at any time from the line-up on. They show at once in a fresh report and in `order()`, but don't change a list that you already hold, so tick before you send its commands again.

Go on ticking, with everyone's watts, until the pedals have stopped. A flywheel still answers the pedals after its rider has finished or withdrawn.

### Reports and units
A `Report` has `brake_command`, `brake_applied` (where the motor has got to), `rpm`, `gear`, `chosen_cadence` (none while the automatic is off), `position`, `speed`, `grade`, `shelter`, `place`, `laps`, `finish` and `has_withdrawn`.

`laps` has `completed`, `last`, `best` and `total`. To keep every lap time, save `last` whenever `completed` goes up. `total` is the time of the completed laps, so it's a finishing time only if the rider has a `finish`.

| Quantity | Unit | Range |
|-|-|-|
| `Watts` | Watts at the pedals | 0 to 3000 |
| `Torque`, for brakes and limits | Millinewton-meters at the crank. 200 W against 18,000 is 90 rpm | 0 to 100,000 |
| `Handicap` | Thousandths. At 1250, 200 W races as 250 W | 250 to 4000 |
| `Gear` | From the easiest to the hardest | 1 to 21 |
| `Cadence`, for the automatic | Whole rpm | 60 to 95 |
| `Grade` | Millimeters climbed in a meter of road. 60 is 6% | -1000 to 1000 |
| A `Segment`'s `meters` | Whole meters | 1 or more |
| `Shelter` | Thousandths of the air drag that's taken away | 0 to 400 |
| `position` | Micrometers from the start. Divide by `peloton.meter` | |
| `speed` | Millimeters a second | |

Passing a number that's out of its range panics, so convert one from a sensor or a form with `Watts.of(reading)` and the like, which return none for it. Leave out any segment that rounds to 0 m.

## The rules, which are proved
Every rule in this section is proved for any course, riders, efforts and calls. The claims about one call are in peloton.stet, and the rules that follow from them are in proved.stet. The rules are about fresh reports of the simulated motor and flywheel, and not about what a real bike does.

### Brakes
- **A command is never above the limit that its rider last chose.**
- Up to that limit, each tick commands what the road asks or the least load, whichever is more.
- The road asks for 8 N m plus its force on a 0.4 m lever, divided by the handicap. That eases off below 40 rpm, and the gear then scales it, rounded down to 0.001 N m. The road asks nothing of a rider who has finished or withdrawn.
- Other things being equal, the road never asks for less at a higher grade or in a harder gear, or for more with more shelter.
- The least load holds fast pedals back. It's 1 N m for each rpm over 100, by the unrounded cadence, so 115.5 rpm asks for 15.5 N m. Neither a handicap nor a gear scales it, and it holds on any grade, even after a finish, a withdrawal or the end of the race.
- A lowered limit cuts the command at once. A raised one lets the least load through at once, and what the road asks at the next tick.
- In each tick the motor moves 0.1 N m toward the command that stood as the tick began, or stops on it. So it's above a limit only after the rider has lowered that limit, and it can then take up to 10 seconds to back off.

### Riding and shelter
- In each tick, a racing rider moves by one step of the road model, given their watts times their handicap, the road just ahead and the shelter that they had as the tick began. A handicap is fixed for the race, and is applied with no rounding.
- A racing rider who pedals always moves. Nobody rolls backward, and a bike that has stopped stays there until it's pedaled, even on a descent.
- A racing rider pays exactly for the height that they gain, their tires and the air, and gets back the height that they lose, even where a slope changes within a tick. This isn't proved of the one tick in which they finish.
- Until a rider finishes, their reported grade is the course's own at their position.
- **Shelter comes only from riders who are still racing, and are ahead by less than 10 m.** One who is 2 m ahead takes away 30% of the drag. That fades evenly to nothing at 10 m, and as the two draw level, so it's at least 15% from 1 m to 6 m.
- Several riders' shelter adds up, to at most 40%. A rider who has finished or withdrawn gets none.

### Places and times
- A rider finishes in the tick whose step reaches the line. Their `finish` records that tick and the exact fraction of the step that got them there, and it never changes.
- **Finishers are placed by their tick and its exact fraction.** Racing riders come next and withdrawn riders last, each by how far they've ridden.
- A place is one more than the number of riders ahead, so those who are exactly level share one. `order()` lists every bike once, by place.
- A lap is timed at the exact fraction too, rounded up to a microsecond, and `best` is the shortest so far. Two finishers can show the same time and have different places, but the earlier never shows the later time.
- A finisher has one time for each lap, and those add up to their finishing time.

### Gears
An easier gear lets a rider spin up a climb, by passing on less of what the road asks:

| Gear | 1 | 2 | 3 | 4 | 5 | 6 | 7 | 8 | 9 | 10 | 11 | 12 | **13** | 14 | 15 | 16 | 17 | 18 | 19 | 20 | 21 |
|-|-|-|-|-|-|-|-|-|-|-|-|-|-|-|-|-|-|-|-|-|-|
| % | 25 | 28 | 32 | 36 | 40 | 45 | 50 | 56 | 63 | 71 | 80 | 90 | **100** | 112 | 125 | 140 | 160 | 180 | 200 | 225 | 250 |

A `Rider` lines up in their `gear`, which is 13 by default, and giving them a `chosen_cadence` turns the automatic on. After that, the gear changes only by `shift` or by the automatic, which only `shift` turns on or off. `shift` changes nothing else, so the command follows at the next tick.

| Call | The gear | The automatic |
|-|-|-|
| `race.shift(number, :to_gear(7))` | Goes to that one | Off |
| `race.shift(number, :harder)`, or `:easier` | Moves by one, or stays if it's at that end | Off |
| `race.shift(number, :automatic(85))` | Stays for now | On, for that cadence |

### The automatic
The automatic looks in every 50th tick of the race, however often the rider chooses a cadence. It goes by the rpm that the tick reports, and that tick's command is in the new gear. It shifts easier for a rider who is below their cadence and harder for one above it, by one gear for each whole 7 rpm, and three at most. It holds back in these cases:
- The rider's average isn't also 7 rpm or more from their cadence, on the same side. That's the unrounded average of the rpm that the last 50 ticks reported, including this one and any in which the automatic was off.
- The cadence is already coming back, compared with 50 ticks earlier.
- The shift would be to a harder gear, and the command is at the rider's limit or more than 1 N m above the motor.
- The rider gave 0 W in that tick, has withdrawn, or has finished, even in that very tick.

### Withdrawing
- Only `withdraw` withdraws a rider. It does nothing to one who has finished or already withdrawn, and that isn't an error.
- It stops their virtual bike and takes the road's load off their command, so that they can spin their legs out. Besides that, it changes only places and shelter, and the other riders' commands follow at the next tick.
- From then on, their position, grade and lap times never change, their speed is 0, and they never finish or rejoin.

### Fairness
- **Swapping riders between bikes changes nothing in any rider's reports.** It can change how `order()` lists riders who share a place.
- Given the same watts and withdrawals, no brake limit, gear, shift, chosen cadence or least load changes anybody's position, shelter, place or times. They affect only `brake_command`, `brake_applied`, `rpm`, `gear` and `chosen_cadence`.

### Running
- **A tick never allocates or frees memory,** and it always ends. `withdraw` never allocates either.
- A call is refused only for the reasons under Calls, and then changes nothing that's reported.
- No index is out of range, and no speed, energy, position or count of laps overflows.

## What's checked as it runs
The ranges of the numbers that you pass in are checked, unless your own program proves them. So is the count of ticks, and a race would panic after 22,000 years.

## What's only tested
- **The physics is only tested.** That covers how far a step of the road model goes, with everyone racing as 80 kg, and how the flywheel gets its `rpm` from the rider's real watts, the brake and its own friction. Steady speeds and cadences match the textbook formulas, and one more watt is faster for a lone rider over random hills. At 150 W on 6%, gear 13 is 48 rpm and gear 7 is 83. The constants are typical values, and weren't measured on a real bike.
- **A lone rider's brake settles** under steady watts on a steady road. Rounding can still make the command flicker by a few thousandths of a newton-meter, or a few hundredths at a crawl in a hard gear.
- **The automatic settles on one gear** under steady watts on a steady road. The rider's average is then less than 7 rpm from their cadence, where it can be reached. It also settles when the watts pulse with each stroke, which is tested at averages of 100 to 400 W, so you can pass watts as they're read.
- **Each tick agrees with a plain version** of the race, in tests/plain.tests. That's tried on random 10-second classes, random races over long slopes, a bunch whose leaders withdraw and a 7.5 km race of twelve.
- **Two scripts time the package.** test/hour.stet runs an hour's class on a dozen bikes. test/large_field.stet withdraws the leading half of 4,000 riders, and fails if a withdrawal, or a tick after them, usually takes over four times as long as a tick before.

## Limits and warnings
- **The least load doesn't cap the cadence.** The motor is slow, so a finisher who jumps from 100 W to 1000 W overshoots for a few seconds, as far as 199 rpm, and then settles at 154. A low limit lets the pedals spin too: with a limit of 9 N m, 700 W is 238 rpm.
- **The automatic can't always reach the cadence.** The gears can run out, and a low limit or a steep descent can leave too little to push against.
- **A climb straight after a descent is met in a hard gear** for a few seconds. The automatic can go up to gear 21 on the way down, and comes back only when the rider falls below their cadence. Give beginners a low limit, or some flat road between.
- **The automatic can keep shifting** a rider whose effort really varies from one second to the next. Very hard pulses, at an average of about 500 W or more, can do that too on some roads. For example, 900 W and 100 W by turns on a 10% climb, with a chosen cadence of 92, keep it shifting among three gears.
- **In a bunch, the brakes may never settle,** since riders keep passing each other out of shelter. Commands often move by a few tenths of a newton-meter, and sometimes by over 1 N m in a hard gear on a steep descent. A bunch finish at the foot of such a descent is partly luck.
- **Thousands of riders can overrun a tick.** A dozen is the usual size, and no limit, and their tick takes about a microsecond. But the work can grow with the square of the number of riders, and 4,000 who are level take more than 10 ms. A withdrawal can take about as long as a tick.
