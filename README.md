# peloton
Joins a room of simulated exercise bikes into one race. You supply a course and each rider's watts. Every 10 ms tick steps their flywheels, their slow brake motors and their virtual positions, and returns brake commands, positions, places and lap times. Hills tighten the brake, and sitting behind other riders eases it. Each bike has 21 gears, which are shifted by hand or by an automatic. Above 100 rpm a least load holds the pedals back. A rider who has to stop can be withdrawn.

It reads no clock or device, and keeps all of its state in integers, so the same efforts always give the same race. A tick for a dozen bikes takes about a microsecond. A dozen is the usual size, and no limit, but a tick's work can grow with the square of the number of riders. So thousands of riders can overrun a tick: 4,000 who are level take more than its 10 ms.

## Using it
Add this folder to a Stet program with `stet add DIR gym/peloton`.

```stet
import gym/peloton { Course, Race, Rider, Segment, Watts }

fn main() {
  lap = [Segment { meters: 400, grade: 0 }, Segment { meters: 100, grade: 60 }]
  riders = [
    Rider { brake_limit: 60_000, gear: 15 },
    Rider { brake_limit: 15_000, handicap: 1500, chosen_cadence: 80 },  // On the automatic.
  ]
  var race = Race.new(Course.new(lap, laps: 2), riders)

  var reports = race.reports()  // Made once, and filled in by each tick.

  // Tick until the pedals have stopped too, since a brake only follows its rider in a tick.
  while not race.is_over() or reports.any(bike => bike.rpm > 0) {
    efforts: [Watts; 2] = if race.is_over() { [0, 0] } else { [250, 165] }
    race.tick(efforts, edit reports)
    // Send reports[n].brake_command to bike n here.
  }

  for number in race.order() {
    bike = reports[number]
    Console.print("{bike.place}. bike {number} in {bike.laps.total}")
  }
}
```

demo/main.stet races a class of twelve, five of them on the automatic. Build it with `stet build demo/main.stet -o tmp/demo`, and run tmp/demo.

| Call | What it does |
|-|-|
| `Course.new(segments, laps)` | Makes a course. It fails if it has no segments or no laps, or is over 2.3 billion km long. |
| `Race.new(course, riders)` | Lines up one rider or more. A bike's number is its rider's index. |
| `race.reports()` | Makes a list with a `Report` for each bike. |
| `race.tick(efforts, edit reports)` | Runs one tick, and fills in the reports. It fails, and changes nothing, unless both lists have one item for each bike. |
| `race.set_brake_limit(number, limit)` | Changes a rider's limit mid-race. A lower one cuts the command at once, and a higher one lets the least load through at once. It fails if there's no such bike. |
| `race.shift(number, choice)` | Changes a rider's gear, or turns their automatic on. See Gears, below. It fails if there's no such bike. |
| `race.withdraw(number)` | Takes a rider out of the race for good. See Withdrawing, below. It fails if there's no such bike. |
| `race.order()` | Lists the bike numbers, from the leader back. |
| `race.elapsed()`, `race.is_over()` | Say how long the race has run, and whether everyone has finished or withdrawn. |

A `Report` has `brake_command`, `brake_applied` (where the motor has got to), `rpm`, `gear`, `chosen_cadence` (none while the automatic is off), `position`, `speed`, `grade`, `shelter`, `place`, `laps`, `finish` and `has_withdrawn`. `laps` has `completed`, `last`, `best` and `total`, so to keep every lap time, save `last` whenever `completed` goes up. `finish` is the exact tick and fraction, once the rider has finished. A rider's `laps.total` is the time of their completed laps, and is a finishing time only if they have a `finish`.

| Quantity | Unit | Range |
|-|-|-|
| `Watts` | Watts at the pedals | 0 to 3000 |
| `Torque`, for brakes and limits | Millinewton-meters at the crank. 200 W against 18,000 is 90 rpm | 0 to 100,000 |
| `Handicap` | Thousandths. At 1250, 200 W races as 250 W | 250 to 4000 |
| `Gear` | From the easiest to the hardest | 1 to 21 |
| `Cadence`, for the automatic | Whole rpm | 60 to 95 |
| `Grade` | Millimeters climbed in a meter of road. 60 is 6% | -1000 to 1000 |
| A `Segment`'s `meters` | Whole meters | 1 or more |
| `Shelter` | Thousandths of the air drag that's taken away | 0 to 400 |
| `position` | Micrometers from the start. Divide by `peloton.meter` | |
| `speed` | Millimeters a second | |

Passing a number that's out of its range panics, so convert one from a sensor or a form with `Watts.of(reading)` and the like, which return none for it. Leave out any segment that rounds to 0 m.

## Gears
A gear scales what the road asks of the brake, so an easier one lets a rider spin up a climb. At 150 W on 6%, gear 13 is 48 rpm and gear 7 is 83. It's no faster, since watts move the virtual bike.

| Gear | 1 | 2 | 3 | 4 | 5 | 6 | 7 | 8 | 9 | 10 | 11 | 12 | **13** | 14 | 15 | 16 | 17 | 18 | 19 | 20 | 21 |
|-|-|-|-|-|-|-|-|-|-|-|-|-|-|-|-|-|-|-|-|-|-|
| % | 25 | 28 | 32 | 36 | 40 | 45 | 50 | 56 | 63 | 71 | 80 | 90 | **100** | 112 | 125 | 140 | 160 | 180 | 200 | 225 | 250 |

A `Rider` lines up in their `gear`, which is 13 by default. Giving them a `chosen_cadence` turns the automatic on. You can change either at any time, even after they finish or withdraw:

| Call | The gear | The automatic |
|-|-|-|
| `race.shift(number, :to_gear(7))` | Goes to that one | Off |
| `race.shift(number, :harder)`, or `:easier` | Moves by one, or stays if it's at that end | Off |
| `race.shift(number, :automatic(85))` | Stays for now | On, for that cadence |

A fresh `race.reports()` shows the choice at once. The command changes at the next tick.

**The automatic** looks in every 50th tick of the race, which is twice a second. It goes by the rpm that the tick reports, and that tick's command is in the new gear. It shifts easier for a rider who is below their cadence and harder for one above it, by one gear for each whole 7 rpm, and three at most. So within 6 rpm it does nothing. It also holds back:
- unless the rider's average is 7 rpm or more from their cadence too, on the same side. That's the unrounded average of the whole rpm that the last 50 ticks reported, this one included, even if the automatic was off in them
- while the cadence is already coming back, compared with 50 ticks earlier
- from a harder gear, while the command is at the rider's limit, or more than 1 N m above where the motor has got to
- for a rider who has finished or withdrawn, or who gave 0 W in that tick

The average evens out the two pushes in each turn of the pedals, so you can pass watts as they're read. It covers only half a second, so a rider whose effort really varies from one second to the next will still be shifted. Very hard pulses, at an average of about 500 W or more, can also keep it shifting on some roads.

It can't always reach the cadence. A low limit may leave too little to push against. So may a steep descent, where the road asks nothing in any gear. There the automatic can climb to gear 21, and it comes back down only when the rider falls below their cadence. So a climb straight after a descent is met in a hard gear for a few seconds, and beginners want a low limit or some flat road between.

## Withdrawing
When a rider gets a cramp or has to leave, call `race.withdraw(number)`, at any time from the line-up on. There's no way back into the race. One who merely stops pedaling is still racing.

- **Their virtual bike stops where it is.** They keep their position, their grade and the laps that they completed, and get no finish.
- **The road's load comes off their brake,** so that they can spin their legs out. The motor follows at its usual speed, and the least load still holds above 100 rpm. Their flywheel still answers the pedals, so go on passing their watts to each tick.
- **They're placed behind everyone who hasn't withdrawn.** Among withdrawn riders, whoever rode farther is placed first, and those who are exactly level share a place.
- **They neither give shelter nor get any.** Their `shelter` is 0, whoever passes them.
- **The automatic no longer shifts for them.** You can still change their limit, gear and chosen cadence.
- **The race is over** once every rider has finished or withdrawn, even if nobody finished.

A fresh `race.reports()` and `race.order()` show all of this at once, and the report has `has_withdrawn` set. The commands of riders who lose shelter change at the next tick. Withdrawing a rider who has finished, or who has already withdrawn, changes nothing and isn't an error. A withdrawal works out everyone's place and shelter again, so it can take about as long as a tick.

## The model
- **The road.** Everyone races as 80 kg against the slope, the tires and the air. They're driven by their watts times their handicap. A tick that runs onto a new slope pays for each part at its own grade.
- **Shelter.** A rider who is 2 m ahead takes away 30% of the drag. That fades to nothing at 10 m, and as the two draw level. Several riders' shelter adds up, to at most 40%. Riders pass each other out of shelter, so a bunch finish at the foot of a steep descent is partly luck.
- **The brake.** The road asks for 8 N m plus its force on a 0.4 m lever, divided by the handicap. That eases off below 40 rpm, and is nothing after a finish or a withdrawal. The gear then scales it, rounded down to 0.001 N m. The command is the larger of that and the least load, cut at the rider's limit. The motor follows at 10 N m a second.
- **The least load.** It's 1 N m for each rpm over 100, by the unrounded cadence, so 115.5 rpm asks for 15.5 N m. Neither a handicap nor a gear scales it. It holds on any grade, after a finish or a withdrawal, and after the race is over, for as long as you tick.
- **The flywheel.** It's driven by the rider's real watts, against the brake and its own friction, and that gives the cadence.

The least load doesn't cap the cadence:
- **A sudden sprint can overshoot for a few seconds,** since the motor is slow. A finisher who jumps from 100 W to 1000 W reaches 199 rpm, and then settles at 154.
- **A low limit still lets the pedals spin.** With a limit of 9 N m, 700 W is 238 rpm.

## What's proved
These hold for any course, any number of riders, any efforts, any gears and any withdrawals. The claims about one call are in peloton.stet, and those about a whole race are in proved.stet.

Two things apply throughout:
- **The motor and the flywheel are simulated.** The rules go by `brake_applied` and `rpm`, and not by what a real bike does. How the flywheel arrives at its rpm is only tested.
- **The rules are about fresh reports,** from a tick or from `reports()`. `set_brake_limit`, `shift` and `withdraw` don't change a list that you already hold, so tick before you send its commands again.

**Brakes**
- A brake command is never above the limit that its rider last chose.
- Above 100 rpm, a command is never below the least load, or the limit if that's lower. That holds after a finish or a withdrawal, and straight after a change of limit or gear.
- Each tick commands what the road asks in the rider's gear, or the least load if that's more, cut at their limit. The road asks nothing of a rider who has finished or withdrawn.
- Other things being equal, the road never asks for less at a higher grade or in a harder gear, and never asks for more with more shelter.
- In each tick the motor moves 0.1 N m toward the command that stood as the tick began, or stops on it. So it's never above the limit of a rider who hasn't changed theirs. If a rider lowers the limit below where the motor is, it backs off at that rate, which can take up to 10 seconds.

**Gears**
- A rider starts with the gear and the cadence that they lined up with. `shift` does just what its table says, to that bike alone, and changes nothing else that's reported, not even the command.
- Otherwise a gear changes only in a 50th tick, for a rider who is still racing and has chosen a cadence, and toward that cadence from the rpm that's reported. The automatic moves it by three gears at most in any half second, however often the rider chooses a new cadence. Only `shift` turns the automatic on or off.
- The automatic shifts a rider only if the average of the last 50 rpm that they were reported is 7 or more below their cadence, for an easier gear, or 7 or more above it, for a harder one.
- In every 50th tick the automatic shifts exactly as its rules say. That this brings a rider to their cadence is only tested.

**Shelter**
- A rider who has finished or withdrawn has no shelter.
- Anyone else's shelter is exactly the model's total, from the riders who are still racing and are ahead by more than nothing and less than 10 m. Nobody else adds to it, so a rider who has finished or withdrawn gives none. A racing rider from 1 m to 6 m ahead gives at least 15%.

**Riding and finishing**
- In each tick, a rider who is racing moves by one step of the road model, given their own watts and handicap, the road just ahead, and the shelter that they had as the tick began. That the step is the right length for a real bike is only tested.
- A racing rider who pedals always moves. Nobody rolls backward, and a bike that has stopped stays there until it's pedaled.
- Until a rider finishes, their reported grade is the course's own at their position.
- A racing rider pays exactly for the height that they gain, their tires and the air, and gets back the height that they lose. So nobody gets higher or farther than their watts and handicap have paid for. This isn't proved of the one tick in which they finish.
- A rider finishes in the tick whose step reaches the line. Their finish records that tick, and the distance that was left divided by that whole step. It never changes afterward.
- A place is one more than the number of riders ahead. Finishers are ahead of the rest, and go by their tick and its exact fraction. `order()` lists every bike once, by place.
- A handicap is fixed for the race, and scales a tick's work with no rounding.

**Withdrawing**
- Only `withdraw` withdraws a rider, and only the one that it names. It does nothing to one who has finished or already withdrawn.
- It stops their virtual bike, and leaves their brake commanded just the least load, up to their limit. Besides that, it changes nothing that's reported but places and shelter.
- From then on, whatever is called, their position, grade and lap times never change, their speed is 0, and they never finish or rejoin.
- Everyone who hasn't withdrawn is placed ahead of everyone who has. Withdrawn riders go by how far they rode.
- `is_over()` is true exactly when every rider has finished or withdrawn.

**Times**
- A lap is counted and timed in the tick that crosses its line, at the exact fraction, rounded up to a microsecond. `best` is the shortest so far. The rounding never gives an earlier finisher a later time.
- If you save `last` whenever `completed` goes up, a finisher has one time for each lap, and they add up to the finishing time.

**Fairness**
- Swapping riders between bikes changes nothing in any rider's reports, at any point of a race. It can change how `order()` lists riders who share a place.
- Given the same watts and withdrawals, no brake limit, gear, shift, chosen cadence or least load changes anybody's position, shelter, place or times. They affect only `brake_command`, `brake_applied`, `rpm`, `gear` and `chosen_cadence`.

**Running**
- A tick never allocates or frees memory, and always ends. `withdraw` never allocates either. No index is out of range, and no speed, energy, position or count of laps overflows.
- A call is refused only for the reasons in the table of calls, and then changes nothing that's reported.

## What's checked as it runs
- The count of ticks. A race would panic after 22,000 years.
- The ranges of the numbers that you pass in, unless your own program proves them.

## What's only tested
- The physics: how far a step of the road model goes, and how the flywheel answers the pedals and the brake, which gives `rpm`. Steady speeds and cadences match the textbook formulas, and one more watt is faster for a lone rider over random hills. The constants are typical values, and weren't measured on a real bike.
- Under steady watts on a steady road a lone rider's brake settles, and doesn't hunt. Rounding can still make the command flicker by a few thousandths of a newton-meter, or a few hundredths at a crawl in a hard gear. In a bunch, riders can keep passing each other, and their commands go on moving with their shelter: often by a few tenths of a newton-meter, and sometimes by over 1 N m in a hard gear on a steep descent.
- Under steady watts on a steady road the automatic settles on one gear. The rider's average is then less than 7 rpm from their cadence, unless the gears have run out or their limit is in the way.
- It also settles on one gear when the watts pulse with each stroke, which is tested at averages of 100 to 400 W. Above that it doesn't always: 900 W and 100 W by turns on a 10% climb, with a chosen cadence of 92, keep it shifting among three gears.
- Each tick agrees with a plain version (tests/plain.tests) on brakes, cadence, gears, positions, shelter, places, lap times and withdrawals. That's tried on random 10-second classes, on random races over long slopes, on a bunch whose leaders withdraw, and on a 7.5 km race of twelve, with a settled bunch, a brake at its full load and half of the riders on the automatic.
- test/hour.stet runs and times an hour's class on a dozen bikes, with and without the automatic.
- test/large_field.stet times 4,000 strung-out riders as the leading half withdraw. It fails if a withdrawal, or a tick after them, usually takes over four times as long as a tick before.
