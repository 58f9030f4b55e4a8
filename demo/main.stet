// A class of twelve races three laps of a hilly circuit. This prints what the room's screen would
// show as the leader ends each lap, and then the results.

import peloton {
  Cadence, Course, Gear, Handicap, Race, Report, Rider, Segment, Torque, Watts, meter,
}

data Member {
  name: Str,
  watts: Watts,
  handicap: Handicap,
  brake_limit: Torque,
  // For those who leave their gears to the automatic. The rest shift by hand.
  cadence: Cadence? = none,
}

const class = [
  Member { name: "Ada", watts: 260, handicap: 1000, brake_limit: 60_000 },
  Member { name: "Bo", watts: 175, handicap: 1450, brake_limit: 40_000, cadence: 80 },
  Member { name: "Cleo", watts: 230, handicap: 1100, brake_limit: 60_000 },
  Member { name: "Dev", watts: 310, handicap: 850, brake_limit: 80_000 },
  Member { name: "Edith", watts: 105, handicap: 2450, brake_limit: 9000, cadence: 70 },
  Member { name: "Femi", watts: 245, handicap: 1000, brake_limit: 60_000 },
  Member { name: "Gus", watts: 200, handicap: 1250, brake_limit: 18_000 },
  Member { name: "Hana", watts: 215, handicap: 1200, brake_limit: 50_000, cadence: 90 },
  Member { name: "Ivo", watts: 150, handicap: 1600, brake_limit: 30_000, cadence: 75 },
  Member { name: "Jun", watts: 280, handicap: 900, brake_limit: 70_000 },
  Member { name: "Kit", watts: 190, handicap: 1350, brake_limit: 45_000 },
  Member { name: "Lena", watts: 225, handicap: 1000, brake_limit: 50_000, cadence: 85 },
]

// The flat, a climb, the way down, and a drag up to the line.
const circuit = [
  Segment { meters: 900, grade: 0 },
  Segment { meters: 400, grade: 60 },
  Segment { meters: 600, grade: -45 },
  Segment { meters: 100, grade: 30 },
]

// A real room would read this from the pedals. These riders dig in on climbs, rest when they're
// sheltered, and sprint for the finish.
fn effort(member: Member, bike: Report, course: Course) -> Watts {
  if bike.finish is not none { return 0 }
  if course.length - bike.position < 200 * meter { return member.watts * 2 }
  member.watts * (1000 + 3 * bike.grade - bike.shelter / 4) / 1000
}

// A real room would read this from the shifters. These riders pick a gear for each slope.
table gear_for(grade: Int) -> Gear {
  ..0  => 19
  0    => 15
  else => 11
}

fn main() {
  course = Course.new(circuit, laps: 3)
  riders = class.map(member => Rider {
    brake_limit: member.brake_limit,
    handicap: member.handicap,
    chosen_cadence: member.cadence,
  })

  var race = Race.new(course, riders)
  var reports = race.reports(), efforts = List.filled(class.size, Watts(0)), laps_shown = 0

  while not race.is_over() {
    for number, member in class {
      bike = reports[number]
      efforts[number] = effort(member, bike, course)
      if member.cadence is none { race.shift(number, :to_gear(gear_for(bike.grade))) }
    }

    race.tick(efforts, edit reports)  // A real room would now send each brake_command to its bike.

    leader = reports[race.order()[0]]
    if leader.finish is none and leader.laps.completed > laps_shown {
      laps_shown += 1
      print_screen(race, reports)
    }
  }

  print_results(race, reports)
}

fn print_screen(race: Race, reports: [Report]) {
  leader = reports[race.order()[0]]
  Console.print("Lap {leader.laps.completed}, {clock(leader.laps.total)}")
  Console.print(row("", [
    "behind", "km/h", "shelter", "gear", "automatic", "rpm", "brake N m", "limit",
  ]))
  for number in race.order() {
    bike = reports[number]
    Console.print(row(label(number, bike), [
      "{tenths(leader.position - bike.position, meter)} m",
      tenths(bike.speed * 36, 10_000),
      "{bike.shelter / 10}%",
      "{bike.gear}",
      if bike.chosen_cadence is some(cadence) { "{cadence} rpm" } else { "off" },
      "{bike.rpm}",
      tenths(bike.brake_command, 1000),
      tenths(class[number].brake_limit, 1000),
    ]))
  }

  Console.print("")
}

fn print_results(race: Race, reports: [Report]) {
  Console.print("Results")
  Console.print(row("", ["time", "best lap", "handicap"]))
  for number in race.order() {
    bike = reports[number]
    best = bike.laps.best else panic("every finisher has ridden a lap")
    handicap = "{class[number].handicap / 10}%"
    Console.print(row(label(number, bike), [clock(bike.laps.total), clock(best), handicap]))
  }
}

fn label(number: Size, bike: Report) -> Text {
  "{"{bike.place}".pad_start(2)} {class[number].name}"
}

fn row(heading: Str, cells: [Text]) -> Text {
  heading.pad_end(8) + cells.map(cell => cell.pad_start(11)).join("")
}

fn tenths(amount: Int, unit: Int) -> Text { (F64(amount) / F64(unit)).to_fixed(1) }

fn clock(time: Duration) -> Text {
  "{time.seconds() / 60}:{(time.seconds() % 60).zero_pad(2)}.{(time.ms() % 1000).zero_pad(3)}"
}
