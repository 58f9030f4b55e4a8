// The riders, roads and ways of running a race that the tests share.

import peloton { Course, Race, Report, Rider, Segment, Watts, tick_length }

pub const strong = Rider { brake_limit: 100_000 }

pub const flat = Segment { meters: 2000, grade: 0 }
pub const climb = Segment { meters: 2000, grade: 60 }
pub const steep = Segment { meters: 2000, grade: 100 }

pub fn line_up(lap: [Segment], riders: [Rider], laps: Int = 1) -> Race {
  Race.new(Course.new(lap, laps), riders)
}

// Everyone's report after this much more of the race.
pub fn run_for(edit race: Race, time: Duration, efforts: [Watts]) -> List<Report> {
  var reports = race.reports()
  for _ in 0..time / tick_length { race.tick(efforts, edit reports) }
  reports
}

// Everyone's report from the tick that ends the race.
pub fn run_to_end(edit race: Race, efforts: [Watts]) -> List<Report> {
  var reports = race.reports()
  while not race.is_over() { race.tick(efforts, edit reports) }
  reports
}

// A lone rider's report at each tick. With `dipping_to`, they give `watts` and that by turns, for
// 24 ticks each.
pub fn ride(
  edit race: Race,
  watts: Watts,
  time: Duration,
  dipping_to: Watts? = none,
) -> List<Report> {
  var reports = race.reports(), history = List<Report>()
  for tick in 0..time / tick_length {
    race.tick([if tick / 24 % 2 == 0 { watts } else { dipping_to else watts }], edit reports)
    history.push(reports[0])
  }

  history
}

// How far apart the largest and the smallest commands are.
pub fn swing(history: [Report]) -> Int {
  commands = history.map(bike => bike.brake_command)
  (commands.max() else panic("no ticks")) - (commands.min() else panic("no ticks"))
}
