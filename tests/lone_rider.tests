// Helpers for tests of one rider, on one lap.

import peloton { Course, Race, Report, Rider, Segment, Watts, tick_length }

pub const strong = Rider { brake_limit: 100_000 }

pub fn alone_on(segments: [Segment], rider: Rider = strong) -> Race {
  Race.new(Course.new(segments, laps: 1), [rider])
}

// A lone rider's report at each tick.
pub fn ride(edit race: Race, watts: Watts, time: Duration) -> List<Report> {
  var reports = race.reports(), history = List<Report>()
  for _ in 0..time / tick_length {
    race.tick([watts], edit reports)
    history.push(reports[0])
  }

  history
}

// How far apart the largest and the smallest commands are.
pub fn swing(history: [Report]) -> Int {
  commands = history.map(bike => bike.brake_command)
  (commands.max() else panic("no ticks")) - (commands.min() else panic("no ticks"))
}
