// Times 4,000 strung-out riders, before and after the leading half withdraw.

import peloton { Course, Race, Report, Rider, Segment, Watts, tick_length }

const bikes = 4000

// The middle one, so that a busy machine's pauses don't count.
fn median(times: [Duration]) -> Duration { times.sorted()[times.size / 2] }

fn usual_tick(edit race: Race, efforts: [Watts], edit reports: [Report]) -> Duration {
  var times = List<Duration>()
  for _ in 0..200 {
    start = Clock.monotonic()
    race.tick(efforts, edit reports)
    times.push(Clock.monotonic() - start)
  }

  median(times)
}

fn usual_withdrawal(edit race: Race, count: Int) -> Duration {
  var times = List<Duration>()
  for number in 0..count {
    start = Clock.monotonic()
    race.withdraw(number)
    times.push(Clock.monotonic() - start)
  }

  median(times)
}

fn main() {
  course = Course.new([Segment { meters: 900_000, grade: 0 }], laps: 1)
  var race = Race.new(course, List.filled(bikes, Rider { brake_limit: 100_000 }))
  efforts = List.filled_by(bikes, number => Watts(3000 - 2990 * number / bikes))
  var reports = race.reports()
  for _ in 0..30s / tick_length { race.tick(efforts, edit reports) }

  before = usual_tick(edit race, efforts, edit reports)
  withdrawal = usual_withdrawal(edit race, bikes / 2)
  after = usual_tick(edit race, efforts, edit reports)
  Console.print("a tick takes {before}, a withdrawal {withdrawal}, and a tick after them {after}")

  // These compare times on one machine, so they hold on a slow one too.
  if withdrawal > before * 4 { panic("a withdrawal is far slower than a tick") }
  if after > before * 4 { panic("withdrawals have slowed the ticks") }
}
