import random
import ./tests/helpers { line_up, run_for, run_to_end, strong }

expect line_up([Segment { meters: 100, grade: 0 }], []) fails :no_riders

// The message that a call fails with, if it does.
fn refusal(call: fn() fails CourseError | RaceError) -> Text? {
  call() catch e { return "{e}" }
  none
}

test "a race's refusals say what was wrong" {
  var race = line_up([Segment { meters: 100, grade: 0 }], [strong])
  var reports = race.reports()
  expect refusal(() => { _ = Race.new(race.course, []) }) == "a race needs at least one rider"
  expect refusal(() => race.withdraw(3)) == "there's no bike 3 in this race"
  expect refusal(() => race.tick([200, 200], edit reports))
    == "a tick needs one effort and one report for each bike"
}

test "a course's refusals say what was wrong" {
  longest = [Segment { meters: 2_305_843_009_213, grade: 0 }]
  expect refusal(() => { _ = Course.new([]) }) == "a course needs at least one segment"
  expect refusal(() => { _ = Course.new(longest, laps: 0) }) == "a course needs at least one lap"
  expect refusal(() => { _ = Course.new(longest, laps: 2) })
    == "a course can't be longer than 2305843009213 meters in all"
}

test "a call that's refused changes nothing" {
  var race = line_up([Segment { meters: 100, grade: 0 }], [strong, strong])
  var reports = run_for(edit race, 1s, [200, 200])
  before = copy race
  expect race.tick([200], edit reports) fails :wrong_count
  expect race.tick([200, 200, 200], edit reports) fails :wrong_count
  expect race.tick([200, 200], edit reports[..1]) fails :wrong_count
  expect race.set_brake_limit(each(-1, 2), 0) fails :no_such_bike(_)
  expect race.shift(each(-1, 2), :harder) fails :no_such_bike(_)
  expect race.withdraw(each(-1, 2)) fails :no_such_bike(_)
  expect race == before and reports == before.reports() and race.elapsed() == 1s
}

test "a hill tightens the brake, and slows the pedals and the bike" {
  lap = [Segment { meters: 1000, grade: 0 }, Segment { meters: 500, grade: 70 }]
  var race = line_up(lap, [strong])
  flat = run_for(edit race, 90s, [220])[0]
  hill = run_for(edit race, 90s, [220])[0]

  expect flat.grade == 0 and hill.grade == 70

  // By hand, 220 W is 9.815 m/s against 22.4 N on the flat, and 3.623 m/s against 60.7 N at 7%.
  expect 9790 < flat.speed < 9840 and 3600 < hill.speed < 3650
  expect 16_900 < flat.brake_command < 17_000 and 32_250 < hill.brake_command < 32_350
  expect 95 < flat.rpm < 105 and 55 < hill.rpm < 65
}

test "a wall is felt only up to each rider's limit" {
  var race = line_up([Segment { meters: 500, grade: 200 }], [Rider { brake_limit: 15_000 }, strong])
  reports = run_for(edit race, 20s, [400, 400])
  expect reports[0].brake_command == 15_000 and reports[1].brake_command > 70_000

  race.set_brake_limit(1, 5000)
  expect race.reports()[1].brake_command == 5000
  expect run_for(edit race, tick_length, [400, 400]).map(bike => bike.brake_command)
    == [15_000, 5000]
}

test "the motor takes 10 seconds to follow a limit from the top down to 0" {
  var race = line_up([Segment { meters: 2000, grade: 300 }], [strong])
  loaded = run_for(edit race, 30s, [1000])[0]
  expect loaded.brake_command == 100_000 and loaded.brake_applied == 100_000

  race.set_brake_limit(0, 0)
  expect race.reports() == [Report { ..loaded, brake_command: 0 }]
  expect run_for(edit race, 999 * tick_length, [1000])[0].brake_applied == 100
  expect run_for(edit race, tick_length, [1000])[0].brake_applied == 0
}

test "a bike waits at the top of a descent until it's pedaled, and then coasts" {
  var race = line_up([Segment { meters: 2000, grade: -60 }], [strong])
  expect run_for(edit race, 10s, [0])[0].position == 0
  expect run_for(edit race, tick_length, [1])[0].position == 158
  expect run_for(edit race, 999 * tick_length, [0])[0].position == 26_865_210
}

test "a rider who stops on a climb has a light brake to start again with" {
  var race = line_up([Segment { meters: 500, grade: 100 }], [strong])
  _ = run_for(edit race, 20s, [250])
  stopped = run_for(edit race, 10s, [0])[0]
  expect stopped.rpm == 0 and stopped.brake_applied == 0
}

test "a handicap lets a weaker rider keep level, on a lighter brake" {
  var race =
    line_up([Segment { meters: 1000, grade: 20 }], [strong, Rider { ..strong, handicap: 2000 }])
  reports = run_for(edit race, 60s, [300, 150])
  expect reports[1].position == reports[0].position
  expect reports[1].brake_command == reports[0].brake_command / 2
}

test "each lap is reported as it ends, and the laps add up to the finishing time" {
  var race = line_up([Segment { meters: each(1, 70), grade: 0 }], [strong], laps: 4)
  var times = List<Duration>()
  while not race.is_over() {
    laps = run_for(edit race, tick_length, [300])[0].laps
    if laps.completed > times.size { times.push(try laps.last) }
  }

  report = race.reports()[0]
  finish_time = (try report.finish).time()
  expect times.size == 4 and times.sum(time => time.micros()) == finish_time.micros()
  expect report.laps.best == times.min() and report.laps.total == finish_time
  expect race.elapsed() - tick_length < finish_time <= race.elapsed()
}

test "a finisher stays on the line, and their brake has just the least load" {
  var race = line_up([Segment { meters: 50, grade: 30 }], [strong])
  finished = run_to_end(edit race, [300])[0]
  later = run_for(edit race, 5s, [300])[0]
  expect later.position == 50 * meter and later.speed == 0
  expect later.finish == finished.finish and later.laps == finished.laps
  expect finished.rpm == 110 and finished.brake_command == 9928
}

test "the grade starts again with each lap, but a finisher keeps that of the last slope" {
  lap = [Segment { meters: 30, grade: 0 }, Segment { meters: 20, grade: 60 }]
  var race = line_up(lap, [strong], laps: 2)
  racing = run_for(edit race, 12s, [250])[0]
  expect racing.laps.completed == 1 and racing.grade == 0

  finished = run_for(edit race, 15s, [250])[0]
  expect (try finished.finish).time() == 18_099_964us and finished.grade == 60
  expect finished.brake_command == 15_724 and finished.rpm == 116
}

test "a finisher's brake is released at 100 rpm or below" {
  var race = line_up([Segment { meters: 50, grade: 30 }], [strong])
  finished = run_to_end(edit race, [200])[0]
  later = run_for(edit race, 5s, [30])[0]
  expect 0 < finished.rpm < 100 and 0 < later.rpm < 100
  expect finished.brake_command == 0 and later.brake_applied == 0
}

test "the order follows the riders as they pass each other" {
  var race = line_up([Segment { meters: 5000, grade: 50 }], [strong, strong, strong])
  expect race.reports().map(bike => bike.place) == [1, 1, 1]
  expect run_for(edit race, 10s, [300, 200, 100]).map(bike => bike.place) == [1, 2, 3]
  expect run_for(edit race, 60s, [100, 200, 300]).map(bike => bike.place) == [3, 2, 1]
  expect race.order() == [2, 1, 0]
}

test "a dead heat shares a place, and the next place is skipped" {
  var race = line_up([Segment { meters: 100, grade: 0 }], [strong, strong, strong, strong])
  expect run_to_end(edit race, [300, 100, 300, 600]).map(bike => bike.place) == [2, 4, 2, 1]
}

// Two riders on a 1 m course. One rolls off at 5 W, and the other waits and then sprints. Returns
// their reports, in that order, if they finish in the same tick.
fn photo_finish(wait: Int, sprint: Watts, sprinter: Size) -> (Report, Report)? {
  var race = line_up([Segment { meters: 1, grade: 0 }], [strong, strong])
  var reports = race.reports(), efforts: [Watts; 2] = [5, 5]
  while reports.all(bike => bike.finish is none) {
    efforts[sprinter] = if race.ticks < wait { 0 } else { sprint }
    race.tick(efforts, edit reports)
  }

  if race.is_over() { (reports[1 - sprinter], reports[sprinter]) } else { none }
}

test "a finish within one tick goes to whoever reaches the line first, on either bike" {
  sprinter = each(0, 1)
  var won_from_behind = 0, held_on = 0
  for wait in 220..260 {
    for sprint in 500..520 {
      (roller, chaser) = photo_finish(wait, sprint, sprinter) else continue
      slow = try roller.finish
      fast = try chaser.finish
      if F64(fast.gap) / F64(fast.step) < F64(slow.gap) / F64(slow.step) {
        expect chaser.place == 1 and roller.place == 2
        if fast.gap > slow.gap { won_from_behind += 1 }
      } else {
        expect roller.place == 1 and chaser.place == 2
        held_on += 1
      }
    }
  }

  expect won_from_behind > 0 and held_on > 0
}

test "two finishers can show the same time, and have different places" {
  var race =
    line_up([Segment { meters: 1, grade: 0 }], [strong, Rider { ..strong, handicap: 1007 }])
  expect run_for(edit race, 67 * tick_length, [288, 286]).all(bike => bike.finish is none)

  reports = run_for(edit race, tick_length, [288, 286])
  expect race.is_over() and reports.all(bike => bike.laps.total == 676_875us)
  expect reports.map(bike => bike.place) == [2, 1] and race.order() == [1, 0]
}

test "a weaker rider can hold a wheel, on a lighter brake" {
  var race = line_up([Segment { meters: 5000, grade: 0 }], [strong, strong])
  _ = run_for(edit race, 30s, [250, 245])
  reports = run_for(edit race, 4m, [250, 210])
  (leader, follower) = (reports[0], reports[1])
  expect 0 < leader.position - follower.position < 2 * meter
  expect leader.shelter == 0 and follower.shelter > 150
  expect follower.brake_command < leader.brake_command - 1000
}

test "a rider who is dropped loses the shelter" {
  var race = line_up([Segment { meters: 5000, grade: 0 }], [strong, strong])
  expect run_for(edit race, 3s, [300, 150])[1].shelter > 0
  expect run_for(edit race, 1m, [300, 150])[1].shelter == 0
}

test "riders who are side by side don't shelter each other" {
  var race = line_up([Segment { meters: 5000, grade: 0 }], [strong, strong, strong])
  expect run_for(edit race, 10s, [200, 200, 200]).all(bike => bike.shelter == 0)
}

test "a bunch gives more shelter than one rider, up to a limit" {
  var race = line_up([Segment { meters: 5000, grade: 0 }], [strong, strong, strong, strong])
  expect run_for(edit race, 4s, [300, 300, 300, 200])[3].shelter == 400
}

test "a rider who has finished gives no shelter" {
  var race = line_up([Segment { meters: 30, grade: 0 }], [strong, strong])
  while race.reports()[0].finish is none { _ = run_for(edit race, tick_length, [300, 250]) }
  chaser = race.reports()[1]
  expect 25 * meter < chaser.position < 29 * meter and chaser.shelter == 0
}

test "a rider who has merely stopped is still racing, and gives and gets shelter" {
  var race = line_up([Segment { meters: 500, grade: 100 }], [strong, strong])
  _ = run_for(edit race, 3s, [200, 0])
  reports = run_for(edit race, 7s, [0, 0])
  expect reports[0].speed == 0 and reports[0].position == 7_295_320 and not race.is_over()
  expect reports[1].position == 0 and reports[1].shelter == 101
}

test "shelter carries on across the lap line" {
  var race = line_up([Segment { meters: 50, grade: 0 }], [strong, strong], laps: 2)
  reports = run_for(edit race, 10s, [260, 230])
  expect reports[0].laps.completed == 1 and reports[0].position == 50_577_530
  expect reports[1].laps.completed == 0 and reports[1].position == 47_883_135
  expect reports[1].shelter == 273
}

test "a rider who is lapping another neither gives nor gets shelter" {
  var race = line_up([Segment { meters: 50, grade: 0 }], [strong, strong], laps: 100)
  var reports = run_for(edit race, 10s, [400, 30])
  while reports[0].laps.completed < reports[1].laps.completed + 3 {
    race.tick([400, 30], edit reports)
    expect reports.all(bike => bike.shelter == 0)
  }
}

test "a larger handicap isn't slower over rolling hills" {
  rollers = [Segment { meters: 50, grade: -80 }, Segment { meters: 50, grade: 80 }]
  var weaker = line_up(rollers, [Rider { ..strong, handicap: 1033 }], laps: 5)
  var stronger = line_up(rollers, [Rider { ..strong, handicap: 1034 }], laps: 5)
  expect run_to_end(edit stronger, [200])[0].laps.total
    < run_to_end(edit weaker, [200])[0].laps.total
}

// The rider is alone, and so has no wheel to follow or be caught by.
test "one more watt is faster, over random hills" (seed: Int) {
  set_time_limit(120s)
  var rng = random.new(seed)
  longest = rng.between(1, 40)
  segments = List.filled_by(rng.between(2, 6), _ => {
    Segment { meters: rng.between(1, longest), grade: rng.between(-200, 200) }
  })

  var weaker = line_up(segments, [strong], laps: rng.between(1, 5)), stronger = copy weaker
  watts = rng.between(50, 1000)
  expect run_to_end(edit stronger, [watts + 1])[0].laps.total
    < run_to_end(edit weaker, [watts])[0].laps.total
}

test "a bike that's left to coast round a closed circuit comes to a stop" {
  ridges = [Segment { meters: 1, grade: -800 }, Segment { meters: 1, grade: 800 }]
  var race = line_up(ridges, [strong], laps: 100_000)
  _ = run_for(edit race, 10s, [300])
  coasted = run_for(edit race, 10m, [0])[0]
  expect coasted.speed == 0 and coasted.finish is none
}
