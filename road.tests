import ./effort { Handicap, Watts, no_handicap, work }

fn endless(grade: Grade) -> RoadAhead { RoadAhead { grade, to_next: meter, next_grade: grade } }

// The speed in m/s after three minutes.
fn settled_speed(watts: Watts, grade: Grade, shelter: Shelter) -> F64 {
  var motion = Motion {}
  for _ in 0..18_000 {
    motion.advance(work(watts, no_handicap), endless(grade), shelter)
  }

  F64(motion.step) / 10_000.0
}

test "a bike settles where its watts match the textbook's power for that speed" {
  watts = each(60, 250, 1000)
  grade = each(-60, 0, 80)
  shelter = each(0, 300)
  speed = settled_speed(watts, grade, shelter)
  slope_and_tires = 80.0 * 9.81 * (F64(grade) / 1000.0 + 0.004)
  air = 0.2 * speed * speed * (1.0 - F64(shelter) / 1000.0)
  expect ((slope_and_tires + air) * speed - F64(watts)).abs() < 0.01 * F64(watts)
}

test "a bike that isn't pedaled stays where it is" {
  expect settled_speed(0, each(-100, 0, 100), 0) == 0.0
}

test "a coasting bike comes to a stop on a climb" {
  var motion = Motion { energy: max_energy }
  for _ in 0..6000 { motion.advance(0, endless(200), 0) }
  expect motion.step == 0
}

test "a bike that crawls onto a wall goes up only as far as its energy lifts it" {
  // This is a step of 1 mm, of which 100 µm is on the flat.
  var motion = Motion { energy: 400_000_000 }
  motion.advance(0, RoadAhead { grade: 0, to_next: 100, next_grade: 1000 }, 0)

  // The flat takes 3142 mN for 100 µm, and what's left pays for 507 µm against 788,142 mN.
  expect motion.step == 607 and motion.energy == 97_806
}

test "the hardest sprint down a cliff stays under 90 m/s" {
  var motion = Motion {}
  for _ in 0..6000 {
    motion.advance(work(3000, 4000), endless(-1000), max_shelter)
  }

  expect 850_000 < motion.step < 900_000
}

test "no climb is cheaper than lifting the rider" (efforts: List<(Watts, Handicap)>, grade: Grade) {
  var motion = Motion {}, pedaled = 0, distance = 0
  for (watts, handicap) in efforts {
    motion.advance(work(watts, handicap), endless(grade), max_shelter)
    pedaled += work(watts, handicap)
    distance += motion.step
  }

  expect weight_newtons * grade * distance <= pedaled
}
