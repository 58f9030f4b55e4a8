const hill = [Segment { meters: 3, grade: 50 }, Segment { meters: 1, grade: -20 }]

test "a course is as long as all of its laps" {
  course = Course.new(hill, laps: 3)
  expect course.lap_length == 4 * meter and course.length == 12 * meter
}

expect Course.new([]) fails :no_segments
expect Course.new(hill, laps: each(0, -1)) fails :no_laps

test "a course is refused only when its positions wouldn't fit" {
  longest = Segment { meters: max_distance / meter, grade: 0 }
  expect Course.new([longest]).length == longest.meters * meter
  expect Course.new([longest, Segment { meters: 1, grade: 0 }]) fails :too_long
  expect Course.new([longest], laps: each(2, Int.max_value())) fails :too_long
  expect Course.new([Segment { meters: Int.max_value(), grade: 0 }]) fails :too_long
}

test "a slope begins exactly where the last one ends, lap after lap" {
  course = Course.new(hill, laps: 2)
  var cursor = course.start(), grades = List<Int>()
  for position in 0..course.length by meter {
    course.follow(edit cursor, position)
    grades.push(cursor.grade)
    course.follow(edit cursor, position + meter - 1)
    expect cursor.grade == grades.last()
  }

  expect grades == [50, 50, 50, -20, 50, 50, 50, -20]
}

test "the road ahead runs on into the next lap, but doesn't change at the finish" {
  course = Course.new(hill, laps: 2)
  var cursor = course.start(), roads = List<(Int, Int, Int)>()
  for position in 0..course.length by meter {
    course.follow(edit cursor, position)
    road = course.ahead(cursor, position)
    roads.push((road.grade, road.to_next / meter, road.next_grade))
  }

  expect roads[..4] == [(50, 3, -20), (50, 2, -20), (50, 1, -20), (-20, 1, 50)]
  expect roads[4..] == [(50, 3, -20), (50, 2, -20), (50, 1, -20), (-20, 1, -20)]
}
