// The road: a circuit of straight slopes, ridden for a number of laps.

// Positions are in micrometers, so that even a crawling bike moves a whole number in each tick.
pub const meter = 1_000_000

// About 2.3 billion kilometers, which leaves an Int room to add a lap to any position.
const max_distance = 1 << 61

// Micrometers along the road.
pub type Distance = Int where 0 <= it <= max_distance

// Millimeters climbed in each meter of road, so 60 is a 6% climb and -60 a 6% descent.
pub type Grade = Int where -1000 <= it <= 1000

pub data Segment { meters: Int, grade: Grade } where meters >= 1

pub type CourseError = no_segments | no_laps | too_long

CourseError is Shown {
  fn text(self) -> Text {
    match self {
      :no_segments => "a course needs at least one segment"
      :no_laps => "a course needs at least one lap"
      :too_long => "a course can't be longer than {max_distance / meter} meters in all"
    }
  }
}

// A segment, by where it ends within a lap.
type Slope { end: Distance, grade: Grade }

pub type Course {
  slopes: List<Slope>,
  pub readonly lap_length: Distance,
  pub readonly length: Distance,
} where slopes.size >= 1, meter <= lap_length <= length
  claim @length % @lap_length == 0
  claim are_in_order(@slopes) and @slopes[@slopes.size - 1].end == @lap_length

// The segments make up one lap. It needn't end at the height where it began.
pub fn Course.new(segments: [Segment], laps: Int = 1) -> Course fails CourseError {
  spec lap = segments.sum(segment => segment.meters) * meter

  claim succeeds == (lap > 0 and laps >= 1 and laps * lap <= 1 << 61)
  claim if succeeds { result.lap_length == lap and result.length == laps * lap }

  claim if succeeds { lays_out(result.slopes, segments) }

  if segments.is_empty() { fail :no_segments }
  if laps < 1 { fail :no_laps }

  var slopes = List<Slope>(), lap_length: Distance = 0
  for segment in segments {
    if segment.meters > (max_distance - lap_length) / meter { fail :too_long }
    lap_length += segment.meters * meter
    slopes.push(Slope { end: lap_length, grade: segment.grade })
  }

  length = lap_length.checked_mul(laps) else fail :too_long
  Course { slopes, lap_length, length: Distance.of(length) else fail :too_long }
}

// A rider's place in the list of slopes, which saves searching it in each tick.
pub type Cursor { index: Size, end: Int, pub readonly grade: Grade }

internal fn Course.start(self) -> Cursor {
  claim @is_under(result, 0)

  Cursor { index: 0, end: @slopes[0].end, grade: @slopes[0].grade }
}

// Moves the cursor on to the slope under `position`. That may be at most a meter past the last
// position, so that no slope is skipped.
internal fn Course.follow(self, edit cursor: Cursor, position: Distance) {
  claim every last in max(position - meter, 0)..=position {
    if @is_under(old cursor, last) { @is_under(cursor, position) }
  }

  if position < cursor.end { return }

  index = @after(cursor)
  lap_start = position - position % @lap_length
  cursor = Cursor { index, end: lap_start + @slopes[index].end, grade: @slopes[index].grade }
}

// All of the road that a step can reach: the slope that a rider is on, and the one after it.
pub data RoadAhead { grade: Grade, to_next: Int, next_grade: Grade } where to_next >= 1

// The nanometers that it rises in this distance.
internal spec fn RoadAhead.rise(self, distance: Int) -> Int {
  @grade * min(distance, @to_next) + @next_grade * max(distance - @to_next, 0)
}

internal fn Course.ahead(self, cursor: Cursor, position: Distance) -> RoadAhead {
  proved require @is_under(cursor, position) and position < @length
  claim result.grade == @grade_at(position)
  claim every at in position..min(position + meter, @length) {
    @grade_at(at) == if at - position < result.to_next { result.grade } else { result.next_grade }
  }

  // The last slope runs on past the finish, so that nothing beyond the line can affect a time.
  claim if position + result.to_next >= @length { result.next_grade == result.grade }

  next_grade = if cursor.end == @length { cursor.grade } else { @slopes[@after(cursor)].grade }
  RoadAhead { grade: cursor.grade, to_next: cursor.end - position, next_grade }
}

// The index of the slope that follows the cursor's, which may be in the next lap.
fn Course.after(self, cursor: Cursor) -> Size {
  if cursor.index + 1 < @slopes.size { cursor.index + 1 } else { 0 }
}

// The grade of the first slope that ends beyond this point of the lap.
pub spec fn Course.grade_at(self, position: Int) -> Int {
  @slopes.first_where(slope => position % @lap_length < slope.end)?.grade else 0
}

// Nanometers above the start, from the grade of every micrometer up to this position.
pub spec fn Course.height_at(self, position: Int) -> Int {
  if position <= 0 { 0 } else { @height_at(position - 1) + @grade_at(position - 1) }
}

internal spec fn Course.is_under(self, cursor: Cursor, position: Int) -> Bool {
  opaque

  claim if result {
    cursor.grade == @grade_at(position) and position < cursor.end
  }

  into_lap = position % @lap_length
  cursor.index < @slopes.size
    and start_of(@slopes, cursor.index) <= into_lap < @slopes[cursor.index].end
    and cursor.end == position - into_lap + @slopes[cursor.index].end
    and cursor.grade == @slopes[cursor.index].grade
}

// Each segment has become a slope of its own grade, which ends where their meters add up to.
spec fn lays_out(slopes: [Slope], segments: [Segment]) -> Bool {
  slopes.size == segments.size and every index, slope in slopes {
    slope.grade == segments[index].grade
      and slope.end == segments[..index + 1].sum(segment => segment.meters) * meter
  }
}

spec fn are_in_order(slopes: [Slope]) -> Bool {
  every j, slope in slopes {
    slope.end >= meter and every i in 0..j { slopes[i].end + meter <= slope.end }
  }
}

spec fn start_of(slopes: [Slope], index: Int) -> Int { slopes.get(index - 1)?.end else 0 }

// Two slopes are all that there is to the height, for as far as a step can go.
internal proof fn road_ahead_rises_with_the_course(
  course: Course,
  cursor: Cursor,
  position: Distance,
  distance: Size,
) {
  require course.is_under(cursor, position), distance <= meter, position + distance < course.length
  claim course.ahead(cursor, position).rise(distance)
    == course.height_at(position + distance) - course.height_at(position)
  decreases distance

  if distance > 0 {
    road_ahead_rises_with_the_course(course, cursor, position, distance - 1)
  }
}
