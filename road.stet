// The virtual bike. It's stepped by its energy, and not by a force, because the force of a given
// power has no limit at a standstill.

import ./course { Grade, RoadAhead, meter }
import ./effort { Work }

// Micrometers in one tick. No slope or sprint gets a bike past a meter, which is 360 km/h.
pub type Step = Int where 0 <= it <= meter

// The thousandths of a rider's air drag that others take away.
pub type Shelter = Int where 0 <= it <= max_shelter

pub const max_shelter = 400

// Millinewtons against the rider. It's negative where a descent pushes harder than the air.
pub type Force = Int where -800_000 <= it <= 3_000_000

// Everyone races as 80 kg of rider and bike, and handicaps make up for the differences.
const weight_newtons = 785
const energy_per_step_squared = 400

// The tires cost as much as a climb of 0.4%.
const rolling_grade = 4

// In open air, drag is 0.2 N at 1 m/s, and grows with the square of the speed.
const step_squared_per_drag = 500_000

// Drag outweighs any rider and any descent from 90 m/s up, so 99 m/s is out of reach.
const max_energy = energy_per_step_squared * 990_000 * 990_000

type Energy = Int where 0 <= it <= max_energy

pub type Motion { internal readonly energy: Energy = 0, pub readonly step: Step = 0 }

internal fn Motion.at_rest() -> Motion { Motion {} }

internal fn resistance(step: Step, grade: Grade, shelter: Shelter) -> Force {
  claim result == force_at(step, grade, shelter)

  drag = step * step * (1000 - shelter) / (step_squared_per_drag * 1000)
  weight_newtons * (grade + rolling_grade) + drag
}

// Rides for one tick, and leaves how far that went in `step`.
internal fn Motion.advance(edit self, work: Work, road: RoadAhead, shelter: Shelter) {
  // One watt at the smallest handicap moves a bike, on any slope.
  claim if work >= 2_500_000 { @step > 0 }

  // It pays for just the road and the air that it went through.
  claim @energy
    == old @energy
      + work
      - cost_of_road(road.rise(@step), @step)
      - (old self).cost_of_air(work, shelter, @step)

  energy = @energy + work
  free_step = (energy / energy_per_step_squared).isqrt()

  // A step that runs onto the next slope pays for each of its two parts at that part's own grade.
  force = resistance(free_step, road.grade, shelter)
  first = affordable(min(free_step, road.to_next), force, energy)
  left = energy - force * first

  next_force = resistance(free_step, road.next_grade, shelter)
  second = if first == road.to_next { affordable(free_step - first, next_force, left) } else { 0 }

  @step = first + second
  @energy = left - next_force * second
}

// A bike that stalls goes only as far as its energy pays for, and doesn't roll back.
fn affordable(distance: Step, force: Force, energy: Size) -> Step {
  if force * distance > energy { energy / force } else { distance }
}

// What `advance` leaves, for claims, which can't edit.
internal spec fn Motion.advanced(self, work: Work, road: RoadAhead, shelter: Shelter) -> Motion {
  var motion = self
  motion.advance(work, road, shelter)
  motion
}

// 785 N of weight on the slope and the tires, and 0.2 N of drag at 1 m/s, less the shelter.
internal spec fn force_at(step: Int, grade: Int, shelter: Int) -> Int {
  785 * (grade + 4) + step * step * (1000 - shelter) / 500_000_000
}

// What it takes to lift 785 N by `height`, and to roll its tires over `distance`.
pub spec fn cost_of_road(height: Int, distance: Int) -> Int { 785 * (height + 4 * distance) }

// What the air takes over `distance`, at the speed that this work brings the bike to.
internal spec fn Motion.cost_of_air(self, work: Work, shelter: Shelter, distance: Int) -> Int {
  claim if distance >= 0 { result >= 0 }

  speed = ((@energy + work) / 400).isqrt()
  speed * speed * (1000 - shelter) / 500_000_000 * distance
}

// A bike that has stopped stays stopped until it's pedaled, whoever passes it.
pub proof fn stays_stopped(
  motion: Motion,
  work: Work,
  road: RoadAhead,
  shelter: Shelter,
  later: Shelter,
) {
  spec stopped = motion.advanced(work, road, shelter)
  claim if stopped.step == 0 { stopped.advanced(0, road, later) == stopped }
}
