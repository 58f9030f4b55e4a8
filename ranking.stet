// Who is ahead of whom in the pack, and the order and places that follow from that.

part proofs/ranking

import ./bike { Bike }
import ./course { Distance }
import ./reordering { lists_everyone, reordering_keeps_items }
import ./timing { Crossing, is_earlier, moment }

// Where a rider is in the race, which is all that matters about them to anyone else.
pub data Spot { position: Distance, finish: Crossing?, has_withdrawn: Bool }

pub spec fn Spot.is_racing(self) -> Bool { @finish is none and not @has_withdrawn }

internal spec fn spots(bikes: [Bike]) -> [Spot] { bikes.map(bike => bike.spot()) }

// Whether one rider is ahead of another. Finishers come first, by the exact moment that they
// crossed the line, and then the rest by how far they've ridden. But those who have withdrawn come
// after all who haven't.
pub spec fn leads(one: Spot, other: Spot) -> Bool {
  if one.has_withdrawn and not other.has_withdrawn { return false }
  if other.has_withdrawn and not one.has_withdrawn { return true }

  if one.finish is some(mine) {
    if other.finish is some(theirs) { is_earlier(mine, theirs) } else { true }
  } else {
    other.finish is none and one.position > other.position
  }
}

internal spec fn place_among(spot: Spot, field: [Spot]) -> Int {
  1 + field.count(other => leads(other, spot))
}

// `leads` as a number, which is larger for a rider who is farther ahead. `leads` is the rule, but
// the proofs of the sort also need it to be an order, in which leading a leader means leading their
// followers. The prover knows that of numbers, and would have to multiply out fractions for
// `leads`.
internal spec fn standing(bike: Bike) -> Int {
  // A moment is under 2^87 and a position at most 2^61, so every finisher is above every position.
  finisher_bonus = 1 << 100

  // This is more than anyone's progress, so just those who have withdrawn are below 0.
  withdrawal_penalty = 2 * finisher_bonus

  progress = if bike.finish is some(crossing) {
    finisher_bonus - moment(crossing)
  } else {
    bike.position
  }

  if bike.has_withdrawn { progress - withdrawal_penalty } else { progress }
}

fn is_ahead(one: Bike, other: Bike) -> Bool {
  claim result == leads(one.spot(), other.spot())
  claim result == (standing(one) > standing(other))

  if one.has_withdrawn != other.has_withdrawn { return other.has_withdrawn }
  match (one.finish, other.finish) {
    (none, none) => one.position > other.position
    (some(mine), some(theirs)) => mine.is_before(theirs)
    (some(_), none) => true
    (none, some(_)) => false
  }
}

// An insertion sort. The order is kept from the last tick, and few riders pass in 10 ms, so this
// usually takes one comparison for each rider.
internal fn sort(edit order: [Size], bikes: [Bike]) {
  proved require every number in order { number < bikes.size }
  claim is_permutation(order, old order)
  claim is_in_order(order, bikes)

  for next in 1..order.size {
    var at = next
    while at > 0 and is_ahead(bikes[order[at]], bikes[order[at - 1]]) {
      invariant is_permutation(order, old order)

      // Everyone up to `next` is in order, except that the rider at `at` may belong farther up.
      invariant every j in 0..=next {
        every i in 0..j {
          j == at or standing(bikes[order[i]]) >= standing(bikes[order[j]])
        }
      }

      order.swap(at, at - 1)
      at -= 1
    }
  }
}

// The order has to list level riders one way or the other, but their places mustn't depend on it.
internal fn assign_places(edit places: [Int], order: [Size], bikes: [Bike]) {
  proved require places.size == bikes.size and order.size == bikes.size
  proved require lists_everyone(order) and is_in_order(order, bikes)
  claim every number, spot in spots(bikes) { places[number] == place_among(spot, spots(bikes)) }
  claim every j in 0..order.size {
    every i in 0..j { places[order[i]] <= places[order[j]] }
  }

  var place = 1
  for rank, number in order {
    invariant 1 <= place <= max(rank, 1)
    invariant rank == 0 or places[order[rank - 1]] == place
    invariant every i in 0..rank {
      places[order[i]] == place_among(spots(bikes)[order[i]], spots(bikes))
    }

    proof place_follows_rank(order, bikes, rank)
    if rank > 0 and is_ahead(bikes[order[rank - 1]], bikes[number]) { place = rank + 1 }
    places[number] = place
  }
}

internal spec fn is_in_order(order: [Size], bikes: [Bike]) -> Bool {
  (every number in order { number < bikes.size }) and every j in 0..order.size {
    every i in 0..j { standing(bikes[order[i]]) >= standing(bikes[order[j]]) }
  }
}
