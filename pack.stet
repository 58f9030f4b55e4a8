// The riders as a group: who is ahead of whom, and who is sheltered.

import ./bike { Bike }
import ./road { Shelter, max_shelter }
import ./slipstream { shelter_range, slipstream }

internal type Pack {
  // Bike numbers, from the leader back.
  internal readonly order: List<Size>,
  // By bike number, from 1. Riders who are exactly level share a place.
  internal readonly places: List<Int>,
  // By bike number.
  internal readonly shelters: List<Shelter>,
}

internal fn Pack.level(size: Size) -> Pack {
  Pack {
    order: List.filled_by(size, number => number),
    places: List.filled(size, 1),
    shelters: List.filled(size, Shelter(0)),
  }
}

internal fn Pack.update(edit self, bikes: [Bike]) {
  sort(edit @order, bikes)
  assign_places(edit @places, @order, bikes)
  for rank, number in @order {
    @shelters[number] = shelter_behind(@order[..rank], bikes[number], bikes)
  }
}

// An insertion sort. The order is kept from the last tick, and few riders pass in 10 ms, so this
// usually takes one comparison for each rider.
fn sort(edit order: [Size], bikes: [Bike]) {
  for next in 1..order.size {
    var at = next
    while at > 0 and bikes[order[at]].is_ahead_of(bikes[order[at - 1]]) {
      order.swap(at, at - 1)
      at -= 1
    }
  }
}

// The order has to list level riders one way or the other, but their places mustn't depend on it.
fn assign_places(edit places: [Int], order: [Size], bikes: [Bike]) {
  var place = 1
  for rank, number in order {
    if rank > 0 and bikes[order[rank - 1]].is_ahead_of(bikes[number]) { place = rank + 1 }
    places[number] = place
  }
}

// Adds up the slipstreams of the riders in `ahead`, which is in order, from the nearest outward.
fn shelter_behind(ahead: [Size], follower: Bike, bikes: [Bike]) -> Shelter {
  var total: Shelter = 0
  for number in reverse ahead {
    // Finishers have left the road, and everyone ahead of a finisher is one too.
    gap = bikes[number].position - follower.position
    if bikes[number].finish is not none or gap >= shelter_range { break }
    if total + slipstream(gap) >= max_shelter { return max_shelter }
    total += slipstream(gap)
  }

  total
}
