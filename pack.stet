// The riders as a group: who is ahead of whom, and who is sheltered.

part proofs/pack

import ./bike { Bike, Spot, leads, spots, standing_is_the_lead }
import ./reordering { lists_everyone, reordering_keeps_items }
import ./road { Shelter, max_shelter }
import ./slipstream { shelter_at, shelter_range, slipstream }

internal type Pack {
  // Bike numbers, from the leader back.
  internal readonly order: List<Size>,
  // By bike number, from 1. Riders who are exactly level share a place.
  internal readonly places: List<Int>,
  // By bike number.
  internal readonly shelters: List<Shelter>,
}
  claim @places.size == @order.size and @shelters.size == @order.size
  claim lists_everyone(@order)

internal fn Pack.level(size: Size) -> Pack {
  claim result.order.size == size
  claim every place in result.places { place == 1 }
  claim every shelter in result.shelters { shelter == 0 }

  Pack {
    order: List.filled_by(size, number => number),
    places: List.filled(size, 1),
    shelters: List.filled(size, Shelter(0)),
  }
}

internal fn Pack.update(edit self, bikes: [Bike]) {
  proved require bikes.size == @order.size
  proved require finishers_are_in_front(bikes)
  claim @order.size == bikes.size
  claim @describes(spots(bikes))

  sort(edit @order, bikes)
  assign_places(edit @places, @order, bikes)

  // Those who have withdrawn get no shelter. They're listed last, so they give none either.
  for rank, number in @order {
    invariant every done in @order[..rank] {
      @shelters[done] == shelter_among(spots(bikes)[done], spots(bikes))
    }

    proof only_earlier_ranks_shelter(@order, bikes, rank)
    bike = bikes[number]
    @shelters[number] = if bike.has_withdrawn {
      0
    } else {
      shelter_behind(@order[..rank], bike, bikes)
    }
  }
}

// An insertion sort. The order is kept from the last tick, and few riders pass in 10 ms, so this
// usually takes one comparison for each rider.
fn sort(edit order: [Size], bikes: [Bike]) {
  proved require every number in order { number < bikes.size }
  claim is_permutation(order, old order)
  claim is_in_order(order, bikes)

  for next in 1..order.size {
    var at = next
    while at > 0 and bikes[order[at]].is_ahead_of(bikes[order[at - 1]]) {
      invariant is_permutation(order, old order)

      // Everyone up to `next` is in order, except that the rider at `at` may belong farther up.
      invariant every j in 0..=next {
        every i in 0..j {
          j == at or bikes[order[i]].standing() >= bikes[order[j]].standing()
        }
      }

      order.swap(at, at - 1)
      at -= 1
    }
  }
}

// The order has to list level riders one way or the other, but their places mustn't depend on it.
fn assign_places(edit places: [Int], order: [Size], bikes: [Bike]) {
  proved require places.size == bikes.size and order.size == bikes.size
  proved require lists_everyone(order) and is_in_order(order, bikes)
  claim every number, spot in spots(bikes) { places[number] == place_among(spot, spots(bikes)) }
  claim every j in 0..order.size {
    every i in 0..j { places[order[i]] <= places[order[j]] }
  }

  var place = 1
  for rank, number in order {
    invariant 1 <= place <= max(rank, 1)
    invariant rank == 0 or places[order[rank - 1]] == place
    invariant every i in 0..rank {
      places[order[i]] == place_among(spots(bikes)[order[i]], spots(bikes))
    }

    invariant every j in 0..rank {
      every i in 0..j { places[order[i]] <= places[order[j]] }
    }

    proof place_follows_rank(order, bikes, rank)
    if rank > 0 and bikes[order[rank - 1]].is_ahead_of(bikes[number]) { place = rank + 1 }
    places[number] = place
  }
}

// Adds up the slipstreams of the riders in `ahead`, which is in order, from the nearest outward.
fn shelter_behind(ahead: [Size], follower: Bike, bikes: [Bike]) -> Shelter {
  proved require is_in_order(ahead, bikes)
  proved require every number in ahead { not bikes[number].has_withdrawn }
  claim result == min(400, total_shelter(ahead, follower, bikes))

  var total: Shelter = 0
  for rank, number in reverse ahead {
    // The total so far is from the nearest riders, with none left out.
    invariant total == total_shelter(ahead[rank..], follower, bikes)

    proof shelter_of_nearest(ahead, rank, follower, bikes)

    // Finishers have left the road, and everyone ahead of a finisher is one too.
    gap = bikes[number].position - follower.position
    if bikes[number].finish is not none or gap >= shelter_range { break }
    if total + slipstream(gap) >= max_shelter { return max_shelter }
    total += slipstream(gap)
  }

  total
}

// Whether the pack is up to date, for riders who are at these spots.
internal spec fn Pack.describes(self, field: [Spot]) -> Bool {
  field.size == @order.size
    and (every number, spot in field { @places[number] == place_among(spot, field) })
    and (every number, spot in field { @shelters[number] == shelter_among(spot, field) })
    and every j in 0..@order.size {
      every i in 0..j { @places[@order[i]] <= @places[@order[j]] }
    }
}

internal spec fn place_among(spot: Spot, field: [Spot]) -> Int {
  1 + field.count(other => leads(other, spot))
}

internal spec fn shelter_among(spot: Spot, field: [Spot]) -> Int {
  if not spot.is_racing() { return 0 }
  min(400, field.sum(other => shelter_from(other, spot.position)))
}

// What one rider gives to whoever is at `follower`. Those who have finished or withdrawn have
// left the road.
pub spec fn shelter_from(giver: Spot, follower: Int) -> Int {
  claim result >= 0

  if giver.is_racing() { shelter_at(giver.position - follower) } else { 0 }
}

spec fn total_shelter(numbers: [Size], follower: Bike, bikes: [Bike]) -> Int {
  require every number in numbers { number < bikes.size }

  numbers.sum(number => shelter_from(bikes[number].spot(), follower.position))
}

spec fn is_in_order(order: [Size], bikes: [Bike]) -> Bool {
  (every number in order { number < bikes.size }) and every j in 0..order.size {
    every i in 0..j { bikes[order[i]].standing() >= bikes[order[j]].standing() }
  }
}

spec fn finishers_are_in_front(bikes: [Bike]) -> Bool {
  every finisher in bikes {
    finisher.finish is none or every other in bikes { other.position <= finisher.position }
  }
}
