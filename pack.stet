// The riders as a group: who is ahead of whom, and who is sheltered.

part proofs/pack

import ./bike { Bike }
import ./ranking { Spot, assign_places, is_in_order, place_among, sort, spots }
import ./reordering { lists_everyone, reordering_keeps_items }
import ./road { Shelter, max_shelter }
import ./slipstream { shelter_at, shelter_range, slipstream }

internal type Pack {
  // Bike numbers, from the leader back.
  internal readonly order: List<Size>,
  // By bike number, from 1. Riders who are exactly level share a place.
  internal readonly places: List<Int>,
  // By bike number.
  internal readonly shelters: List<Shelter>,
}
  claim @places.size == @order.size and @shelters.size == @order.size
  claim lists_everyone(@order)

internal fn Pack.level(size: Size) -> Pack {
  claim result.order.size == size
  claim every place in result.places { place == 1 }
  claim every shelter in result.shelters { shelter == 0 }

  Pack {
    order: List.filled_by(size, number => number),
    places: List.filled(size, 1),
    shelters: List.filled(size, Shelter(0)),
  }
}

internal fn Pack.update(edit self, bikes: [Bike]) {
  proved require bikes.size == @order.size
  proved require finishers_are_in_front(bikes)
  claim @order.size == bikes.size
  claim @describes(spots(bikes))

  sort(edit @order, bikes)
  assign_places(edit @places, @order, bikes)

  // Those who have withdrawn get no shelter. They're listed last, so they give none either.
  for rank, number in @order {
    invariant every done in @order[..rank] {
      @shelters[done] == shelter_among(spots(bikes)[done], spots(bikes))
    }

    proof only_earlier_ranks_shelter(@order, bikes, rank)
    bike = bikes[number]
    @shelters[number] = if bike.has_withdrawn {
      0
    } else {
      shelter_behind(@order[..rank], bike, bikes)
    }
  }
}

// Adds up the slipstreams of the riders in `ahead`, which is in order, from the nearest outward.
fn shelter_behind(ahead: [Size], follower: Bike, bikes: [Bike]) -> Shelter {
  proved require is_in_order(ahead, bikes)
  proved require every number in ahead { not bikes[number].has_withdrawn }
  claim result == min(400, total_shelter(ahead, follower, bikes))

  var total: Shelter = 0
  for rank, number in reverse ahead {
    // The total so far is from the nearest riders, with none left out.
    invariant total == total_shelter(ahead[rank..], follower, bikes)

    // Wherever the search stops, the riders beyond can't change the answer.
    proof shelter_of_nearest(ahead, rank, follower, bikes)

    // Finishers have left the road, and everyone ahead of a finisher is one too.
    gap = bikes[number].position - follower.position
    if bikes[number].finish is not none or gap >= shelter_range { break }
    if total + slipstream(gap) >= max_shelter { return max_shelter }
    total += slipstream(gap)
  }

  total
}

// Whether the pack is up to date, for riders who are at these spots.
internal spec fn Pack.describes(self, field: [Spot]) -> Bool {
  field.size == @order.size
    and (every number, spot in field { @places[number] == place_among(spot, field) })
    and (every number, spot in field { @shelters[number] == shelter_among(spot, field) })
    and every j in 0..@order.size {
      every i in 0..j { @places[@order[i]] <= @places[@order[j]] }
    }
}

internal spec fn shelter_among(spot: Spot, field: [Spot]) -> Int {
  if not spot.is_racing() { return 0 }
  min(400, field.sum(other => shelter_from(other, spot.position)))
}

// What one rider gives to whoever is at `follower`. Those who have finished or withdrawn have
// left the road.
pub spec fn shelter_from(giver: Spot, follower: Int) -> Int {
  claim result >= 0

  if giver.is_racing() { shelter_at(giver.position - follower) } else { 0 }
}

spec fn total_shelter(numbers: [Size], follower: Bike, bikes: [Bike]) -> Int {
  require every number in numbers { number < bikes.size }

  numbers.sum(number => shelter_from(bikes[number].spot(), follower.position))
}

spec fn finishers_are_in_front(bikes: [Bike]) -> Bool {
  every finisher in bikes {
    finisher.finish is none or every other in bikes { other.position <= finisher.position }
  }
}
