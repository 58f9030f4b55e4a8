// Why a search outward from a rider finds the same shelter as adding up the whole field's.

part of pack

// Nobody who is listed at or after a rider shelters them.
proof fn only_earlier_ranks_shelter(order: [Size], bikes: [Bike], rank: Int) {
  require order.size == bikes.size, lists_everyone(order), is_in_order(order, bikes)
  require 0 <= rank < order.size, finishers_are_in_front(bikes)

  spec me = bikes[order[rank]]
  claim shelter_among(spots(bikes)[order[rank]], spots(bikes))
    == if me.has_withdrawn { 0 } else { min(400, total_shelter(order[..rank], me, bikes)) }

  if me.has_withdrawn { return }
  spec sorted = order.map(number => bikes[number])
  reordering_keeps_items(bikes, order)
  permutation_sum(sorted, bikes, other => shelter_from(other.spot(), me.position))
  prove total_shelter(order, me, bikes)
    == bikes.sum(other => shelter_from(other.spot(), me.position))
  prove every i in rank..order.size { shelter_from(bikes[order[i]].spot(), me.position) == 0 }

  prove total_shelter(order, me, bikes) == total_shelter(order[..rank], me, bikes)
}

// The search outward can stop at the first rider who has finished or is out of range.
proof fn shelter_of_nearest(ahead: [Size], rank: Int, follower: Bike, bikes: [Bike]) {
  require is_in_order(ahead, bikes), 0 <= rank < ahead.size
  require every number in ahead { not bikes[number].has_withdrawn }

  spec other = bikes[ahead[rank]]
  spec so_far = total_shelter(ahead[rank..], follower, bikes)
  claim so_far
    == total_shelter(ahead[rank + 1..], follower, bikes)
      + shelter_from(other.spot(), follower.position)
  claim total_shelter(ahead, follower, bikes) >= so_far
  claim if other.finish is not none or other.position - follower.position >= shelter_range {
    total_shelter(ahead, follower, bikes) == total_shelter(ahead[rank + 1..], follower, bikes)
  }
}
