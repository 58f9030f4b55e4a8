// Why one pass down the sorted order gives the same answers as comparing every pair of riders.

part of pack

// A rider is either level with the one listed before them, or behind all who are listed earlier.
proof fn place_follows_rank(order: [Size], bikes: [Bike], rank: Int) {
  require order.size == bikes.size, lists_everyone(order), is_in_order(order, bikes)
  require 0 <= rank < order.size

  spec field = spots(bikes)
  spec mine = bikes[order[rank]].standing()
  spec is_level = rank > 0 and bikes[order[rank - 1]].standing() == mine
  claim place_among(field[order[rank]], field)
    == if is_level { place_among(field[order[rank - 1]], field) } else { rank + 1 }

  place_is_by_standing(bikes, order[rank])
  if is_level {
    place_is_by_standing(bikes, order[rank - 1])
  } else {
    spec sorted = order.map(number => bikes[number])
    reordering_keeps_items(bikes, order)
    prove every i in 0..sorted.size { (sorted[i].standing() > mine) == (i < rank) }
    prove sorted[..rank].count(other => other.standing() > mine) == rank
    prove sorted[rank..].count(other => other.standing() > mine) == 0
  }
}

proof fn place_is_by_standing(bikes: [Bike], number: Size) {
  require number < bikes.size

  spec me = bikes[number]
  claim place_among(spots(bikes)[number], spots(bikes))
    == 1 + bikes.count(other => other.standing() > me.standing())

  prove every other in bikes {
    (other.standing() > me.standing()) == leads(other.spot(), me.spot())
  } by {
    standing_is_the_lead(other, me)
  }
}

internal proof fn a_better_place_is_the_lead(bikes: [Bike], a: Size, b: Size) {
  require a < bikes.size, b < bikes.size

  spec field = spots(bikes)
  claim (place_among(field[a], field) < place_among(field[b], field)) == leads(field[a], field[b])

  standing_is_the_lead(bikes[a], bikes[b])
  place_is_by_standing(bikes, a)
  place_is_by_standing(bikes, b)
  fewer_are_above_the_higher(bikes, bikes[a].standing(), bikes[b].standing())
  fewer_are_above_the_higher(bikes, bikes[b].standing(), bikes[a].standing())
}

proof fn fewer_are_above_the_higher(bikes: [Bike], high: Int, low: Int) {
  spec above_high = bikes.count(bike => bike.standing() > high)
  spec above_low = bikes.count(bike => bike.standing() > low)
  claim if high >= low { above_high <= above_low }
  claim if high > low and any bike in bikes { bike.standing() == high } { above_high < above_low }

  if bikes.size > 0 {
    fewer_are_above_the_higher(bikes[..bikes.size - 1], high, low)
  }
}

// Nobody who is listed at or after a rider shelters them.
proof fn only_earlier_ranks_shelter(order: [Size], bikes: [Bike], rank: Int) {
  require order.size == bikes.size, lists_everyone(order), is_in_order(order, bikes)
  require 0 <= rank < order.size, finishers_are_in_front(bikes)

  spec me = bikes[order[rank]]
  claim shelter_among(spots(bikes)[order[rank]], spots(bikes))
    == if me.has_withdrawn { 0 } else { min(400, total_shelter(order[..rank], me, bikes)) }

  if me.has_withdrawn { return }
  spec sorted = order.map(number => bikes[number])
  reordering_keeps_items(bikes, order)
  permutation_sum(sorted, bikes, other => shelter_from(other.spot(), me.position))
  prove total_shelter(order, me, bikes)
    == bikes.sum(other => shelter_from(other.spot(), me.position))
  prove every i in rank..order.size { shelter_from(bikes[order[i]].spot(), me.position) == 0 }

  prove total_shelter(order, me, bikes) == total_shelter(order[..rank], me, bikes)
}

// The search outward can stop at the first rider who has finished or is out of range.
proof fn shelter_of_nearest(ahead: [Size], rank: Int, follower: Bike, bikes: [Bike]) {
  require is_in_order(ahead, bikes), 0 <= rank < ahead.size
  require every number in ahead { not bikes[number].has_withdrawn }

  spec other = bikes[ahead[rank]]
  spec so_far = total_shelter(ahead[rank..], follower, bikes)
  claim so_far
    == total_shelter(ahead[rank + 1..], follower, bikes)
      + shelter_from(other.spot(), follower.position)
  claim total_shelter(ahead, follower, bikes) >= so_far
  claim if other.finish is not none or other.position - follower.position >= shelter_range {
    total_shelter(ahead, follower, bikes) == total_shelter(ahead[rank + 1..], follower, bikes)
  }
}
