// Why one pass down the sorted order gives the same answers as comparing every pair of riders.

part of pack

// A rider is either level with the one listed before them, or behind all who are listed earlier.
proof fn place_follows_rank(order: [Size], bikes: [Bike], rank: Int) {
  require order.size == bikes.size, lists_everyone(order), is_in_order(order, bikes)
  require 0 <= rank < order.size

  spec field = spots(bikes)
  spec mine = bikes[order[rank]].standing()
  spec is_level = rank > 0 and bikes[order[rank - 1]].standing() == mine
  claim place_among(field[order[rank]], field)
    == if is_level { place_among(field[order[rank - 1]], field) } else { rank + 1 }

  place_is_by_standing(bikes, order[rank])
  if is_level {
    place_is_by_standing(bikes, order[rank - 1])
  } else {
    spec sorted = order.map(number => bikes[number])
    reordering_keeps_items(bikes, order)
    prove sorted.count(other => other.standing() > mine)
      == bikes.count(other => other.standing() > mine)
    prove every i in 0..sorted.size { (sorted[i].standing() > mine) == (i < rank) }
    prove sorted[..rank].count(other => other.standing() > mine) == rank
    prove sorted[rank..].count(other => other.standing() > mine) == 0
    prove sorted.count(other => other.standing() > mine) == rank
  }
}

proof fn place_is_by_standing(bikes: [Bike], number: Size) {
  require number < bikes.size

  spec me = bikes[number]
  claim place_among(spots(bikes)[number], spots(bikes))
    == 1 + bikes.count(other => other.standing() > me.standing())

  prove every other in bikes {
    (other.standing() > me.standing())
      == leads(other.position, other.finish, me.position, me.finish)
  } by {
    standing_is_the_lead(other, me)
  }

  count_same(
    bikes,
    other => other.standing() > me.standing(),
    other => leads(other.position, other.finish, me.position, me.finish),
  )
}
