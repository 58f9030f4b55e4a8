// Why one pass down the sorted order gives the same places as comparing every pair of riders.

part of ranking

proof fn standing_is_the_lead(a: Bike, b: Bike) {
  claim (standing(a) > standing(b)) == leads(a.spot(), b.spot())

  prove is_ahead(a, b) == (standing(a) > standing(b))
}

// A rider is either level with the one listed before them, or behind all who are listed earlier.
proof fn place_follows_rank(order: [Size], bikes: [Bike], rank: Int) {
  require order.size == bikes.size, lists_everyone(order), is_in_order(order, bikes)
  require 0 <= rank < order.size

  spec field = spots(bikes)
  spec mine = standing(bikes[order[rank]])
  spec is_level = rank > 0 and standing(bikes[order[rank - 1]]) == mine
  claim place_among(field[order[rank]], field)
    == if is_level { place_among(field[order[rank - 1]], field) } else { rank + 1 }

  place_is_by_standing(bikes, order[rank])
  if is_level {
    place_is_by_standing(bikes, order[rank - 1])
  } else {
    spec sorted = order.map(number => bikes[number])
    reordering_keeps_items(bikes, order)
    prove every i in 0..sorted.size { (standing(sorted[i]) > mine) == (i < rank) }
    prove sorted[..rank].count(other => standing(other) > mine) == rank
    prove sorted[rank..].count(other => standing(other) > mine) == 0
  }
}

proof fn place_is_by_standing(bikes: [Bike], number: Size) {
  require number < bikes.size

  spec me = bikes[number]
  claim place_among(spots(bikes)[number], spots(bikes))
    == 1 + bikes.count(other => standing(other) > standing(me))

  prove every other in bikes {
    (standing(other) > standing(me)) == leads(other.spot(), me.spot())
  } by {
    standing_is_the_lead(other, me)
  }
}

internal proof fn a_better_place_is_the_lead(bikes: [Bike], a: Size, b: Size) {
  require a < bikes.size, b < bikes.size

  spec field = spots(bikes)
  claim (place_among(field[a], field) < place_among(field[b], field)) == leads(field[a], field[b])

  standing_is_the_lead(bikes[a], bikes[b])
  place_is_by_standing(bikes, a)
  place_is_by_standing(bikes, b)
}
