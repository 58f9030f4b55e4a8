// For proofs: what it means to list every bike once, and that totals don't depend on the order.

internal spec fn lists_everyone(order: [Size]) -> Bool {
  (every number in order { number < order.size })
    and (every number in 0..order.size { order.has(number) })
    and every j in 0..order.size {
      every i in 0..j { order[i] != order[j] }
    }
}

// Taking the items in an order that lists everyone neither loses nor repeats one.
internal proof fn reordering_keeps_items<T: Exact>(items: [T], order: [Size]) {
  require order.size == items.size, lists_everyone(order)
  claim is_permutation(order.map(number => items[number]), items)

  spec listed = order.map(number => Int(number))
  spec all = range_list(0, items.size)
  prove every number in listed + all { listed.count_of(number) == all.count_of(number) } by {
    prove order.has(number)
    prove all[number] == number
  }

  permutation_map(listed, all, number => items[number.clamp(0, items.size - 1)])
}
