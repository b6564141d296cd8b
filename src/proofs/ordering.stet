part of ordering

// Every order pays the same prices in all, so one that leaves each slot content scores the most.
proof fn priced_order_is_best(points: [List<Points>], order: [Size], prices: [Int], other: [Size]) {
  require is_order(order, points.size), is_order(other, points.size), prices.size == points.size
  require every row in points { row.size == points.size }
  require every slot in 0..points.size { is_content(points, order, prices, slot) }
  claim gain_of(points, other) <= gain_of(points, order)

  gain_with_prices(points, order, prices)
  gain_with_prices(points, other, prices)
  sum_le(
    range_list(0, points.size),
    slot => points[slot][other[slot]] - prices[other[slot]],
    slot => points[slot][order[slot]] - prices[order[slot]],
  )
}

proof fn priced_order_beats_swap(
  points: [List<Points>],
  order: [Size],
  prices: [Int],
  first: Size,
  second: Size,
) {
  require is_order(order, points.size), prices.size == points.size
  require every row in points { row.size == points.size }
  require every slot in 0..points.size { is_content(points, order, prices, slot) }
  require first < points.size, second < points.size, points.size <= 1 << 48
  claim swap_gain(points, first, second) <= gain_of(points, order)

  written = range_list(0, points.size).map(slot => Size(slot))
  swapped = written.with_item_at(first, second).with_item_at(second, first)
  prove written == range_list(0, points.size)
  prove is_order(swapped, points.size)
  prove gain_of(points, swapped) == swap_gain(points, first, second)
  priced_order_is_best(points, order, prices, swapped)
}

proof fn gain_with_prices(points: [List<Points>], order: [Size], prices: [Int]) {
  require is_order(order, points.size), prices.size == points.size
  require every row in points { row.size == points.size }
  claim gain_of(points, order)
    == range_list(0, points.size).sum(slot => points[slot][order[slot]] - prices[order[slot]])
      + range_list(0, points.size).sum(argument => prices[argument] - points[argument][argument])

  permutation_sum(
    order,
    range_list(0, points.size),
    argument => prices[argument] - points[argument][argument],
  )
}
