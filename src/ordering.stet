// Finds the order of a call's arguments that scores the most. It knows nothing about names.
//
// A slot is a parameter that the call fills, and argument i is the one that's written in slot i.
// `points[slot][argument]` is how well that argument would fit that slot, and `order[slot]` is the
// argument that an order puts there.
part proofs/ordering

import graph { Graph }

pub const max_points = 150

pub type Points = Int where 0 <= it <= max_points
pub type Margin = Int where it >= 1, "must be at least 1"

pub data Improvement {
  order: List<Size>,
  gain: Int,
  unsettled: List<Size>,  // The arguments that an equally good order puts elsewhere, as written.
}

// How many more points the arguments score in an order's slots than where they're written.
pub spec fn gain_of(points: [List<Points>], order: [Size]) -> Int {
  range_list(0, order.size)
    .sum(slot => points[slot][order[slot]] - points[order[slot]][order[slot]])
}

// What two arguments gain by trading places.
pub spec fn swap_gain(points: [List<Points>], first: Int, second: Int) -> Int {
  points[first][second] + points[second][first] - points[first][first] - points[second][second]
}

// Whether a list names each of a call's arguments once.
pub spec fn is_order(order: [Size], count: Int) -> Bool {
  order.size == count and is_permutation(order, range_list(0, count))
}

// Whether each argument is already in a slot where it fits best.
pub spec fn is_best_as_written(points: [List<Points>]) -> Bool {
  every row in points {
    every argument, fit in row { fit <= (points.get(argument)?.get(argument) else 0) }
  }
}

// Returns the best order, if it beats the one that's written by the margin.
pub fn improve(points: [List<Points>], margin: Margin) -> Improvement? {
  require points.all(row => row.size == points.size)
  claim if result is some(better) { better.order.size == points.size }
  claim if result is some(better) { is_permutation(better.order, range_list(0, points.size)) }
  claim if result is some(better) {
    better.gain == gain_of(points, better.order) and better.gain >= margin
  }

  claim if is_best_as_written(points) { result is none }

  // No order gains more than the result, and one that gains the margin is never missed.
  claim every other: List<Size> {
    if is_order(other, points.size) { gain_of(points, other) <= (result?.gain else margin - 1) }
  }

  claim every first in 0..points.size {
    every second in 0..points.size {
      if swap_gain(points, first, second) >= margin { result is not none }
    }
  }

  order = best_order(points)
  prices = prices_for(points, order)
  prove every other: List<Size> {
    if is_order(other, points.size) { gain_of(points, other) <= gain_of(points, order) }
  } by {
    priced_order_is_best(points, order, prices, other)
  }

  prove every first in 0..points.size {
    every second in 0..points.size { swap_gain(points, first, second) <= gain_of(points, order) }
  } by {
    priced_order_beats_swap(points, order, prices, first, second)
  }

  var gain = 0
  for slot, argument in order { gain += points[slot][argument] - points[argument][argument] }
  if gain < margin { return none }
  Improvement { order, gain, unsettled: unsettled_in(order, points, prices) }
}

// Of the orders with the most points, returns one that moves the fewest arguments.
fn best_order(points: [List<Points>]) -> List<Size> {
  claim result.size == points.size
  claim is_permutation(result, range_list(0, points.size))

  // A point outweighs moving every argument, so moves only break ties.
  count = points.size
  var costs = List<u32>()
  for slot, row in points {
    for argument, fit in row {
      costs.push(u32((max_points - fit) * (count + 1) + if argument == slot { 0 } else { 1 }))
    }
  }

  // The solver's answer is reached by swaps, so that no argument can be lost or repeated.
  var order = List<Size>()
  for slot in 0..count { order.push(slot) }
  for slot, chosen in graph.min_cost_assignment(count, count, costs) {
    argument = chosen else panic("a square table leaves no slot empty")
    order.swap(slot, order.find(Int(argument)) else panic("the solver chose an unknown argument"))
  }

  order
}

// Whether no slot would rather have another argument than its own, once it has paid the price.
spec fn is_content(points: [List<Points>], order: [Size], prices: [Int], slot: Int) -> Bool {
  every argument in 0..points.size {
    points[slot][argument] - prices[argument] <= points[slot][order[slot]] - prices[order[slot]]
  }
}

// Checks the solver, which isn't proved. It raises the arguments' prices until each slot is content
// with its own, and such prices exist only if no order scores more.
fn prices_for(points: [List<Points>], order: [Size]) -> List<Int> {
  require order.size == points.size and points.all(row => row.size == points.size)
  require order.all(argument => argument < points.size)
  claim result.size == points.size
  claim every slot in 0..points.size { is_content(points, order, result, slot) }

  var prices = List.filled(points.size, 0)
  for _ in 0..=points.size {
    var is_raised = false
    for slot, row in points {
      invariant is_raised or every done in 0..slot { is_content(points, order, prices, done) }

      surplus = row[order[slot]] - prices[order[slot]]
      for argument, fit in row {
        if fit - prices[argument] > surplus {
          prices[argument] = fit - surplus
          is_raised = true
        }
      }
    }

    if not is_raised { return prices }
  }

  panic("the solver missed a better order")
}

// At those prices, the best orders are just the ones that give each slot an argument that it likes
// as much as its own. So an argument has another place if a ring of slots could each take the next
// one's.
fn unsettled_in(order: [Size], points: [List<Points>], prices: [Int]) -> List<Size> {
  takes = Graph.filled_by(order.size, (edit edges, slot) => {
    surplus = points[slot][order[slot]] - prices[order[slot]]
    for holder, argument in order {
      if holder != slot and points[slot][argument] - prices[argument] == surplus {
        edges.add(holder)
      }
    }
  })

  rings = takes.strongly_connected_components()
  var unsettled = List<Size>()
  for slot, argument in order {
    if takes.is_on_cycle(rings, slot) { unsettled.push(argument) }
  }

  unsettled.sorted()
}
