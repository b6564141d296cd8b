test "a swap is suggested from the margin up, and not below it" {
  points: List<List<Points>> = [[10, 100], [100, 10]]
  expect improve(points, 180) == Improvement { order: [1, 0], gain: 180, unsettled: [] }
  expect improve(points, 181) is none
}

test "three arguments can rotate" {
  expect improve([[0, 0, 90], [90, 0, 0], [0, 90, 0]], 1)
    == Improvement { order: [2, 0, 1], gain: 270, unsettled: [] }
}

test "the best order isn't the one that takes the best pair first" {
  expect improve([[0, 100, 90], [0, 90, 0], [50, 0, 0]], 1)
    == Improvement { order: [2, 1, 0], gain: 140, unsettled: [] }
}

test "a tie, a single argument and no arguments give no suggestion" {
  expect improve([[70, 70], [70, 70]], 1) is none
  expect improve([[0]], 1) is none
  expect improve([], 1) is none
}

test "an argument is unsettled by a tie that takes three moves, but not by a slot that it can't have" {
  expect improve([[0, 9, 9, 9], [9, 0, 9, 0], [9, 9, 0, 0], [0, 0, 0, 9]], 1)?.unsettled
    == [0, 1, 2]
  expect improve([[0, 9], [9, 9]], 1)?.unsettled == []
}

test "the check on the solver accepts a best order that takes it many rounds" {
  // Each slot would rather have the argument before its own, but the first can't give its own up.
  points: List<List<Points>> = List.filled_by(100, slot => {
    List.filled_by(100, argument => {
      Points(if argument == slot { 140 } else if argument + 1 == slot { 141 } else { 0 })
    })
  })

  expect improve(points, 1) is none
}

fn all_orders(count: Size) -> List<List<Size>> {
  if count == 0 { return [[]] }
  var orders = List<List<Size>>()
  for shorter in all_orders(count - 1) {
    for at in 0..count {
      var order = copy shorter
      order.insert(at, count - 1)
      orders.push(order)
    }
  }

  orders
}

// Returns an order's points, and how many arguments it leaves where they were.
fn rank(points: [List<Points>], order: [Size]) -> (Int, Int) {
  var total = 0, unmoved = 0
  for slot, argument in order {
    total += points[slot][argument]
    if argument == slot { unmoved += 1 }
  }

  (total, unmoved)
}

// With few values, ties and near ties are common.
table Level | points: Points {
  nothing   | 0
  least     | 1
  half      | 75
  nearly    | 149
  most      | 150
}

type Count = Int where 0 <= it <= 6

test "it agrees with trying every order" (levels: [Level; 36], count: Count, threshold: u8) {
  points = List.filled_by(count, slot => levels[slot * 6..][..count].map(level => level.points))
  margin = Int(threshold) + 1
  best = all_orders(count).map(order => rank(points, order)).max() else panic("there's an order")
  gain = best.0 - rank(points, List.filled_by(count, slot => Size(slot))).0

  if improve(points, margin) is some(better) {
    expect all_orders(count).has(better.order) and rank(points, better.order) == best
    expect better.gain == gain and gain >= margin

    ties = all_orders(count).filter(order => rank(points, order).0 == best.0)
    expect better.unsettled == better.order.sorted().filter(argument => {
      ties.any(order => order.find(argument) != better.order.find(argument))
    })
  } else {
    expect gain < margin
  }
}
