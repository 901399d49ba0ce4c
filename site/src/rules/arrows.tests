import ./samples { all_orders, arrow, in_order }

test "two routes to one frog aren't a circle" {
  expect circled([arrow(0, 1), arrow(0, 2), arrow(1, 3), arrow(2, 3)]).is_empty()
}

test "an arrow that only joins two circles isn't in either" {
  circles: List<Arrow> = [arrow(0, 1), arrow(1, 0), arrow(2, 3), arrow(3, 4), arrow(4, 2)]
  expect circled(circles + [arrow(1, 2)]) == circles
}

test "a frog waits only for those that have arrows to it" {
  expect follow_arrows(in_order([0, 1, 2, 3]), [arrow(2, 0)]).frogs == [1, 2, 0, 3]
}

type FewFrogs = Int where 0 <= it < 5

test "there's a circle just when no order obeys the arrows" (pairs: List<(FewFrogs, FewFrogs)>) {
  arrows = pairs.filter(((from, to)) => from != to).map(((from, to)) => arrow(from, to))
  obedient = all_orders(5).filter(order => arrows.all(drawn => drawn.is_obeyed(order)))
  in_circles = circled(arrows)
  expect in_circles.is_empty() == not obedient.is_empty()

  for order in obedient { expect follow_arrows(order, arrows) == order }
  followed = follow_arrows(in_order([3, 1, 4, 0, 2]), arrows)
  for drawn in arrows { expect drawn.is_obeyed(followed) or in_circles.has(drawn) }
}

// The claims don't cover a panic, such as follow_arrows's when it finds that no frog can go next.
test "every way of drawing arrows among four frogs has a line-up" {
  var possible = List<Arrow>()
  for from in 0..4 {
    for to in 0..4 {
      if from != to { possible.push(arrow(from, to)) }
    }
  }

  var without_circles = 0
  for choice in 0..1 << possible.size {
    var arrows = List<Arrow>()
    for bit, candidate in possible {
      if (choice >> bit) % 2 == 1 { arrows.push(candidate) }
    }

    followed = follow_arrows(in_order([2, 0, 3, 1]), arrows)
    if arrows.all(drawn => drawn.is_obeyed(followed)) { without_circles += 1 }
  }

  // That's the known number of acyclic directed graphs on four labeled points.
  expect without_circles == 543
}
