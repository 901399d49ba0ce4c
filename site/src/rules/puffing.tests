import ./samples { all_orders, at, in_order, painted_sizes, pond_with, random_pond, rivals }

test "a frog that's alone swells to the nearest bank" {
  expect puff(pond_with(15, [at(7, 7)]), in_order([0])) == [15]
  expect puff(pond_with(7, [at(3, 5)]), in_order([0])) == [3]
  expect puff(pond_with(7, [at(0, 3)]), in_order([0])) == [1]
}

test "a rock stops a frog, even at a corner" {
  expect puff(pond_with(9, [at(4, 4)], rocks: [at(6, 6)]), in_order([0])) == [3]
}

test "whoever goes first takes the room, but never a waiting frog's own cell" {
  expect puff(rivals(), in_order([0, 1])) == [5, 1]
  expect puff(rivals(), in_order([1, 0])) == [1, 5]
}

test "a frog can't sit on a rock, on another frog or beyond a bank" {
  expect Pond.of(5, [at(1, 1)], [at(1, 1)]) is none
  expect Pond.of(5, [], [at(1, 1), at(1, 1)]) is none
  expect Pond.of(5, [], [at(1, 5)]) is none
}

test "a rock can't be on another rock or beyond a bank" {
  expect Pond.of(5, [at(1, 1), at(4, 4)], []) is not none
  expect Pond.of(5, [at(1, 1), at(4, 4), at(1, 1)], []) is none
  expect Pond.of(5, [each(at(1, 5), at(5, 1))], []) is none
}

test "a pond has no more frogs than there are names" {
  seats = List.filled_by(14, column => at(0, column))
  expect Pond.of(15, [], seats[..13]) is not none and Pond.of(15, [], seats) is none
}

test "an order gives every frog just one turn" {
  expect Order.of([2, 0, 1]) is not none and Order.of([]) is not none
  expect Order.of([0, 1, 1]) is none and Order.of([0, 1, 3]) is none
}

test "puffing agrees with painting cells, in every order" (seed: u32) {
  pond = random_pond(seed)
  for order in all_orders(pond.frog_count()) {
    expect puff(pond, order) == painted_sizes(pond, order.frogs)
  }
}
