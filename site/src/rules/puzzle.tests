import random
import ./clues { Given, Total }
import ./samples { all_orders, arrow, in_row, painted_sizes, random_pond, rivals }

fn sizes_for(clues: Clues) -> List<FrogSize>? { Puzzle.of(rivals(), clues)?.sizes }

test "clues with one solution make a puzzle" {
  expect sizes_for(Clues { givens: [Given { frog: 0, size: 1 }] }) is some([1, 5])
}

test "clues with two solutions don't" {
  expect sizes_for(Clues { totals: [Total { line: in_row(2), water: 5 }] }) is none
}

test "nor do clues that can't be met" {
  givens: List<Given> = [Given { frog: 0, size: 1 }]
  expect sizes_for(Clues { givens, totals: [Total { line: in_row(0), water: 9 }] }) is none
}

test "nor do sizes that fit snugly, but that no order produces" {
  expect sizes_for(Clues { givens: [Given { frog: 0, size: 3 }, Given { frog: 1, size: 3 }] })
    is none
}

test "a sighting can settle which of two solutions it is" {
  puzzle = Puzzle.of(rivals(), Clues { sightings: [arrow(1, 0)] }) else panic("it wasn't settled")
  expect puzzle.sizes == [1, 5] and puzzle.order.frogs == [1, 0]
}

test "sightings that no order obeys, or that go against a given size, make no puzzle" {
  expect sizes_for(Clues { sightings: [arrow(0, 1), arrow(1, 0)] }) is none
  expect sizes_for(Clues { givens: [Given { frog: 0, size: 1 }], sightings: [arrow(0, 1)] }) is none
}

test "nor does a sighting that isn't needed" {
  expect sizes_for(Clues { givens: [Given { frog: 0, size: 1 }], sightings: [arrow(1, 0)] }) is none
}

test "the search finds other sizes just when some order leads to them" (seed: u32) {
  pond = random_pond(seed)
  var rng = random.new(seed)
  orders = all_orders(pond.frog_count())
  seen = orders[rng.below(orders.size)]
  pairs = List.filled_by(6, _ => arrow(rng.below(seen.frogs.size), rng.below(seen.frogs.size)))
  clues = Clues { sightings: pairs.filter(pair => pair.is_obeyed(seen)) }
  sizes = painted_sizes(pond, seen.frogs)
  obedient = orders.filter(order => clues.sightings.all(sighting => sighting.is_obeyed(order)))
  expect finds_other_sizes(pond, clues, deduce(pond, clues, Skill.all), sizes)
    == obedient.any(order => painted_sizes(pond, order.frogs) != sizes)
}
