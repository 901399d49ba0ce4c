import ./clues { Given, Total }
import ./samples { arrow, at, in_row, pond_with }

fn rivals() -> Pond { pond_with(10, [at(4, 3), at(4, 6)]) }

fn sizes_for(clues: Clues) -> List<FrogSize>? { Puzzle.of(rivals(), clues)?.sizes }

test "clues with one solution make a puzzle" {
  expect sizes_for(Clues { givens: [Given { frog: 0, size: 1 }] }) is some([1, 5])
}

test "clues with two solutions don't" {
  expect sizes_for(Clues { totals: [Total { line: in_row(2), water: 5 }] }) is none
}

test "nor do clues that can't be met" {
  givens: List<Given> = [Given { frog: 0, size: 1 }]
  expect sizes_for(Clues { givens, totals: [Total { line: in_row(0), water: 9 }] }) is none
}

test "nor do sizes that fit snugly, but that no order produces" {
  expect sizes_for(Clues { givens: [Given { frog: 0, size: 3 }, Given { frog: 1, size: 3 }] })
    is none
}

test "a sighting can settle which of two solutions it is" {
  puzzle = Puzzle.of(rivals(), Clues { sightings: [arrow(1, 0)] }) else panic("it wasn't settled")
  expect puzzle.sizes == [1, 5] and puzzle.order.frogs == [1, 0]
}

test "sightings that no order obeys, or that go against a given size, make no puzzle" {
  expect sizes_for(Clues { sightings: [arrow(0, 1), arrow(1, 0)] }) is none
  expect sizes_for(Clues { givens: [Given { frog: 0, size: 1 }], sightings: [arrow(0, 1)] }) is none
}
