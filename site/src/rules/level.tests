import ./clues { Clues, Total }
import ./deduction { deduce }
import ./samples { arrow, at, hearsay, in_column, painted_sizes, pond_with }

test "each of the first twelve lessons has a solution, some given sizes and some totals" {
  puzzle = Level.lesson(each(1..=12)).puzzle()
  expect painted_sizes(puzzle.pond, puzzle.order.frogs) == puzzle.sizes
  expect 0 < puzzle.clues.givens.size < puzzle.sizes.size and not puzzle.clues.totals.is_empty()
}

test "the teaching ponds have the solutions that were worked out by hand" {
  expect Level.lesson(1).puzzle().sizes == [3, 3, 5, 3]
  expect Level.lesson(2).puzzle().sizes == [1, 5, 1, 3, 3]
  expect Level.lesson(3).puzzle().sizes == [1, 5, 3, 3]
  expect Level.lesson(4).puzzle().sizes == [5, 1, 3]
}

test "the lesson about circles can't be deduced without them" {
  puzzle = Level.lesson(4).puzzle()
  expect deduce(puzzle.pond, puzzle.clues, [:overlaps, :causes, :stops, :totals])
    == [[3, 5], [1, 3], [3]]
}

test "the two lessons about sightings are the ponds that the owner drew" {
  eyewitness = Level.lesson(13).puzzle()
  expect eyewitness.pond
    == pond_with(9, [at(1, 2), at(2, 5), at(3, 1), at(6, 5)], rocks: [at(6, 2)])
  expect eyewitness.clues
    == Clues { totals: [Total { line: in_column(3), water: 4 }], sightings: [arrow(3, 1)] }
  expect eyewitness.sizes == [1, 3, 3, 5]
  expect Level.lesson(14).puzzle() == hearsay() and hearsay().sizes == [3, 3, 3, 1, 1, 5]
}

test "a level is found again by its id" (level: Level) { expect Level.from_id(level.id()) == level }

test "other ids are refused" {
  expect Level.from_id(each("", "0", "15", "-1", "gentle", "gentle--1", "hard-5", "tricky-100000"))
    is none
}
