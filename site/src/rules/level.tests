import ./deduction { deduce }
import ./samples { painted_sizes }

test "every lesson has a solution, some given sizes and some totals" {
  puzzle = Level.lesson(each(1..=12)).puzzle()
  expect painted_sizes(puzzle.pond, puzzle.order.frogs) == puzzle.sizes
  expect 0 < puzzle.clues.givens.size < puzzle.sizes.size and not puzzle.clues.totals.is_empty()
}

test "the teaching ponds have the solutions that were worked out by hand" {
  expect Level.lesson(1).puzzle().sizes == [3, 3, 5, 3]
  expect Level.lesson(2).puzzle().sizes == [1, 5, 1, 3, 3]
  expect Level.lesson(3).puzzle().sizes == [1, 5, 3, 3]
  expect Level.lesson(4).puzzle().sizes == [5, 1, 3]
}

test "the lesson about circles can't be deduced without them" {
  puzzle = Level.lesson(4).puzzle()
  expect deduce(puzzle.pond, puzzle.clues, [:overlaps, :causes, :stops, :totals])
    == [[3, 5], [1, 3], [3]]
}

test "a level is found again by its id" (level: Level) { expect Level.from_id(level.id()) == level }

test "other ids are refused" {
  expect Level.from_id(each("", "0", "13", "-1", "gentle", "gentle--1", "hard-5", "tricky-100000"))
    is none
}
