import ./samples { at, in_column, in_row }

const sample = """
  . . . . #
  . 3 . . . =2
  . . . . .
  . . . ? .
  . . . . .
  - - - - 4
  """

test "a sketch gives the pond, the clues and the solution" {
  puzzle = read_sketch(sample) else panic("it wasn't read")
  expect puzzle.pond.side == 5 and puzzle.pond.rocks == [at(0, 4)]
  expect puzzle.pond.seats == [at(1, 1), at(3, 3)]
  expect puzzle.clues.givens == [Given { frog: 0, size: 3 }]
  expect puzzle.clues.totals
    == [Total { line: in_row(1), water: 2 }, Total { line: in_column(4), water: 4 }]
  expect puzzle.sizes == [3, 1]
}

test "a malformed sketch is refused" {
  expect read_sketch("") is none
  expect read_sketch(sample.replace("3", each("2", "x", ""))) is none
  expect read_sketch(sample.replace("=2", "=")) is none
}
