import ./samples { at, in_column, in_row, pond_with }

//  a a a . .
//  a A a . #
//  a a a . .
//  . . . . .
//  . . . B .
fn sample() -> Pond { pond_with(5, [at(1, 1), at(4, 3)], rocks: [at(1, 4)]) }

test "open water leaves out rocks and frogs" {
  expect List.filled_by(5, row => open_water(sample(), [3, 1], in_row(row))) == [2, 1, 2, 5, 4]
  expect List.filled_by(5, column => open_water(sample(), [3, 1], in_column(column)))
    == [2, 2, 2, 4, 4]
}

test "a cell under two frogs is counted once" {
  expect open_water(pond_with(7, [at(1, 1), at(1, 3)]), [3, 3], in_row(0)) == 2
}

test "sizes have to meet every clue" {
  givens: List<Given> = [Given { frog: 0, size: 3 }]
  totals: List<Total> = [Total { line: in_row(0), water: 2 }]
  expect Clues { givens, totals }.are_met(sample(), [3, 1])
  expect not Clues { givens }.are_met(sample(), [1, 1])
  expect not Clues { totals }.are_met(sample(), [1, 1])
}
