import ./puffing { puff }
import ./samples { all_orders, painted_sizes }

test "a wild pond has what its difficulty promises" {
  set_time_limit(120s)
  difficulty = each(Difficulty.gentle, :tricky, :fiendish)
  puzzle = wild_puzzle(difficulty, each(0..4))
  expect puzzle.pond.side == difficulty.side and puzzle.sizes.size == difficulty.frogs
  expect puzzle.clues.totals.size == difficulty.totals
  expect 2 <= puzzle.clues.givens.size <= difficulty.frogs / 3
  expect painted_sizes(puzzle.pond, puzzle.order.frogs) == puzzle.sizes
}

test "a seed always gives the same pond, and another seed gives another" {
  expect wild_puzzle(:gentle, 7) == wild_puzzle(:gentle, 7)
  expect wild_puzzle(:gentle, 7).pond != wild_puzzle(:gentle, 8).pond
}

test "trying all 720 orders of a gentle pond finds just its solution" {
  puzzle = wild_puzzle(:gentle, each(0..10))
  outcomes = Set.of(all_orders(6).map(order => puff(puzzle.pond, order)))
  expect outcomes.size > 1 and outcomes.has(puzzle.sizes)
  for sizes in outcomes {
    expect puzzle.clues.are_met(puzzle.pond, sizes) == (sizes == puzzle.sizes)
  }
}

test "no frog is left without a choice, as one once was for these seeds" {
  (difficulty, seed) = each((Difficulty.gentle, 21_193), (:tricky, 22_782), (:fiendish, 20_421))
  pond = wild_puzzle(difficulty, seed).pond
  expect pond.frogs().all(frog => pond.room(frog) > 1)
}
