// The difficulties of wild pond, and what a pond of each has to have.
import ./pond { Pond, Side }
import ./puzzle { Puzzle }

// A row's place picks its random numbers, so a new one has to go last.
pub table Difficulty | label: Str | side: Side | frogs: Size | most_rocks: Size | totals: Size {
  gentle             | "Gentle"   | 10         | 6           | 2                | 2
  tricky             | "Tricky"   | 13         | 9           | 2                | 3
  fiendish           | "Fiendish" | 15         | 13          | 3                | 4
  watched            | "Watched"  | 13         | 9           | 2                | 2
}

pub spec fn suits(pond: Pond, difficulty: Difficulty) -> Bool {
  pond.side == difficulty.side
    and pond.frog_count() == difficulty.frogs
    and every frog in 0..pond.frog_count() { 3 <= pond.room(frog) <= 9 }
}

pub spec fn has_its_clues(puzzle: Puzzle, difficulty: Difficulty) -> Bool {
  puzzle.clues.totals.size == difficulty.totals and puzzle.clues.givens.size <= difficulty.frogs / 3
}
