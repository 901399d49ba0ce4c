// Makes new puzzles, of two kinds. watched.stet and unwatched.stet each tell how theirs is made,
// from the steps in drafting.stet. None of it has to be trusted, since `Puzzle.of` is the judge.
//
// Links and saved work rely on each seed giving the pond that it always has. Almost any change in
// those files or in the deductions would alter some, so run slow/every_wild_pond.sh after one.
import random
import ./difficulty { Difficulty, has_its_clues, suits }
import ./puzzle { Puzzle }
import ./unwatched { is_unwatched, unwatched_puzzle }
import ./watched { is_watched, watched_puzzle }

// The same seed always gives the same puzzle.
pub fn wild_puzzle(difficulty: Difficulty, seed: Int) -> Puzzle {
  claim suits(result.pond, difficulty) and has_its_clues(result, difficulty)
  claim if difficulty == :watched { is_watched(result) } else { is_unwatched(result) }

  var rng = random.stream(seed, Int(difficulty))
  match difficulty {
    :gentle | :tricky | :fiendish => unwatched_puzzle(edit rng, difficulty)
    :watched => watched_puzzle(edit rng)
  }
}
