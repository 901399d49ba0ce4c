// Makes a gentle, tricky or fiendish pond, whose only clues are given sizes and totals.
//
// Links and saved work rely on what this picks, as wild.stet explains.
import random { Rng }
import ./clues { Clues, Given }
import ./difficulty { Difficulty, has_its_clues, suits }
import ./drafting { Scene, lively_scene, richest, telling_totals }
import ./puzzle { Puzzle }

const draft_count = 8
const fewest_givens = 2

pub spec fn is_unwatched(puzzle: Puzzle) -> Bool { puzzle.clues.sightings.is_empty() }

// The richest of a few drafts, each from a scene of its own.
pub fn unwatched_puzzle(edit rng: Rng, difficulty: Difficulty) -> Puzzle {
  claim suits(result.pond, difficulty)
    and has_its_clues(result, difficulty)
    and is_unwatched(result)

  var drafts = List<Puzzle>()
  while drafts.size < draft_count {
    scene = lively_scene(edit rng, difficulty)
    if hide_sizes(scene, edit rng, difficulty) is some(draft) { drafts.push(draft) }
  }

  richest(drafts)
}

// Picks some totals, and then hides each size that can be deduced without being given.
fn hide_sizes(scene: Scene, edit rng: Rng, difficulty: Difficulty) -> Puzzle? {
  claim if result is some(puzzle) {
    puzzle.pond == scene.pond and has_its_clues(puzzle, difficulty) and is_unwatched(puzzle)
  }

  totals = telling_totals(scene)
  if totals.size < difficulty.totals { return none }
  var clues = Clues {
    givens: scene.pond.frogs().map(frog => Given { frog, size: scene.sizes[frog] }),
    totals: rng.sample(totals, difficulty.totals),
  }

  for hidden in rng.sample(scene.pond.frogs(), difficulty.frogs) {
    if clues.givens.size == fewest_givens { break }
    fewer = Clues { ..clues, givens: clues.givens.filter(given => given.frog != hidden) }
    if Puzzle.of(scene.pond, fewer) is not none { clues = fewer }
  }

  if clues.givens.size > max(fewest_givens, difficulty.frogs / 3) { return none }
  Puzzle.of(scene.pond, clues)
}
