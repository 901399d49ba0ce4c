// The steps that both kinds of wild pond share: setting a scene, finding its totals, and choosing
// between drafts. Links and saved work rely on what these pick, as wild.stet explains.
import random { Rng }
import ./clues { Total }
import ./deduction { Skill, first_options, next_step }
import ./difficulty { Difficulty, suits }
import ./order { Order }
import ./pond { Pond, Side }
import ./puffing { puff }
import ./puzzle { Puzzle }
import ./reasons { Reason }
import ./square { Cell, FrogSize }
import ./water { Direction, Line, open_water }

const nudges = 400

// A pond whose frogs have all puffed.
pub data Scene { pond: Pond, sizes: List<FrogSize> }

// Scatters the rocks and frogs, and then moves them one at a time while that makes a better scene.
pub fn lively_scene(edit rng: Rng, difficulty: Difficulty) -> Scene {
  claim suits(result.pond, difficulty)

  loop {
    var cells = scatter(edit rng, difficulty)
    var best = scene_of(cells, difficulty) else continue
    var best_score = liveliness(best)
    for _ in 0..nudges {
      var moved = copy cells
      moved[rng.below(cells.size)] = random_cell(edit rng, difficulty.side)
      scene = scene_of(moved, difficulty) else continue
      score = liveliness(scene)
      if score >= best_score { (cells, best, best_score) = (moved, scene, score) }
    }

    if best.pond.frogs().all(frog => is_playable(best.pond.room(frog))) { return best }
  }
}

// Leaves a clearing round the frog that goes first, since a giant would seldom turn up by chance.
fn scatter(edit rng: Rng, difficulty: Difficulty) -> List<Cell> {
  claim result.size == difficulty.most_rocks + difficulty.frogs

  reach = rng.between(2, (difficulty.side + 3) / 4)
  giant = random_cell(edit rng, difficulty.side, margin: reach)
  var cells = List<Cell>()
  while cells.size < difficulty.most_rocks + difficulty.frogs - 1 {
    cell = random_cell(edit rng, difficulty.side)
    if cell.distance_to(giant) > reach { cells.push(cell) }
  }

  cells.insert(difficulty.most_rocks, giant)
  cells
}

// A frog beside a bank could only be 1, so everything keeps off the edge.
fn random_cell(edit rng: Rng, side: Side, margin: Int = 1) -> Cell {
  last = side - 1 - margin
  Cell { row: rng.between(margin, last), column: rng.between(margin, last) }
}

// The rocks come first in `cells`, and then the frogs in the order that they puff. The pond lists
// them in reading order instead, so that their names give nothing away.
fn scene_of(cells: [Cell], difficulty: Difficulty) -> Scene? {
  claim if result is some(scene) {
    scene.pond.side == difficulty.side
      and scene.pond.frog_count() == cells.size - difficulty.most_rocks
  }

  turns = cells[difficulty.most_rocks..]
  seats = turns.sorted_by(seat => (seat.row, seat.column))
  pond = try Pond.of(difficulty.side, merged(cells[..difficulty.most_rocks]), seats)
  sizes = puff(pond, try Order.of(turns.filter_map(seat => seats.find(seat))))
  Scene { pond, sizes }
}

// Rocks that land on one cell become one rock. Refusing them would change the pond that a seed
// gives.
fn merged(rocks: [Cell]) -> List<Cell> {
  var distinct = List<Cell>()
  for rock in rocks {
    if not distinct.has(rock) { distinct.push(rock) }
  }

  distinct
}

// Frogs of one size count against a scene, or they would nearly all be 3 and could be guessed.
fn liveliness(scene: Scene) -> Int {
  Scene { pond, sizes } = scene
  sameness = sizes.sum(size => sizes.count(other => other == size))
  pond.frogs().sum(frog => interest(sizes[frog], pond.room(frog))) - 8 * sameness / sizes.size
}

// A frog should have a choice of sizes, each of which can be typed with one key.
fn is_playable(room: FrogSize) -> Bool { 3 <= room <= 9 }

// The best frogs are giants, or else had room for several sizes, grew, and were then stopped by
// another frog.
fn interest(size: FrogSize, room: FrogSize) -> Int {
  if not is_playable(room) { return -20 }
  if size >= 7 { return 4 * size }
  if 1 < size < room { room + 4 } else { room }
}

// The totals of the lines that several frogs might reach, but not too many to keep in mind.
pub fn telling_totals(scene: Scene) -> List<Total> {
  Scene { pond, sizes } = scene
  var totals = List<Total>()
  for direction in Direction.all {
    for index in 0..pond.side {
      line = Line { direction, index }
      in_reach = pond.frogs().count(frog => line.span(pond.body(frog, pond.room(frog))) > 0)
      if 2 <= in_reach <= 5 {
        totals.push(Total { line, water: open_water(pond, sizes, line) })
      }
    }
  }

  totals
}

pub fn richest(drafts: [Puzzle]) -> Puzzle {
  claim drafts.has(result)

  drafts.max_by(richness) else panic("there are no drafts")
}

// How much thought a puzzle takes, going by the steps that deduce it.
fn richness(puzzle: Puzzle) -> Int {
  (pond, clues) = (puzzle.pond, puzzle.clues)
  var options = pond.frogs().map(frog => first_options(pond, clues, frog)), total = 0
  while next_step(pond, clues, options, Skill.all) is some(step) {
    total += effort(step.reason)
    options[step.frog].retain(size => size != step.size)
  }

  total
}

table effort(reason: Reason) -> Int {
  :overlap(_) or :nothing_stops_it or :strands(_) => 1
  :water(_, _)                                    => 2
  :circle(_) or :too_late(_, _)                   => 3
}
