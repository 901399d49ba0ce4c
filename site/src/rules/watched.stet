// Makes a watched pond, whose sizes can't be found without reasoning about order.
//
// Links and saved work rely on what this picks, as wild.stet explains.
import random { Rng }
import ./arrows { Arrow, obeys_all }
import ./clues { Clues, Given, Total }
import ./deduction { Skill, deduce }
import ./difficulty { Difficulty, has_its_clues, suits }
import ./drafting { Scene, lively_scene, richest, telling_totals }
import ./order { Order }
import ./pond { Pond }
import ./puffing { puff }
import ./puzzle { Puzzle, fits_the_clues }
import ./square { FrogSize }
import ./water { Line, open_water }

// A watched draft takes longer to find, and its pond should open as quickly as a fiendish one.
const draft_count = 2
const orders_to_watch = 16

pub spec fn is_watched(puzzle: Puzzle) -> Bool {
  puzzle.clues.givens.size <= 2
    and 2 <= puzzle.clues.sightings.size <= 4
    and puff(puzzle.pond, biggest_first(puzzle.sizes)) != puzzle.sizes
}

// The richest of a few drafts, each from a scene of its own.
pub fn watched_puzzle(edit rng: Rng) -> Puzzle {
  claim suits(result.pond, :watched) and has_its_clues(result, :watched) and is_watched(result)

  var drafts = List<Puzzle>()
  while drafts.size < draft_count {
    scene = lively_scene(edit rng, :watched)
    if watch(scene, edit rng) is some(draft) { drafts.push(draft) }
  }

  richest(drafts)
}

// Few orders make a watched pond, and another order costs much less to try than another scene. The
// largest frog always goes first, so that the scene keeps its giant.
fn watch(scene: Scene, edit rng: Rng) -> Puzzle? {
  claim if result is some(puzzle) {
    puzzle.pond == scene.pond and has_its_clues(puzzle, :watched) and is_watched(puzzle)
  }

  lines = telling_totals(scene).map(total => total.line)
  if lines.size < Difficulty.watched.totals { return none }
  giant = try scene.pond.frogs().max_by(frog => scene.sizes[frog])
  others = scene.pond.frogs().filter(frog => frog != giant)
  for _ in 0..orders_to_watch {
    order = Order.of([giant] + rng.sample(others, others.size)) else panic("a frog was lost")
    chosen = rng.sample(lines, Difficulty.watched.totals)
    if pick_clues(scene.pond, order, chosen, edit rng) is some(puzzle) { return puzzle }
  }

  none
}

// Starts from all that the ox noticed of this order, and drops each sighting that deduction can do
// without.
fn pick_clues(pond: Pond, order: Order, lines: [Line], edit rng: Rng) -> Puzzle? {
  claim if result is some(puzzle) {
    puzzle.pond == pond and puzzle.clues.totals.size == lines.size and is_watched(puzzle)
  }

  sizes = puff(pond, order)
  if puff(pond, biggest_first(sizes)) == sizes { return none }
  totals = lines.map(line => Total { line, water: open_water(pond, sizes, line) })
  given_count = rng.between(0, 2)
  givens = rng.sample(pond.frogs(), given_count).map(frog => Given { frog, size: sizes[frog] })
  if is_deduced(pond, Clues { givens, totals }) { return none }
  noticed = noticed_sightings(pond, order, edit rng)
  var clues = Clues { givens, totals, sightings: noticed.sorted() }
  for sighting in rng.sample(noticed, noticed.size) {
    fewer = clues.without(sighting)
    if is_deduced(pond, fewer) { clues = fewer }
  }

  if not (2 <= clues.sightings.size <= 4) { return none }

  // So the puzzle's solution is the sizes that biggest first was tried on.
  prove fits_the_clues(pond, clues, order)
  Puzzle.of(pond, clues)
}

fn is_deduced(pond: Pond, clues: Clues) -> Bool {
  deduce(pond, clues, Skill.all).all(left => left.size == 1)
}

// The ox sees who went first of any two that wanted the same water. He sees it of a few other pairs
// too, which can only matter as the links of a chain.
fn noticed_sightings(pond: Pond, order: Order, edit rng: Rng) -> List<Arrow> {
  claim obeys_all(order, result)

  var noticed = List<Arrow>()
  for turn, from in order.frogs {
    for to in order.frogs[turn + 1..] {
      are_rivals = pond.room(from) + pond.room(to) > pond.shared_room(from, to)
      if are_rivals or rng.below(3) == 0 { noticed.push(Arrow { from, to }) }
    }
  }

  noticed
}

// Frogs of one size go in name order.
fn biggest_first(sizes: [FrogSize]) -> Order {
  claim result.frogs.size == sizes.size
  claim every turn in 1..sizes.size {
    (ahead, behind) = (result.frogs[turn - 1], result.frogs[turn])
    sizes[ahead] > sizes[behind] or (sizes[ahead] == sizes[behind] and ahead < behind)
  }

  frogs = List<Size>.filled_by(sizes.size, frog => frog)
  Order.of(frogs.sorted_by(frog => (-sizes[frog], frog))) else panic("a frog was lost")
}

expect biggest_first([3, 1, 5, 3]).frogs == [2, 0, 3, 1]
