// Picks the clues for a watched pond, whose sizes can't be found without reasoning about order.
//
// Links and saved work rely on what this picks, just as they do on wild.stet.
import random { Rng }
import ./arrows { Arrow, obeys_all }
import ./clues { Clues, Given, Total }
import ./deduction { Skill, deduce }
import ./order { Order }
import ./pond { Pond }
import ./puffing { puff }
import ./puzzle { Puzzle, fits_the_clues }
import ./square { FrogSize }
import ./water { Line, open_water }

pub spec fn is_watched(puzzle: Puzzle) -> Bool {
  puzzle.clues.givens.size <= 2
    and 2 <= puzzle.clues.sightings.size <= 4
    and puff(puzzle.pond, biggest_first(puzzle.sizes)) != puzzle.sizes
}

// Starts from all that the ox noticed of this order, and drops each sighting that deduction can do
// without.
pub fn watched_puzzle(pond: Pond, order: Order, lines: [Line], edit rng: Rng) -> Puzzle? {
  claim if result is some(puzzle) {
    puzzle.pond == pond and puzzle.clues.totals.size == lines.size and is_watched(puzzle)
  }

  sizes = puff(pond, order)
  if puff(pond, biggest_first(sizes)) == sizes { return none }
  totals = lines.map(line => Total { line, water: open_water(pond, sizes, line) })
  given_count = rng.between(0, 2)
  givens = rng.sample(pond.frogs(), given_count).map(frog => Given { frog, size: sizes[frog] })
  if is_deduced(pond, Clues { givens, totals }) { return none }
  noticed = noticed_sightings(pond, order, edit rng)
  var clues = Clues { givens, totals, sightings: noticed.sorted() }
  for sighting in rng.sample(noticed, noticed.size) {
    fewer = clues.without(sighting)
    if is_deduced(pond, fewer) { clues = fewer }
  }

  if not (2 <= clues.sightings.size <= 4) { return none }

  // So the puzzle's solution is the sizes that biggest first was tried on.
  prove fits_the_clues(pond, clues, order)
  Puzzle.of(pond, clues)
}

fn is_deduced(pond: Pond, clues: Clues) -> Bool {
  deduce(pond, clues, Skill.all).all(left => left.size == 1)
}

// The ox sees who went first of any two that wanted the same water. He sees it of a few other pairs
// too, which can only matter as the links of a chain.
fn noticed_sightings(pond: Pond, order: Order, edit rng: Rng) -> List<Arrow> {
  claim obeys_all(order, result)

  var noticed = List<Arrow>()
  for turn, from in order.frogs {
    for to in order.frogs[turn + 1..] {
      are_rivals = pond.room(from) + pond.room(to) > pond.shared_room(from, to)
      if are_rivals or rng.below(3) == 0 { noticed.push(Arrow { from, to }) }
    }
  }

  noticed
}

// Frogs of one size go in name order.
fn biggest_first(sizes: [FrogSize]) -> Order {
  claim result.frogs.size == sizes.size
  claim every turn in 1..sizes.size {
    (ahead, behind) = (result.frogs[turn - 1], result.frogs[turn])
    sizes[ahead] > sizes[behind] or (sizes[ahead] == sizes[behind] and ahead < behind)
  }

  frogs = List<Size>.filled_by(sizes.size, frog => frog)
  Order.of(frogs.sorted_by(frog => (-sizes[frog], frog))) else panic("a frog was lost")
}

expect biggest_first([3, 1, 5, 3]).frogs == [2, 0, 3, 1]
