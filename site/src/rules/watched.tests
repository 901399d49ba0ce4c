import ./level { Seed }
import ./samples { painted_sizes }
import ./wild { wild_puzzle }

// Every set of sizes that some order produces while obeying the sightings. Orders that have led to
// the same sizes so far go on alike, so one stands for them all.
fn outcomes(pond: Pond, sightings: [Arrow]) -> List<List<FrogSize>> {
  var starts: List<List<Size>> = [[]]
  for _ in pond.frogs() {
    var longer = Map<List<(Size, FrogSize)>, List<Size>>()
    for start in starts {
      for frog in pond.frogs().filter(frog => not start.has(frog)) {
        if sightings.any(sighting => sighting.to == frog and not start.has(sighting.from)) {
          continue
        }

        gone = start + [frog]
        order =
          Order.of(gone + pond.frogs().filter(other => not gone.has(other))) else panic("lost")
        sizes = puff(pond, order)
        longer[gone.sorted().map(other => (other, sizes[other]))] = gone
      }
    }

    starts = longer.values()
  }

  starts.map(order => painted_sizes(pond, order))
}

test "trying every order of a watched pond finds one solution, and more without any sighting" {
  set_time_limit(120s)
  puzzle = wild_puzzle(:watched, each(0, 1, 2, 3, 4, 5, 6, 99_999))
  (pond, clues) = (puzzle.pond, puzzle.clues)
  expect outcomes(pond, clues.sightings).filter(sizes => clues.are_met(pond, sizes))
    == [puzzle.sizes]
  for sighting in clues.sightings {
    fewer = clues.sightings.filter(other => other != sighting)
    expect outcomes(pond, fewer).count(sizes => clues.are_met(pond, sizes)) > 1
  }
}

test "a watched pond has the clues that it promises, and biggest first doesn't win" (seed: Seed) {
  set_time_limit(120s)
  puzzle = wild_puzzle(:watched, seed)
  expect puzzle.pond.side == 13 and puzzle.sizes.size == 9 and puzzle.pond.rocks.size <= 2
  expect puzzle.clues.totals.size == 2 and puzzle.clues.givens.size <= 2
  expect 2 <= puzzle.clues.sightings.size <= 4
  expect painted_sizes(puzzle.pond, biggest_first(puzzle.sizes).frogs) != puzzle.sizes
}
