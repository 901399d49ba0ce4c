import random
import ./clues { Given, Total }
import ./samples { all_orders, arrow, in_column, in_row, painted_sizes, random_pond, rivals }

fn step_from(options: Options) -> Step? { next_step(rivals(), Clues {}, options, Skill.all) }

test "a size is ruled out if it would overlap a frog at its smallest" {
  expect step_from([[5], [1, 3]]) == Step { frog: 1, size: 3, reason: :overlap(0) }
}

test "a size is ruled out if nothing could stop the frog there" {
  step = next_step(rivals(), Clues {}, [[1], [3, 5]], [:stops])
  expect step == Step { frog: 1, size: 3, reason: :nothing_stops_it }
}

test "a size is ruled out if it would leave another frog with nothing to stop it" {
  expect step_from([[1], [3, 5]]) == Step { frog: 1, size: 3, reason: :strands(0) }
}

test "a size is ruled out if a total couldn't be met" {
  // Row 2 is dry only where a frog is 5 wide, and the second frog isn't.
  total = Total { line: in_row(2), water: 5 }
  step = next_step(rivals(), Clues { totals: [total] }, [[3, 5], [1, 3]], [:totals])
  expect step == Step { frog: 0, size: 3, reason: :water(total, [10]) }
}

test "two frogs can't have stopped each other" {
  expect step_from([[1, 3, 5], [1, 3, 5]]) == Step { frog: 0, size: 3, reason: :circle([1]) }
  expect deduce(rivals(), Clues {}, Skill.all) == [[1, 5], [1, 5]]
  expect deduce(rivals(), Clues {}, [:overlaps, :stops, :totals]) == [[1, 3, 5], [1, 3, 5]]
}

test "a frog that nothing could stop isn't said to be in a circle" {
  expect next_step(rivals(), Clues {}, [[1], [3, 5]], [:circles]) is none
}

test "no size that some order produces is ever ruled out" (seed: u32) {
  pond = random_pond(seed)
  var rng = random.new(seed)
  for order in all_orders(pond.frog_count()) {
    sizes = painted_sizes(pond, order.frogs)
    lines = [in_row(rng.below(pond.side)), in_column(rng.below(pond.side))]
    totals = lines.map(line => Total { line, water: open_water(pond, sizes, line) })
    options = deduce(pond, Clues { givens: [Given { frog: 0, size: sizes[0] }], totals }, Skill.all)
    for frog, size in sizes { expect options[frog].has(size) }
  }
}

test "a frog can't have been stopped by one that was seen to go later" {
  clues = Clues { sightings: [arrow(1, 0)] }
  expect next_step(rivals(), clues, [[1, 3, 5], [1, 3, 5]], [:sightings])
    == Step { frog: 1, size: 1, reason: :too_late([0], [arrow(1, 0)]) }
  expect deduce(rivals(), clues, Skill.all) == [[1], [5]]
}

test "a reason names its chains of sightings in order, and no other sighting" {
  sightings: List<Arrow> = [arrow(0, 4), arrow(1, 0), arrow(2, 1), arrow(2, 3), arrow(3, 0)]
  expect chains_to(sightings, 1, [4]) == [arrow(1, 0), arrow(0, 4)]
  expect chains_to(sightings, 2, [0, 1]) == [arrow(2, 1), arrow(1, 0)]
  expect chains_to(sightings, 2, [1, 3]) == [arrow(2, 1), arrow(2, 3)]
}

test "true sightings never rule out the sizes that were seen" (seed: u32) {
  pond = random_pond(seed)
  var rng = random.new(seed)
  for order in all_orders(pond.frog_count()) {
    pairs = List.filled_by(4, _ => arrow(rng.below(order.frogs.size), rng.below(order.frogs.size)))
    options =
      deduce(pond, Clues { sightings: pairs.filter(pair => pair.is_obeyed(order)) }, Skill.all)
    for frog, size in painted_sizes(pond, order.frogs) { expect options[frog].has(size) }
  }
}
