import ./arrow_geometry {
  Patch, Placing, apart, ends_at, facing, on_pond, random_looks, random_perches,
}
import ./label_layout { perch_at }
import ./layout { Point }
import ./rules/level { Level, Seed }
import ./rules/puzzle { Puzzle }
import ./rules/samples { arrow }

// Points of an arrow as arrow_art.stet draws it, worked out without its footprint.
data Drawn { head: List<Point>, shaft: List<Point> }

fn drawn(perches: [Perch], routed: RoutedArrow) -> Drawn {
  (from, to, route) = (perches[routed.arrow.from], perches[routed.arrow.to], routed.route)
  (tail, tip) = (on_pond(route.tail, from, to), on_pond(route.tip, from, to))
  control = on_pond(route.control, from, to)
  head = [(0.0, 0.0), (6.5, 3.5), (6.5, -3.5), (13.0, 7.0), (13.0, -7.0), (10.0, 0.0)].map(
    ((back, aside)) => facing(tip, control).as_drawn(back, aside)
  )
  shaft = List.filled_by(101, step => {
    (gone, left) = (F64(step) / 100.0, 1.0 - F64(step) / 100.0)
    Point {
      x: left * left * tail.x + 2.0 * left * gone * control.x + gone * gone * tip.x,
      y: left * left * tail.y + 2.0 * left * gone * control.y + gone * gone * tip.y,
    }
  })

  Drawn { head, shaft }
}

// A shaft reaches 3 from its line, and a head's edge 0.7.
fn are_heads_clear(perches: [Perch], routed: [RoutedArrow]) -> Bool {
  all = routed.map(one => drawn(perches, one))
  all.all(one => all.all(other => {
    one == other
      or one.head.all(corner => (other.head + other.shaft).all(point => apart(corner, point) > 3.7))
  }))
}

test "the sightings stay apart in pond 14 and watched 99999, however the frogs are marked" {
  set_time_limit(120s)
  puzzle = each(Level.lesson(14), Level.wild(:watched, 99999)).puzzle()
  sightings = puzzle.clues.sightings
  for seed in 0..300 {
    perches = random_perches(puzzle, seed)
    expect are_heads_clear(perches, route_all(perches, [], sightings))
  }
}

test "they do in watched 16916 and 18986, where heads crowd round a frog that's waiting" {
  set_time_limit(120s)
  puzzle = Level.wild(:watched, each(16916, 18986)).puzzle()
  sightings = puzzle.clues.sightings
  for seed in 0..40 {
    perches = random_perches(puzzle, seed)
    expect are_heads_clear(perches, route_all(perches, [], sightings))
  }
}

test "they do in other watched ponds, where no label covers a head or an eye" (
  pond: Seed,
  seed: u32,
) {
  set_time_limit(120s)
  puzzle = Level.wild(:watched, pond).puzzle()
  (perches, sightings) = (random_perches(puzzle, seed), puzzle.clues.sightings)
  routed = route_all(perches, [], sightings)
  expect are_heads_clear(perches, routed)
  for RoutedArrow { arrow: seen, route } in routed {
    (from, to) = (perches[seen.from], perches[seen.to])
    eye = route.eye else panic("the sighting has no eye")
    for mark in [route.behind_tip(8.0), eye].map(point => on_pond(point, from, to)) {
      expect perches
        .flat_map(perch => perch.labels)
        .all(disc => apart(mark, disc.center) > disc.radius + 7.0)
    }
  }
}

test "an arrow that's drawn against a sighting isn't hidden by it, and doesn't move it" {
  puzzle = Level.lesson(14).puzzle()
  (perches, sightings) =
    (puzzle.pond.seats.map(seat => perch_at(seat, 1, 0)), puzzle.clues.sightings)
  at = each(0, 1)
  against = arrow(sightings[at].to, sightings[at].from)
  routed = route_all(perches, [against], sightings)
  expect routed[1..] == route_all(perches, [], sightings)
  expect are_heads_clear(perches, [routed[0], routed[1 + at]])
}

test "sightings that have room keep their usual routes" {
  perches = Level.lesson(14).puzzle().pond.seats.map(seat => perch_at(seat, 1, 0))
  (labels, sightings) = (perches.flat_map(perch => perch.labels), [arrow(1, 2), arrow(2, 0)])
  expect route_all(perches, [], sightings).map(one => one.route)
    == sightings.map(seen => route_for(perches[seen.from], perches[seen.to], labels, :sighting))
}

fn every_arrow(puzzle: Puzzle) -> List<Arrow> {
  frogs = puzzle.pond.frogs()
  frogs.flat_map(from => frogs.filter(to => to != from).map(to => arrow(from, to)))
}

test "whatever is marked, every sighting and every arrow that can be drawn ends at its own frog" (
  level: Level,
  seed: u32,
) {
  set_time_limit(120s)
  puzzle = level.puzzle()
  (arrows, sightings) = (every_arrow(puzzle), puzzle.clues.sightings)
  (looks, perches) = (random_looks(puzzle, seed), random_perches(puzzle, seed))
  routed = route_all(perches, arrows, sightings)
  expect routed.map(one => one.arrow) == arrows + sightings
  for RoutedArrow { arrow: which, route } in routed {
    (from, to, look) = (perches[which.from], perches[which.to], looks[which.to])
    (tip, behind) = (on_pond(route.tip, from, to), on_pond(route.control, from, to))

    // These are the body and the pill that board.stet draws.
    half = F64(20 * look.size) - 1.5
    square = Patch { middle: to.center, half_width: half, half_height: half }
    pill = Patch {
      middle: Point { ..to.center, y: to.center.y - 25.5 },
      half_width: F64(5 * look.floating + 4),
      half_height: 7.5,
    }

    pointing = Placing { ..facing(behind, tip), origin: tip }
    expect ends_at(pointing, square, if look.floating > 0 { pill } else { none })
  }
}

test "two arrows between the same frogs bow apart, even if the first had to change sides" {
  puzzle = Level.lesson(12).puzzle()
  (arrows, perches) = (every_arrow(puzzle), random_perches(puzzle, each(0..3)))
  routed = route_all(perches, arrows, [])
  bows = Map.of(routed, one => (one.arrow, one.route.bow))
  expect bows.keys() == arrows and bows.values().has(:right)
  for which, bow in bows { expect bows.get(arrow(which.to, which.from)) == bow }
}
