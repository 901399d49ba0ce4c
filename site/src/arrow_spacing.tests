import random
import ./arrow_route { perch_at }
import ./layout { Point }
import ./pointing { Patch, ends_at }
import ./rules/level { Level, Seed }
import ./rules/puzzle { Puzzle }
import ./rules/samples { arrow }

// The size at which a frog is drawn, and how many sizes float above it.
data Look { size: Int = 1, floating: Int = 0 }

// Each frog is waiting, or has some of its sizes floating above it, or has a size, right or wrong.
fn any_looks(puzzle: Puzzle, seed: Int) -> List<Look> {
  var rng = random.new(seed), looks = List<Look>()
  for frog in puzzle.pond.frogs() {
    reach = puzzle.pond.room(frog) / 2
    looks.push(match rng.below(3) {
      0 => Look {}
      1 => Look { floating: reach }
      else => Look { size: 1 + 2 * rng.below(reach + 1) }
    })
  }

  looks
}

fn any_perches(puzzle: Puzzle, seed: Int) -> List<Perch> {
  looks = any_looks(puzzle, seed)
  List.filled_by(
    looks.size,
    frog => perch_at(puzzle.pond.seats[frog], looks[frog].size, looks[frog].floating),
  )
}

fn apart(a: Point, b: Point) -> F64 { (a.x - b.x).hypot(a.y - b.y) }

// The point that's so far ahead of `from` on the way to `to`, and so far to the side.
fn offset(from: Point, to: Point, ahead: F64, aside: F64) -> Point {
  (cos, sin) = ((to.x - from.x) / apart(from, to), (to.y - from.y) / apart(from, to))
  Point { x: from.x + ahead * cos - aside * sin, y: from.y + ahead * sin + aside * cos }
}

// Points of an arrow as arrow_art.stet draws it, worked out without its footprint.
data Drawn { head: List<Point>, shaft: List<Point> }

fn drawn(perches: [Perch], which: Arrow, route: Route) -> Drawn {
  (from, to) = (perches[which.from].center, perches[which.to].center)
  Route { tail, control, tip, .. } = route
  head = [(0.0, 0.0), (6.5, 3.5), (6.5, -3.5), (13.0, 7.0), (13.0, -7.0), (10.0, 0.0)].map(
    ((back, aside)) => offset(tip, control, back, aside)
  )
  shaft = List.filled_by(101, step => {
    (gone, left) = (F64(step) / 100.0, 1.0 - F64(step) / 100.0)
    Point {
      x: left * left * tail.x + 2.0 * left * gone * control.x + gone * gone * tip.x,
      y: left * left * tail.y + 2.0 * left * gone * control.y + gone * gone * tip.y,
    }
  })

  Drawn {
    head: head.map(point => offset(from, to, point.x, point.y)),
    shaft: shaft.map(point => offset(from, to, point.x, point.y)),
  }
}

// A shaft reaches 3 from its line, and a head's edge 0.7.
fn are_heads_clear(perches: [Perch], arrows: [Arrow], routes: [Route]) -> Bool {
  all = List.filled_by(arrows.size, at => drawn(perches, arrows[at], routes[at]))
  all.all(one => all.all(other => {
    one == other
      or one.head.all(corner => (other.head + other.shaft).all(point => apart(corner, point) > 3.7))
  }))
}

test "the sightings stay apart in pond 14 and watched 99999, however the frogs are marked" {
  set_time_limit(120s)
  puzzle = each(Level.lesson(14), Level.wild(:watched, 99999)).puzzle()
  sightings = puzzle.clues.sightings
  for seed in 0..300 {
    perches = any_perches(puzzle, seed)
    expect are_heads_clear(perches, sightings, routes_for(perches, [], sightings))
  }
}

test "they do in watched 16916 and 18986, where heads crowd round a frog that's waiting" {
  set_time_limit(120s)
  puzzle = Level.wild(:watched, each(16916, 18986)).puzzle()
  sightings = puzzle.clues.sightings
  for seed in 0..40 {
    perches = any_perches(puzzle, seed)
    expect are_heads_clear(perches, sightings, routes_for(perches, [], sightings))
  }
}

test "they do in other watched ponds, where no label covers a head or an eye" (
  pond: Seed,
  seed: u32,
) {
  set_time_limit(120s)
  puzzle = Level.wild(:watched, pond).puzzle()
  (perches, sightings) = (any_perches(puzzle, seed), puzzle.clues.sightings)
  routes = routes_for(perches, [], sightings)
  expect are_heads_clear(perches, sightings, routes)
  for at, seen in sightings {
    (from, to) = (perches[seen.from].center, perches[seen.to].center)
    eye = routes[at].eye else panic("the sighting has no eye")
    for mark in [routes[at].behind_tip(8.0), eye].map(point => offset(from, to, point.x, point.y)) {
      expect perches
        .flat_map(perch => perch.labels)
        .all(disc => apart(mark, disc.center) > disc.radius + 7.0)
    }
  }
}

test "an arrow that's drawn against a sighting isn't hidden by it, and doesn't move it" {
  puzzle = Level.lesson(14).puzzle()
  (perches, sightings) =
    (puzzle.pond.seats.map(seat => perch_at(seat, 1, 0)), puzzle.clues.sightings)
  at = each(0, 1)
  against = arrow(sightings[at].to, sightings[at].from)
  routes = routes_for(perches, [against], sightings)
  expect routes[1..] == routes_for(perches, [], sightings)
  expect are_heads_clear(perches, [against, sightings[at]], [routes[0], routes[1 + at]])
}

test "sightings that have room keep their usual routes" {
  perches = Level.lesson(14).puzzle().pond.seats.map(seat => perch_at(seat, 1, 0))
  (labels, sightings) = (perches.flat_map(perch => perch.labels), [arrow(1, 2), arrow(2, 0)])
  expect routes_for(perches, [], sightings)
    == sightings.map(seen => route_for(perches[seen.from], perches[seen.to], labels, true))
}

fn every_arrow(puzzle: Puzzle) -> List<Arrow> {
  frogs = puzzle.pond.frogs()
  frogs.flat_map(from => frogs.filter(to => to != from).map(to => arrow(from, to)))
}

test "whatever is marked, every sighting and every arrow that can be drawn ends at its own frog" (
  level: Level,
  seed: u32,
) {
  set_time_limit(120s)
  puzzle = level.puzzle()
  (arrows, sightings) = (every_arrow(puzzle), puzzle.clues.sightings)
  (looks, perches) = (any_looks(puzzle, seed), any_perches(puzzle, seed))
  routes = routes_for(perches, arrows, sightings)
  for at, which in arrows + sightings {
    (from, to, look) = (perches[which.from].center, perches[which.to].center, looks[which.to])
    tip = offset(from, to, routes[at].tip.x, routes[at].tip.y)
    behind = offset(from, to, routes[at].control.x, routes[at].control.y)

    // These are the body and the pill that board.stet draws.
    half = F64(20 * look.size) - 1.5
    square = Patch { middle: to, half_width: half, half_height: half }
    pill = Patch {
      middle: Point { ..to, y: to.y - 25.5 },
      half_width: F64(5 * look.floating + 4),
      half_height: 7.5,
    }

    degrees = (tip.y - behind.y).atan2(tip.x - behind.x).to_degrees()
    expect ends_at(tip, degrees, square, if look.floating > 0 { pill } else { none })
  }
}

test "two arrows between the same frogs bow apart, even if the first had to change sides" {
  puzzle = Level.lesson(12).puzzle()
  (arrows, perches) = (every_arrow(puzzle), any_perches(puzzle, each(0..3)))
  routes = routes_for(perches, arrows, [])
  expect routes.any(route => route.bow == :right)
  for at, which in arrows {
    opposite = arrows.find(arrow(which.to, which.from)) else panic("it isn't drawn")
    expect routes[at].bow == routes[opposite].bow
  }
}
