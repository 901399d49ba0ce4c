import random
import ./rules/level { Level }
import ./rules/puzzle { Puzzle }

// The labels while some frogs have their right sizes, and the rest have some sizes crossed out.
fn perches_midway(puzzle: Puzzle, seed: u32) -> List<Perch> {
  var rng = random.new(seed), perches = List<Perch>()
  for frog, seat in puzzle.pond.seats {
    perches.push(
      if rng.chance(0.5) {
        perch_at(seat, puzzle.sizes[frog], 0)
      } else {
        perch_at(seat, 1, if rng.chance(0.5) { 0 } else { puzzle.pond.room(frog) / 2 })
      }
    )
  }

  perches
}

// Takes a point of a route back to the drawing, as the arrow's transform does.
fn in_drawing(point: Point, from: Point, to: Point) -> Point {
  (cos, sin) = ((to.x - from.x) / distance(from, to), (to.y - from.y) / distance(from, to))
  Point { x: from.x + point.x * cos - point.y * sin, y: from.y + point.x * sin + point.y * cos }
}

test "no label covers the head or the eye of an arrow between any two frogs" (
  level: Level,
  seed: u32,
) {
  set_time_limit(120s)
  puzzle = level.puzzle()
  perches = perches_midway(puzzle, seed)
  labels = perches.flat_map(perch => perch.labels)
  for perch in perches {
    from = perch.center
    for to in puzzle.pond.seats.map(center_of).filter(other => other != from) {
      (plain, seen) = (route_for(perch, to, labels, false), route_for(perch, to, labels, true))
      eye = seen.eye else panic("the sighting has no eye")
      for mark in [plain.behind_tip(8.0), seen.behind_tip(8.0), eye] {
        expect labels.all(
          disc => distance(in_drawing(mark, from, to), disc.center) > disc.radius + 7.0
        )
      }
    }
  }
}

test "an arrow starts beyond its own frog's labels, and keeps its head" (level: Level, seed: u32) {
  set_time_limit(120s)
  perches = perches_midway(level.puzzle(), seed)
  labels = perches.flat_map(perch => perch.labels)
  for from in perches {
    for to in perches.map(perch => perch.center).filter(other => other != from.center) {
      route = route_for(from, to, labels, false)
      whole = route_for(Perch { ..from, labels: [] }, to, labels, false)
      expect route.tip == whole.tip
        and distance(route.behind_tip(8.0), whole.behind_tip(8.0)) < 0.01
      expect distance(route.tail, route.tip) >= 13.0
      for step in 0..=20 {
        point = in_drawing(route.point_at(F64(step) / 20.0), from.center, to)
        expect from.labels.all(disc => distance(point, disc.center) > disc.radius - 4.0)
      }
    }
  }
}

test "an arrow that has no length yet can still be drawn" {
  spot = Point { x: 60.0, y: 60.0 }
  expect route_for(Perch { center: spot, labels: [] }, spot, [], false).tip
    == Point { x: 17.0, y: -4.0 }
}
