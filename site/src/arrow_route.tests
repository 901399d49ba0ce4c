import random
import ./rules/level { Level }
import ./rules/puzzle { Puzzle }

// The labels while some frogs have their right sizes, and the rest have some sizes crossed out.
fn labels_midway(puzzle: Puzzle, seed: u32) -> List<Disc> {
  var rng = random.new(seed), labels = List<Disc>()
  for frog, seat in puzzle.pond.seats {
    labels += if rng.chance(0.5) {
      label_discs(seat, puzzle.sizes[frog], 0)
    } else {
      label_discs(seat, 1, if rng.chance(0.5) { 0 } else { puzzle.pond.room(frog) / 2 })
    }
  }

  labels
}

// Takes a point of a route back to the drawing, as the arrow's transform does.
fn in_drawing(point: Point, from: Point, to: Point) -> Point {
  (cos, sin) = ((to.x - from.x) / distance(from, to), (to.y - from.y) / distance(from, to))
  Point { x: from.x + point.x * cos - point.y * sin, y: from.y + point.x * sin + point.y * cos }
}

test "no label covers the head or the eye of an arrow between any two frogs" (
  level: Level,
  seed: u32,
) {
  set_time_limit(120s)
  puzzle = level.puzzle()
  labels = labels_midway(puzzle, seed)
  centers = puzzle.pond.seats.map(center_of)
  for from in centers {
    for to in centers.filter(other => other != from) {
      (plain, seen) = (route_for(from, to, labels, false), route_for(from, to, labels, true))
      for mark in [plain.behind_tip(8.0), seen.behind_tip(8.0), seen.point_at(seen.eye_at)] {
        expect labels.all(
          disc => distance(in_drawing(mark, from, to), disc.center) > disc.radius + 7.0
        )
      }
    }
  }
}

test "an arrow that has no length yet can still be drawn" {
  spot = Point { x: 60.0, y: 60.0 }
  expect route_for(spot, spot, [], false).tip == Point { x: 17.0, y: -4.0 }
}
