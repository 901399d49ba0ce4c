import random
import ./rules/level { Level }
import ./rules/puzzle { Puzzle }

// The labels while some frogs have their right sizes, and the rest have some sizes crossed out.
fn perches_midway(puzzle: Puzzle, seed: u32) -> List<Perch> {
  var rng = random.new(seed), perches = List<Perch>()
  for frog, seat in puzzle.pond.seats {
    perches.push(
      if rng.chance(0.5) {
        perch_at(seat, puzzle.sizes[frog], 0)
      } else {
        perch_at(seat, 1, if rng.chance(0.5) { 0 } else { puzzle.pond.room(frog) / 2 })
      }
    )
  }

  perches
}

// Takes a point of a route back to the drawing, as the arrow's transform does.
fn as_drawn(point: Point, from: Point, to: Point) -> Point {
  (cos, sin) = ((to.x - from.x) / distance(from, to), (to.y - from.y) / distance(from, to))
  Point { x: from.x + point.x * cos - point.y * sin, y: from.y + point.x * sin + point.y * cos }
}

test "no label covers the head or the eye of an arrow between any two frogs" (
  level: Level,
  seed: u32,
) {
  set_time_limit(120s)
  puzzle = level.puzzle()
  perches = perches_midway(puzzle, seed)
  labels = perches.flat_map(perch => perch.labels)
  for perch in perches {
    from = perch.center
    for end in perches.filter(other => other != perch) {
      to = end.center
      (plain, seen) = (route_for(perch, end, labels, false), route_for(perch, end, labels, true))
      eye = seen.eye else panic("the sighting has no eye")
      for mark in [plain.behind_tip(8.0), seen.behind_tip(8.0), eye] {
        expect labels.all(
          disc => distance(as_drawn(mark, from, to), disc.center) > disc.radius + 7.0
        )
      }
    }
  }
}

test "an arrow starts beyond its own frog's labels, and keeps its head" (level: Level, seed: u32) {
  set_time_limit(120s)
  perches = perches_midway(level.puzzle(), seed)
  labels = perches.flat_map(perch => perch.labels)
  for from in perches {
    for to in perches.filter(other => other != from) {
      route = route_for(from, to, labels, false)
      whole = route_for(Perch { ..from, labels: [] }, to, labels, false)
      trimmed = whole.starting_beyond(in_frame(from.labels, from.center, to.center))
      expect trimmed.tip == whole.tip
        and distance(trimmed.behind_tip(8.0), whole.behind_tip(8.0)) < 0.01
      expect distance(route.tail, route.tip) >= 13.0
      for step in 0..=20 {
        point = as_drawn(route.point_at(F64(step) / 20.0), from.center, to.center)
        expect from.labels.all(disc => distance(point, disc.center) > disc.radius - 4.0)
      }
    }
  }
}

test "an arrow that has no length yet can still be drawn" {
  spot = Perch { center: Point { x: 60.0, y: 60.0 } }
  expect route_for(spot, spot, [], false).tip == Point { x: 17.0, y: -4.0 }
}

test "an arrow doesn't go under another frog's label in its last cell" (level: Level, seed: u32) {
  set_time_limit(120s)
  perches = perches_midway(level.puzzle(), seed)
  labels = perches.flat_map(perch => perch.labels)
  for from in perches {
    others = perches.filter(other => other != from)
    for to in others {
      route = route_for(from, to, labels, false)
      points = List.filled_by(41, step => route.point_at(F64(step) / 40.0))
      for point in points.filter(point => distance(point, route.tip) < 36.0) {
        spot = as_drawn(point, from.center, to.center)
        expect others.all(
          other => other.labels.all(disc => distance(spot, disc.center) > disc.radius - 1.0)
        )
      }
    }
  }
}

test "where labels cover every way in, an arrow still reaches its frog" {
  (from, to) =
    (perch_at(Cell { row: 0, column: 0 }, 1, 0), perch_at(Cell { row: 0, column: 9 }, 1, 0))
  route = route_for(from, to, [Disc { center: to.center, radius: 100.0 }], each(false, true))
  expect route.tip == Point { x: 9.0 * 40.0 - 16.0, y: -4.0 }
}
