import ./arrow_geometry { Sizing, apart, on_pond, random_perches }
import ./label_layout { perch_at }
import ./layout { Point }
import ./rules/level { Level }
import ./rules/square { Cell }

test "no label covers the head or the eye of an arrow between any two frogs" (
  level: Level,
  seed: u32,
) {
  set_time_limit(120s)
  perches = random_perches(level.puzzle(), seed, sizing: each(Sizing.all))
  labels = perches.flat_map(perch => perch.labels)
  for from in perches {
    for to in perches.filter(other => other != from) {
      (plain, seen) = (route_for(from, to, labels, :arrow), route_for(from, to, labels, :sighting))
      eye = seen.eye else panic("the sighting has no eye")
      for mark in [plain.behind_tip(8.0), seen.behind_tip(8.0), eye] {
        expect labels.all(disc => apart(on_pond(mark, from, to), disc.center) > disc.radius + 7.0)
      }
    }
  }
}

test "an arrow starts beyond its own frog's labels, and keeps its head" (level: Level, seed: u32) {
  set_time_limit(120s)
  perches = random_perches(level.puzzle(), seed, sizing: each(Sizing.all))
  labels = perches.flat_map(perch => perch.labels)
  for from in perches {
    for to in perches.filter(other => other != from) {
      route = route_for(from, to, labels, :arrow)
      whole = route_for(Perch { ..from, labels: [] }, to, labels, :arrow)
      trimmed = starting_beyond(whole, whole.axis.along(from.labels))
      expect trimmed.tip == whole.tip
        and apart(trimmed.behind_tip(8.0), whole.behind_tip(8.0)) < 0.01
      expect apart(route.tail, route.tip) >= 13.0
      for step in 0..=20 {
        point = on_pond(route.point_at(F64(step) / 20.0), from, to)
        expect from.labels.all(disc => apart(point, disc.center) > disc.radius - 4.0)
      }
    }
  }
}

test "an arrow that has no length yet can still be drawn" {
  spot = Perch { center: Point { x: 60.0, y: 60.0 } }
  expect route_for(spot, spot, [], :arrow).tip == ArrowPoint { x: 17.0, y: -4.0 }
}

test "an arrow doesn't go under another frog's label in its last cell" (level: Level, seed: u32) {
  set_time_limit(120s)
  perches = random_perches(level.puzzle(), seed, sizing: each(Sizing.all))
  labels = perches.flat_map(perch => perch.labels)
  for from in perches {
    others = perches.filter(other => other != from)
    for to in others {
      route = route_for(from, to, labels, :arrow)
      points = List.filled_by(41, step => route.point_at(F64(step) / 40.0))
      for point in points.filter(point => apart(point, route.tip) < 36.0) {
        spot = on_pond(point, from, to)
        expect others.all(
          other => other.labels.all(disc => apart(spot, disc.center) > disc.radius - 1.0)
        )
      }
    }
  }
}

test "where labels cover every way in, an arrow still reaches its frog" {
  (from, to) =
    (perch_at(Cell { row: 0, column: 0 }, 1, 0), perch_at(Cell { row: 0, column: 9 }, 1, 0))
  route = route_for(from, to, [Disc { center: to.center, radius: 100.0 }], each(Kind.all))
  expect route.tip == ArrowPoint { x: 9.0 * 40.0 - 16.0, y: -4.0 }
}
