// The way that an arrow goes. The frogs' labels are drawn over it, so it keeps its head, and a
// sighting's eye, out from under them.
import ./layout { Point, center_of }
import ./rules/square { Cell }

// How far an arrow stops short of the center of a frog, if nothing is in the way.
const clearance = 16.0

// About how far a head or an eye reaches from its middle.
const mark_radius = 8.0

const head_length = 13.0

pub data Disc { center: Point, radius: F64 }

// A frog's center, and roughly what's covered by its size, its letter, and each of the sizes that
// float above it.
pub data Perch { center: Point, labels: List<Disc> }

pub fn perch_at(seat: Cell, size: Int, sizes_left: Int) -> Perch {
  Point { x, y } = center_of(seat)
  belly = Disc { center: Point { x, y: y + 8.7 * F64(size) }, radius: 6.8 * F64(size) }
  letter = if size > 1 { Point { x, y } } else { Point { x: x + 16.0, y: y + 15.0 } }
  floating = List.filled_by(sizes_left, at => Disc {
    center: Point { x: x + F64(10 * at - 5 * (sizes_left - 1)), y: y - 25.5 },
    radius: 7.5,
  })

  Perch { center: Point { x, y }, labels: [belly, Disc { center: letter, radius: 9.0 }] + floating }
}

// A curve, in a frame whose x axis runs from the first frog to the second.
pub data Route { tail: Point, control: Point, tip: Point, eye: Point? = none }

// The straightest and longest route that's clear, or the plain one if none is.
pub fn route_for(from: Perch, to: Point, labels: [Disc], has_eye: Bool) -> Route {
  length = distance(from.center, to)
  (discs, own) = (in_frame(labels, from.center, to), in_frame(from.labels, from.center, to))
  for swerve in [0.0, 10.0, 20.0, 30.0, 40.0] {
    var reach = length - clearance
    while reach >= clearance + 24.0 {
      route = curve(reach, swerve)
      reach -= 4.0
      if is_covered(route.behind_tip(mark_radius), discs) { continue }
      if not has_eye { return route.starting_beyond(own) }
      eye = route.place_for_eye(discs) else continue
      return Route { ..route, eye }.starting_beyond(own)
    }
  }

  plain = curve(max(length - clearance, clearance + 1.0), 0.0)
  Route { ..plain, eye: if has_eye { plain.point_at(0.5) } else { none } }
}

// It bows to its left, so that two arrows between the same frogs don't hide each other.
fn curve(reach: F64, swerve: F64) -> Route {
  Route {
    tail: Point { x: clearance, y: -4.0 },
    control: Point {
      x: (clearance + reach) / 2.0,
      y: -4.0 - (reach - clearance) / 6.0 - 2.0 * swerve,
    },
    tip: Point { x: reach, y: -4.0 - 0.6 * swerve },
  }
}

fn Route.place_for_eye(self, discs: [Disc]) -> Point? {
  [0.5, 0.4, 0.6, 0.3, 0.7, 0.2, 0.8]
    .map(share => @point_at(share))
    .first_where(eye => { not is_covered(eye, discs) and distance(eye, @tip) >= 22.0 })
}

// Leaves off the part that runs under these labels, and any speck that would show before them. The
// head and the eye stay where they are.
fn Route.starting_beyond(self, labels: [Disc]) -> Route {
  first_mark = @eye else @behind_tip(head_length)
  start = @shares().last_where(share => {
    point = @point_at(share)
    point.x < first_mark.x and labels.any(disc => distance(point, disc.center) < disc.radius)
  }) else return self

  Route { ..self, tail: @point_at(start), control: between(@control, @tip, start) }
}

// Shares of the way along, which are a few units apart.
fn Route.shares(self) -> List<F64> {
  steps = (distance(@tail, @tip) / 3.0).ceil().to_int() else panic("the route has no length")
  List.filled_by(steps + 1, step => F64(step) / F64(steps))
}

// The point that's this share of the way along.
fn Route.point_at(self, share: F64) -> Point {
  between(between(@tail, @control, share), between(@control, @tip, share), share)
}

pub fn Route.behind_tip(self, length: F64) -> Point {
  between(@tip, @control, length / distance(@tip, @control))
}

pub fn degrees_toward(from: Point, to: Point) -> F64 {
  (to.y - from.y).atan2(to.x - from.x).to_degrees()
}

fn is_covered(mark: Point, discs: [Disc]) -> Bool {
  discs.any(disc => distance(mark, disc.center) < disc.radius + mark_radius)
}

fn in_frame(discs: [Disc], from: Point, to: Point) -> List<Disc> {
  discs.map(disc => {
    turn = (degrees_toward(from, disc.center) - degrees_toward(from, to)).to_radians()
    away = distance(from, disc.center)
    Disc { ..disc, center: Point { x: away * turn.cos(), y: away * turn.sin() } }
  })
}

fn between(a: Point, b: Point, share: F64) -> Point {
  Point { x: a.x + share * (b.x - a.x), y: a.y + share * (b.y - a.y) }
}

fn distance(a: Point, b: Point) -> F64 { (b.x - a.x).hypot(b.y - a.y) }
