// The way that an arrow goes. The frogs' labels are drawn over it, so it keeps its head, and a
// sighting's eye, out from under them.
import ./layout { Point, center_of }
import ./rules/square { Cell }

// How far an arrow stops short of the center of a frog, if nothing is in the way.
const clearance = 16.0

// About how far a head or an eye reaches from its middle.
const mark_radius = 8.0

const head_length = 13.0
const shaft_radius = 3.0

// How much further an arrow may bend than it usually does.
const swerves: List<F64> = [0.0, 10.0, 20.0, 30.0, 40.0]

pub data Disc { center: Point, radius: F64 }

// A frog's center, and roughly what's covered by its size, its letter, and each of the sizes that
// float above it.
pub data Perch { center: Point, labels: List<Disc> }

pub fn perch_at(seat: Cell, size: Int, sizes_left: Int) -> Perch {
  Point { x, y } = center_of(seat)
  belly = Disc { center: Point { x, y: y + 8.7 * F64(size) }, radius: 6.8 * F64(size) }
  letter = if size > 1 { Point { x, y } } else { Point { x: x + 16.0, y: y + 15.0 } }
  floating = List.filled_by(sizes_left, at => Disc {
    center: Point { x: x + F64(10 * at - 5 * (sizes_left - 1)), y: y - 25.5 },
    radius: 7.5,
  })

  Perch { center: Point { x, y }, labels: [belly, Disc { center: letter, radius: 9.0 }] + floating }
}

// The side that an arrow bows to. Two arrows between the same frogs don't hide each other, so long
// as each bows to its own left, or each to its own right.
pub table Bow | sign: F64 {
  left        | -1.0
  right       | 1.0
}

// A curve, in a frame whose x axis runs from the first frog to the second.
pub data Route { tail: Point, control: Point, tip: Point, bow: Bow, eye: Point? = none }

// The straightest and longest route that's clear, or the plain one if none is.
pub fn route_for(from: Perch, to: Point, labels: [Disc], has_eye: Bool, bow: Bow = :left) -> Route {
  for swerve in swerves {
    if longest_route(from, to, labels, has_eye, bow, swerve) is some(route) { return route }
  }

  plain = curve(max(distance(from.center, to) - clearance, clearance + 1.0), bow, 0.0)
  Route { ..plain, eye: if has_eye { plain.point_at(0.5) } else { none } }
}

// The other routes that a sighting could take, with the straightest first.
pub fn detours_for(from: Perch, to: Point, labels: [Disc]) -> List<Route> {
  swerves.flat_map(
    swerve => Bow.all.filter_map(bow => longest_route(from, to, labels, true, bow, swerve))
  )
}

fn longest_route(
  from: Perch,
  to: Point,
  labels: [Disc],
  has_eye: Bool,
  bow: Bow,
  swerve: F64,
) -> Route? {
  (discs, own) = (in_frame(labels, from.center, to), in_frame(from.labels, from.center, to))
  var reach = distance(from.center, to) - clearance
  while reach >= clearance + 24.0 {
    route = curve(reach, bow, swerve)
    reach -= 4.0
    if is_covered(route.behind_tip(mark_radius), discs) { continue }
    if not has_eye { return route.starting_beyond(own) }
    eye = route.place_for_eye(discs) else continue
    return Route { ..route, eye }.starting_beyond(own)
  }

  none
}

fn curve(reach: F64, bow: Bow, swerve: F64) -> Route {
  Route {
    tail: Point { x: clearance, y: bow.sign * 4.0 },
    control: Point {
      x: (clearance + reach) / 2.0,
      y: bow.sign * (4.0 + (reach - clearance) / 6.0 + 2.0 * swerve),
    },
    tip: Point { x: reach, y: bow.sign * (4.0 + 0.6 * swerve) },
    bow,
  }
}

// What an arrow covers, in the frame of the drawing.
pub data Footprint { head: Disc, rest: List<Disc> }

pub fn Route.footprint(self, from: Point, to: Point) -> Footprint {
  head = disc_in_drawing(@behind_tip(mark_radius), mark_radius, from, to)
  var rest = @shares().map(share => disc_in_drawing(@point_at(share), shaft_radius, from, to))
  if @eye is some(eye) { rest.push(disc_in_drawing(eye, mark_radius, from, to)) }
  Footprint { head, rest }
}

// The least room between either arrow's head and any part of the other.
pub fn Footprint.gap_to(self, other: Footprint) -> F64 {
  var gap = @head.gap_to(other.head)
  for disc in other.rest { gap = min(gap, @head.gap_to(disc)) }
  for disc in @rest { gap = min(gap, other.head.gap_to(disc)) }
  gap
}

fn Disc.gap_to(self, other: Disc) -> F64 {
  distance(@center, other.center) - @radius - other.radius
}

fn Route.place_for_eye(self, discs: [Disc]) -> Point? {
  [0.5, 0.4, 0.6, 0.3, 0.7, 0.2, 0.8]
    .map(share => @point_at(share))
    .first_where(eye => { not is_covered(eye, discs) and distance(eye, @tip) >= 22.0 })
}

// Leaves off the part that runs under these labels, and any speck that would show before them. The
// head and the eye stay where they are.
fn Route.starting_beyond(self, labels: [Disc]) -> Route {
  first_mark = @eye else @behind_tip(head_length)
  start = @shares().last_where(share => {
    point = @point_at(share)
    point.x < first_mark.x and labels.any(disc => distance(point, disc.center) < disc.radius)
  }) else return self

  Route { ..self, tail: @point_at(start), control: between(@control, @tip, start) }
}

// Shares of the way along, which are a few units apart.
fn Route.shares(self) -> List<F64> {
  steps = (distance(@tail, @tip) / 3.0).ceil().to_int() else panic("the route has no length")
  List.filled_by(steps + 1, step => F64(step) / F64(steps))
}

// The point that's this share of the way along.
fn Route.point_at(self, share: F64) -> Point {
  between(between(@tail, @control, share), between(@control, @tip, share), share)
}

pub fn Route.behind_tip(self, length: F64) -> Point {
  between(@tip, @control, length / distance(@tip, @control))
}

pub fn degrees_toward(from: Point, to: Point) -> F64 {
  (to.y - from.y).atan2(to.x - from.x).to_degrees()
}

fn is_covered(mark: Point, discs: [Disc]) -> Bool {
  discs.any(disc => distance(mark, disc.center) < disc.radius + mark_radius)
}

fn in_frame(discs: [Disc], from: Point, to: Point) -> List<Disc> {
  discs.map(disc => {
    turn = (degrees_toward(from, disc.center) - degrees_toward(from, to)).to_radians()
    away = distance(from, disc.center)
    Disc { ..disc, center: Point { x: away * turn.cos(), y: away * turn.sin() } }
  })
}

fn disc_in_drawing(point: Point, radius: F64, from: Point, to: Point) -> Disc {
  turn = degrees_toward(from, to).to_radians()
  x = from.x + point.x * turn.cos() - point.y * turn.sin()
  y = from.y + point.x * turn.sin() + point.y * turn.cos()
  Disc { center: Point { x, y }, radius }
}

fn between(a: Point, b: Point, share: F64) -> Point {
  Point { x: a.x + share * (b.x - a.x), y: a.y + share * (b.y - a.y) }
}

fn distance(a: Point, b: Point) -> F64 { (b.x - a.x).hypot(b.y - a.y) }
