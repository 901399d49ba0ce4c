// The way that an arrow goes. It ends at its own frog, pointing at it. The frogs' labels are drawn
// over it, so it keeps its head, and a sighting's eye, out from under them.
import ./geometry { Disc, between, degrees_toward, distance, turned }
import ./label_layout { Perch }
import ./layout { Drawing, Point }

// How far an arrow stops short of the center of a frog, if nothing is in the way.
const clearance = 16.0

// How far a tip may be from its frog. It's half a cell, less the margin around a frog's body and
// what's lost in rounding.
const widest_miss = 17.0

// About how far a head or an eye reaches from its middle.
const mark_radius = 8.0

const head_length = 13.0
const neck_length = 40.0
const shaft_radius = 3.0

// How many degrees an arrow may go round its frog, to come in from another side.
const swerves: List<F64> = [0.0, 10.0, 20.0, 30.0, 45.0, 60.0, 75.0]

// The furthest from its tip that a swerving arrow's control point may be, so that a long one
// doesn't swing out of the pond.
const longest_turn = 140.0

// The side that an arrow bows to. Two arrows between the same frogs don't hide each other, so long
// as each bows to its own left, or each to its own right.
pub table Bow | sign: F64 {
  left        | -1.0
  right       | 1.0
}

// A curve, in a frame whose x axis runs from the first frog to the second.
pub data Route { tail: Point, control: Point, tip: Point, bow: Bow, eye: Point? = none }

// The straightest and longest route that's clear, on the `wanted` side if there's one there. If
// none is clear, it's the plain one, which reaches the frog whatever covers it.
pub fn route_for(
  from: Perch,
  to: Perch,
  labels: [Disc<Drawing>],
  has_eye: Bool,
  wanted: Bow? = none,
) -> Route {
  for bows in [Bow.all.filter(bow => bow == wanted), Bow.all.filter(bow => bow != wanted)] {
    for swerve in swerves {
      for bow in bows {
        if longest_route(from, to, labels, has_eye, bow, swerve) is some(route) { return route }
      }
    }
  }

  plain =
    curve(max(distance(from.center, to.center) - clearance, clearance + 1.0), wanted else :left)
  Route { ..plain, eye: if has_eye { plain.point_at(0.5) } else { none } }
}

// The other routes that a sighting could take, with the straightest first. Those that stop a head's
// length short leave room on a crowded frog.
pub fn detours_for(from: Perch, to: Perch, labels: [Disc<Drawing>]) -> List<Route> {
  var detours = List<Route>()
  for swerve in swerves {
    for short_by in [0.0, head_length] {
      detours += Bow.all.filter_map(
        bow => longest_route(from, to, labels, true, bow, swerve, short_by: short_by)
      )
    }
  }

  detours
}

// It backs away from the frog until it's clear, and gives up once it no longer reaches the frog.
fn longest_route(
  from: Perch,
  to: Perch,
  labels: [Disc<Drawing>],
  has_eye: Bool,
  bow: Bow,
  swerve: F64,
  short_by: F64 = 0.0,
) -> Route? {
  (start, end) = (from.center, to.center)
  (discs, own) = (in_frame(labels, start, end), in_frame(from.labels, start, end))
  others = discs.filter(disc => not own.has(disc))
  length = distance(start, end)
  var reach = length - clearance - short_by
  while reach >= clearance + 24.0 {
    route = curve(reach, bow).swung_round(Point { x: length, y: 0.0 }, swerve)
    reach -= 4.0
    if not to.is_within(widest_miss, in_drawing(route.tip, start, end)) { break }
    if is_covered(route.behind_tip(mark_radius), discs) { continue }
    if route.is_cut_short_by(others) { continue }
    if not has_eye { return route.starting_beyond(own) }
    eye = route.place_for_eye(discs) else continue
    return Route { ..route, eye }.starting_beyond(own)
  }

  none
}

fn curve(reach: F64, bow: Bow) -> Route {
  Route {
    tail: Point { x: clearance, y: bow.sign * 4.0 },
    control: Point {
      x: (clearance + reach) / 2.0,
      y: bow.sign * (4.0 + (reach - clearance) / 6.0),
    },
    tip: Point { x: reach, y: bow.sign * 4.0 },
    bow,
  }
}

// The head goes round the frog's center, so it points at the frog just as it did.
fn Route.swung_round(self, center: Point, swerve: F64) -> Route {
  if swerve == 0.0 { return self }
  control = @behind_tip(min(distance(@tip, @control), longest_turn))
  degrees = -@bow.sign * swerve
  Route { ..self, control: turned(control, center, degrees), tip: turned(@tip, center, degrees) }
}

// What an arrow covers, in the frame of the drawing.
pub data Footprint { head: Disc<Drawing>, rest: List<Disc<Drawing>> }

pub fn Route.footprint(self, from: Point, to: Point) -> Footprint {
  head = disc_in_drawing(@behind_tip(mark_radius), mark_radius, from, to)
  var rest = @shares().map(share => disc_in_drawing(@point_at(share), shaft_radius, from, to))
  if @eye is some(eye) { rest.push(disc_in_drawing(eye, mark_radius, from, to)) }
  Footprint { head, rest }
}

// The least room between either arrow's head and any part of the other.
pub fn Footprint.gap_to(self, other: Footprint) -> F64 {
  var gap = @head.gap_to(other.head)
  for disc in other.rest { gap = min(gap, @head.gap_to(disc)) }
  for disc in @rest { gap = min(gap, other.head.gap_to(disc)) }
  gap
}

// A shaft that went under a label just before its head would seem to end there.
fn Route.is_cut_short_by(self, labels: [Disc<Drawing>]) -> Bool {
  neck =
    @shares().map(share => @point_at(share)).filter(point => distance(point, @tip) < neck_length)
  labels.any(disc => neck.any(point => distance(point, disc.center) < disc.radius))
}

fn Route.place_for_eye(self, discs: [Disc<Drawing>]) -> Point? {
  [0.5, 0.4, 0.6, 0.3, 0.7, 0.2, 0.8]
    .map(share => @point_at(share))
    .first_where(eye => { not is_covered(eye, discs) and distance(eye, @tip) >= 22.0 })
}

// Leaves off the part that runs under these labels, and any speck that would show before them. The
// head and the eye stay where they are.
fn Route.starting_beyond(self, labels: [Disc<Drawing>]) -> Route {
  first_mark = @eye else @behind_tip(head_length)
  start = @shares().last_where(share => {
    point = @point_at(share)
    point.x < first_mark.x and labels.any(disc => distance(point, disc.center) < disc.radius)
  }) else return self

  Route { ..self, tail: @point_at(start), control: between(@control, @tip, start) }
}

// Shares of the way along, which are a few units apart.
fn Route.shares(self) -> List<F64> {
  steps = (distance(@tail, @tip) / 3.0).ceil().to_int() else panic("the route has no length")
  List.filled_by(steps + 1, step => F64(step) / F64(steps))
}

// The point that's this share of the way along.
fn Route.point_at(self, share: F64) -> Point {
  between(between(@tail, @control, share), between(@control, @tip, share), share)
}

pub fn Route.behind_tip(self, length: F64) -> Point {
  between(@tip, @control, length / distance(@tip, @control))
}

fn is_covered(mark: Point, discs: [Disc<Drawing>]) -> Bool {
  discs.any(disc => distance(mark, disc.center) < disc.radius + mark_radius)
}

fn in_frame(discs: [Disc<Drawing>], from: Point, to: Point) -> List<Disc<Drawing>> {
  discs.map(disc => {
    turn = (degrees_toward(from, disc.center) - degrees_toward(from, to)).to_radians()
    away = distance(from, disc.center)
    Disc { ..disc, center: Point { x: away * turn.cos(), y: away * turn.sin() } }
  })
}

fn disc_in_drawing(point: Point, radius: F64, from: Point, to: Point) -> Disc<Drawing> {
  Disc { center: in_drawing(point, from, to), radius }
}

fn in_drawing(point: Point, from: Point, to: Point) -> Point {
  turned(Point { x: from.x + point.x, y: from.y + point.y }, from, degrees_toward(from, to))
}
