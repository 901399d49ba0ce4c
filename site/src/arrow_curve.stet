// The shape of an arrow, which is worked out along the x axis and then turned onto the pond.
import ./geometry { Disc, Place, between, degrees_toward, distance, turned }
import ./layout { Drawing, Point }

// An arrow's own frame. Its origin is the first frog's center, and x runs toward the second's.
pub data Along {}
pub type ArrowPoint = Place<Along>

// Where an arrow's own frame lies in the drawing.
pub data Axis { origin: Point, degrees: F64, length: F64 }

pub fn Axis.new(from: Point, to: Point) -> Axis {
  Axis { origin: from, degrees: degrees_toward(from, to), length: distance(from, to) }
}

pub fn Axis.in_drawing(self, point: ArrowPoint) -> Point {
  turned(Point { x: @origin.x + point.x, y: @origin.y + point.y }, @origin, @degrees)
}

pub fn Axis.along(self, discs: [Disc<Drawing>]) -> List<Disc<Along>> {
  discs.map(disc => {
    turn = (degrees_toward(@origin, disc.center) - @degrees).to_radians()
    away = distance(@origin, disc.center)
    Disc { center: ArrowPoint { x: away * turn.cos(), y: away * turn.sin() }, radius: disc.radius }
  })
}

// How far an arrow's ends are from the centers of its frogs, if nothing is in the way.
pub const clearance = 16.0

pub const head_length = 13.0

// About how far a head or an eye reaches from its middle.
pub const mark_radius = 8.0

// How far both ends are to one side of the axis, so that an arrow coming back misses them.
const side_step = 4.0

// A curve's control point is further to the side by one part in this many of its length.
const flatness = 6.0

// The furthest from its tip that a swerving arrow's control point may be, so that a long one
// doesn't swing out of the pond.
const longest_turn = 140.0

// Points that are this far apart can stand for a curve, since its shaft is twice as wide.
const sample_spacing = 3.0

// The side that an arrow bows to. Two arrows between the same frogs don't hide each other, so long
// as each bows to its own left, or each to its own right.
pub table Bow | sign: F64 {
  left        | -1.0
  right       | 1.0
}

// A quadratic curve from the tail to the tip. Only a sighting has an eye.
pub data Route {
  axis: Axis,
  tail: ArrowPoint,
  control: ArrowPoint,
  tip: ArrowPoint,
  bow: Bow,
  eye: ArrowPoint? = none,
}

// A gentle curve whose tip is this far along the axis.
pub fn bowed_route(axis: Axis, reach: F64, bow: Bow) -> Route {
  Route {
    axis,
    tail: ArrowPoint { x: clearance, y: bow.sign * side_step },
    control: ArrowPoint {
      x: (clearance + reach) / 2.0,
      y: bow.sign * (side_step + (reach - clearance) / flatness),
    },
    tip: ArrowPoint { x: reach, y: bow.sign * side_step },
    bow,
  }
}

// The head goes this many degrees round its frog's center, so it points at the frog just as it did.
pub fn Route.swerved(self, swerve: F64) -> Route {
  if swerve == 0.0 { return self }
  center = ArrowPoint { x: @axis.length, y: 0.0 }
  control = @behind_tip(min(distance(@tip, @control), longest_turn))
  degrees = -@bow.sign * swerve
  Route { ..self, control: turned(control, center, degrees), tip: turned(@tip, center, degrees) }
}

// The same curve, without this share of it at the tail's end.
pub fn Route.starting_at(self, share: F64) -> Route {
  Route { ..self, tail: @point_at(share), control: between(@control, @tip, share) }
}

// Shares of the way along, from the tail to the tip, that are enough to stand for the whole curve.
pub fn Route.shares(self) -> List<F64> {
  steps =
    (distance(@tail, @tip) / sample_spacing).ceil().to_int() else panic("the route has no length")
  List.filled_by(steps + 1, step => F64(step) / F64(steps))
}

// The point that's this share of the way along.
pub fn Route.point_at(self, share: F64) -> ArrowPoint {
  between(between(@tail, @control, share), between(@control, @tip, share), share)
}

pub fn Route.behind_tip(self, length: F64) -> ArrowPoint {
  between(@tip, @control, length / distance(@tip, @control))
}

pub fn Route.middle_of_head(self) -> ArrowPoint { @behind_tip(mark_radius) }
