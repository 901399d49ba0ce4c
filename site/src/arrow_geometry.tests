// The geometry by which the tests judge an arrow. It shares none with the code that routes one.
import random
import ./arrow_curve { ArrowPoint }
import ./geometry { Place }
import ./label_layout { Perch, perch_at }
import ./layout { Point }
import ./rules/puzzle { Puzzle }

// The size at which a frog is drawn, and how many sizes float above it.
pub data Look { size: Int = 1, floating: Int = 0 }

// Wrong sizes can overlap, and right ones pack the pond most tightly.
pub type Sizing = any_sizes | right_sizes

// Each frog is waiting, or has some of its sizes floating above it, or has a size.
pub fn random_looks(puzzle: Puzzle, seed: Int, sizing: Sizing = :any_sizes) -> List<Look> {
  var rng = random.new(seed), looks = List<Look>()
  for frog, right_size in puzzle.sizes {
    reach = puzzle.pond.room(frog) / 2
    looks.push(match rng.below(if sizing == :right_sizes { 4 } else { 3 }) {
      0 => Look {}
      1 => Look { floating: reach }
      _ if sizing == :right_sizes => Look { size: right_size }
      else => Look { size: 1 + 2 * rng.below(reach + 1) }
    })
  }

  looks
}

// The perches of frogs that have those looks.
pub fn random_perches(puzzle: Puzzle, seed: Int, sizing: Sizing = :any_sizes) -> List<Perch> {
  looks = random_looks(puzzle, seed, sizing: sizing)
  List.filled_by(
    looks.size,
    frog => perch_at(puzzle.pond.seats[frog], looks[frog].size, looks[frog].floating),
  )
}

pub fn apart<Frame>(a: Place<Frame>, b: Place<Frame>) -> F64 { (a.x - b.x).hypot(a.y - b.y) }

// A place in the drawing and a way to face, as in "translate(260 300) rotate(-90)".
pub data Placing { origin: Point, degrees: F64 }

pub fn facing(from: Point, to: Point) -> Placing {
  Placing { origin: from, degrees: (to.y - from.y).atan2(to.x - from.x).to_degrees() }
}

// Where a point is drawn, if it's so far ahead and so far to the right.
pub fn Placing.as_drawn(self, ahead: F64, aside: F64) -> Point {
  (cos, sin) = (@degrees.to_radians().cos(), @degrees.to_radians().sin())
  Point { x: @origin.x + ahead * cos - aside * sin, y: @origin.y + ahead * sin + aside * cos }
}

// Where a point of the route between these frogs is drawn.
pub fn on_pond(point: ArrowPoint, from: Perch, to: Perch) -> Point {
  facing(from.center, to.center).as_drawn(point.x, point.y)
}

// A box with level sides, by its middle and half of its width and height.
pub data Patch { middle: Point, half_width: F64, half_height: F64 }

fn Patch.distance_to(self, point: Point) -> F64 {
  across = max((point.x - @middle.x).abs() - @half_width, 0.0)
  across.hypot(max((point.y - @middle.y).abs() - @half_height, 0.0))
}

// The tip is within half a cell of the frog's square or of the sizes that float above it. It heads
// for the frog's center, give or take 30 degrees, and would run into the square if it went on.
pub fn ends_at(tip: Placing, square: Patch, floating: Patch?) -> Bool {
  to_center = facing(tip.origin, square.middle)
  directness = (tip.degrees - to_center.degrees).to_radians().cos()
  nearest = tip.as_drawn(directness * apart(tip.origin, square.middle), 0.0)
  [square, floating else square].any(patch => patch.distance_to(tip.origin) <= 20.0)
    and directness >= F64(30).to_radians().cos()
    and square.distance_to(nearest) == 0.0
}
