// Where a frog's labels are: its size, its letter, and the sizes that float above it. They're drawn
// by these numbers, and arrows keep clear of them by the same ones. Each is from its seat's middle.
import ./geometry { Disc, distance }
import ./layout { Drawing, Point, cell_width, center_of }
import ./rules/square { Cell }

// The size is written on the belly, and grows with the frog. These are for one that's 1 wide, in
// the font that frog_art.css sets.
const size_y = 8.7
const size_radius = 6.8
pub const size_baseline = size_y + 4.9  // That's half a digit's height further down.

pub const letter_radius = 7.5
const puffed_letter_scale = 1.2

// A frog wears its letter on its seat, unless it's too small to have room there.
pub fn letter_place(size: Int) -> Point {
  if size > 1 { Point { x: 0.0, y: 0.0 } } else { Point { x: 16.0, y: 15.0 } }
}

pub fn letter_scale(size: Int) -> F64 {
  if size > 1 { puffed_letter_scale } else { 1.0 }
}

// The floating sizes are in a row. Each takes this much of it, in the font that board.css sets.
pub const floating_spacing = 10
pub const floating_y = -25.5
pub const floating_radius = 7.5
pub const floating_baseline = floating_y + 4.0  // That's half a digit's height further down.

// A frog as an arrow sees it: its square, and discs that roughly cover its labels.
pub data Perch {
  center: Point,
  half_width: F64 = 0.0,
  labels: List<Disc<Drawing>> = [],
  // Those of the labels that are floating sizes.
  floating: List<Disc<Drawing>> = [],
}

pub fn perch_at(seat: Cell, size: Int, floating_count: Int) -> Perch {
  center = center_of(seat)
  belly = disc_at(center, 0.0, size_y * F64(size), size_radius * F64(size))
  Point { x, y } = letter_place(size)
  letter = disc_at(center, x, y, letter_radius * puffed_letter_scale)
  floating = List.filled_by(floating_count, at => {
    across = floating_spacing * at - floating_spacing * (floating_count - 1) / 2
    disc_at(center, F64(across), floating_y, floating_radius)
  })

  labels = [belly, letter] + floating
  Perch { center, half_width: F64(size * cell_width / 2), labels, floating }
}

fn disc_at(seat: Point, right: F64, down: F64, radius: F64) -> Disc<Drawing> {
  Disc { center: Point { x: seat.x + right, y: seat.y + down }, radius }
}

// Whether a point is this near to the frog's square, or to the sizes that float above it.
pub fn Perch.is_within(self, gap: F64, point: Point) -> Bool {
  across = max((point.x - @center.x).abs() - @half_width, 0.0)
  down = max((point.y - @center.y).abs() - @half_width, 0.0)
  across.hypot(down) <= gap
    or @floating.any(disc => distance(point, disc.center) - disc.radius <= gap)
}
