// A pond, and what fits in it. A frog is known everywhere by its position in `seats`.
import ./square { Cell, FrogSize, Square, max_side }

// The page has this many names for frogs.
pub const max_frogs = 13

pub type Side = Int where 1 <= it <= max_side

pub type Pond {
  pub readonly side: Side,
  pub readonly rocks: List<Cell>,
  pub readonly seats: List<Cell>,
}
  claim @seats.size <= max_frogs
  // Each frog and each rock is inside the banks, on a cell of its own.
  claim are_spread_out(@seats, @side) and are_spread_out(@rocks, @side)
  claim every seat in @seats { not @rocks.has(seat) }

pub fn Pond.of(side: Side, rocks: [Cell], seats: [Cell]) -> Pond? {
  claim if result is some(pond) {
    pond.side == side and pond.rocks == rocks and pond.seats == seats
  }

  if seats.size > max_frogs or seats.any(seat => rocks.has(seat)) { return none }
  if not are_spread_out(seats, side) or not are_spread_out(rocks, side) { return none }
  Pond { side, rocks, seats }
}

fn are_spread_out(cells: [Cell], side: Side) -> Bool {
  claim result == every at, cell in cells {
    cell.row < side and cell.column < side and every earlier in 0..at { cells[earlier] != cell }
  }

  for at, cell in cells {
    if cell.row >= side or cell.column >= side or cells[..at].has(cell) { return false }
  }

  true
}

pub fn Pond.frog_count(self) -> Size { @seats.size }

pub fn Pond.frogs(self) -> List<Size> { List.filled_by(@frog_count(), frog => frog) }

pub fn Pond.body(self, frog: Size, size: FrogSize) -> Square {
  Square { center: @seats[frog], size }
}

// Whether a frog of this size would be inside the banks, and off the rocks and the other seats.
pub spec fn Pond.has_room(self, frog: Size, size: FrogSize) -> Bool {
  body = @body(frog, size)
  reach = size / 2
  reach <= body.center.row < @side - reach
    and reach <= body.center.column < @side - reach
    and (every rock in @rocks { not body.covers(rock) })
    and every other, seat in @seats { other == frog or not body.covers(seat) }
}

// Whether `frog` could be this size, while the other frogs have their `sizes`.
pub spec fn Pond.fits(self, sizes: [FrogSize], frog: Size, size: FrogSize) -> Bool {
  @has_room(frog, size) and every other in 0..@frog_count() {
    other == frog or not @body(frog, size).overlaps(@body(other, sizes[other]))
  }
}

// Every frog has a size, and none overlaps a bank, a rock or another frog.
pub spec fn Pond.holds(self, sizes: [FrogSize]) -> Bool {
  sizes.size == @frog_count() and every frog, size in sizes { @fits(sizes, frog, size) }
}

// The size that this frog would reach if it went first.
pub fn Pond.room(self, frog: Size) -> FrogSize {
  require frog < @frog_count()
  claim result <= @side
  claim every size: FrogSize { @has_room(frog, size) == (size <= result) }

  seat = @seats[frog]
  var reach = min(min(seat.row, seat.column), @side - 1 - max(seat.row, seat.column))
  for rock in @rocks { reach = min(reach, seat.distance_to(rock) - 1) }
  for other, other_seat in @seats {
    if other != frog { reach = min(reach, seat.distance_to(other_seat) - 1) }
  }

  2 * reach + 1
}

// Two frogs touch when their sizes add up to this, and overlap when they add up to more.
pub fn Pond.shared_room(self, frog: Size, other: Size) -> Int {
  claim every size: FrogSize {
    every other_size: FrogSize {
      @body(frog, size).overlaps(@body(other, other_size)) == (size + other_size > result)
    }
  }

  2 * @seats[frog].distance_to(@seats[other])
}

pub fn Pond.overlapping_pairs(self, sizes: [FrogSize]) -> List<(Size, Size)> {
  var pairs = List<(Size, Size)>()
  for frog, size in sizes {
    for other in frog + 1..sizes.size {
      if @body(frog, size).overlaps(@body(other, sizes[other])) { pairs.push((frog, other)) }
    }
  }

  pairs
}
