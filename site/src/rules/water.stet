// Open water, which is any cell that has no rock and no frog on it.
import ./pond { Pond }
import ./square { Cell, Coordinate, FrogSize, Square }

pub type Direction = row | column
pub data Line { direction: Direction, index: Coordinate }

pub fn Line.cell(self, position: Coordinate) -> Cell {
  match @direction {
    :row => Cell { row: @index, column: position }
    :column => Cell { row: position, column: @index }
  }
}

// How many of the line's cells a frog's body covers.
pub fn Line.span(self, body: Square) -> Int {
  center = if @direction == :row { body.center.row } else { body.center.column }
  if 2 * (center - @index).abs() < body.size { body.size } else { 0 }
}

// The open water along a line. Frogs beyond the end of `sizes` are left out.
pub fn open_water(pond: Pond, sizes: [FrogSize], line: Line) -> Int {
  require sizes.size <= pond.frog_count()
  claim result == open_cells(pond, sizes, line, pond.side)

  bodies = List.filled_by(sizes.size, frog => pond.body(frog, sizes[frog]))
  var water = 0
  for position in 0..pond.side {
    cell = line.cell(position)
    if not pond.rocks.has(cell) and not bodies.any(body => body.covers(cell)) { water += 1 }
  }

  water
}

// How many of a line's first `length` cells are open.
pub spec fn open_cells(pond: Pond, sizes: [FrogSize], line: Line, length: Int) -> Int {
  require sizes.size <= pond.frog_count() and 0 <= length <= pond.side
  claim 0 <= result <= length

  if length == 0 { return 0 }
  cell = line.cell(length - 1)
  is_covered = any frog, size in sizes { pond.body(frog, size).covers(cell) }
  open_cells(pond, sizes, line, length - 1) + if is_covered or pond.rocks.has(cell) { 0 } else { 1 }
}

// Frogs that don't overlap each take their own span out of the water, so a player can reason about
// a total by adding up sizes.
pub proof fn each_frog_takes_its_span(
  pond: Pond,
  sizes: [FrogSize],
  line: Line,
  frog: Size,
  length: Int,
) {
  require pond.holds(sizes) and frog < sizes.size and 0 <= length <= pond.side

  spec body = pond.body(frog, sizes[frog])
  spec middle = if line.direction == :row { body.center.column } else { body.center.row }
  spec taken = min(max(length - (middle - body.size / 2), 0), line.span(body))
  claim open_cells(pond, sizes[..frog + 1], line, length)
    == open_cells(pond, sizes[..frog], line, length) - taken
  claim if length == pond.side { taken == line.span(body) }

  if length > 0 {
    each_frog_takes_its_span(pond, sizes, line, frog, length - 1)
  }
}
