// Cells of the grid, and the squares that are centered on them.

// No pond is wider than this.
pub const max_side = 15

pub type Coordinate = Int where 0 <= it < max_side
pub data Cell { row: Coordinate, column: Coordinate }

// How many cells wide a frog is. It's odd, since a frog stays centered on its cell. The limit
// leaves room to ask whether a frog that fills the widest pond could grow.
pub type FrogSize = Int where 1 <= it <= max_side + 2 and it % 2 == 1

// The number of king's moves from one cell to the other.
pub fn Cell.distance_to(self, other: Cell) -> Int {
  max((@row - other.row).abs(), (@column - other.column).abs())
}

pub data Square { center: Cell, size: FrogSize }

pub fn Square.covers(self, cell: Cell) -> Bool { 2 * @center.distance_to(cell) < @size }

// A square reaches equally far each way from its center, and is `size` cells across.
pub proof fn covering_is_being_within_the_sides(square: Square, cell: Cell) {
  spec top = square.center.row - square.size / 2
  spec left = square.center.column - square.size / 2
  claim square.covers(cell)
    == (top <= cell.row < top + square.size and left <= cell.column < left + square.size)
}

pub fn Square.overlaps(self, other: Square) -> Bool {
  2 * @center.distance_to(other.center) < @size + other.size
}

// The arithmetic in `overlaps` means what a player would take it to.
pub proof fn overlapping_is_sharing_a_cell(a: Square, b: Square) {
  claim a.overlaps(b) == any cell: Cell { a.covers(cell) and b.covers(cell) }

  // If they share any cell, they share the cell of `a` that's nearest to the center of `b`.
  reach = a.size / 2
  nearest = Cell {
    row: b.center.row.clamp(a.center.row - reach, a.center.row + reach),
    column: b.center.column.clamp(a.center.column - reach, a.center.column + reach),
  }

  prove if a.overlaps(b) { a.covers(nearest) and b.covers(nearest) }
}
