// Where things are in the drawing of the pond, in the units of its viewBox.
import ./geometry { Place }
import ./rules/square { Cell, Square, max_side }

pub const cell_width = 40
pub const bank_width = 40

// The frame whose origin is the drawing's top left corner.
pub data Drawing {}
pub type Point = Place<Drawing>

pub fn drawing_width(side: Int) -> Int { side * cell_width + 2 * bank_width }

// The top of a row, or the left of a column.
pub fn edge(index: Int) -> Int { bank_width + index * cell_width }

pub fn middle(index: Int) -> Int { edge(index) + cell_width / 2 }

pub fn center_of(cell: Cell) -> Point {
  Point { x: F64(middle(cell.column)), y: F64(middle(cell.row)) }
}

// The size of the smallest square around this seat that reaches the point.
pub fn size_reaching(seat: Cell, point: Point) -> Int {
  center = center_of(seat)
  distance = max((point.x - center.x).abs(), (point.y - center.y).abs())
  2 * (distance / F64(cell_width)).round().to_int_clamped(0, max_side) + 1
}

// The outline of a square, as a path.
pub fn outline_of(square: Square) -> Text {
  (reach, width) = (square.size / 2, square.size * cell_width)
  "M{edge(square.center.column - reach)} {edge(square.center.row - reach)}h{width}v{width}h-{width}z"
}

// The outline of the cells that two overlapping squares share.
pub fn outline_of_overlap(a: Square, b: Square) -> Text {
  (left, right) = shared_edges(a.center.column, a.size, b.center.column, b.size)
  (top, bottom) = shared_edges(a.center.row, a.size, b.center.row, b.size)
  "M{left} {top}H{right}V{bottom}H{left}z"
}

fn shared_edges(a: Int, a_size: Int, b: Int, b_size: Int) -> (Int, Int) {
  (edge(max(a - a_size / 2, b - b_size / 2)), edge(min(a + a_size / 2, b + b_size / 2) + 1))
}
