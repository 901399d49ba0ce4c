// Where things are in the drawing of the pond, in the units of its viewBox.
import ./rules/square { Cell, Square }

pub const cell_width = 40
pub const bank_width = 40

pub data Point { x: F64, y: F64 }

pub fn drawing_width(side: Int) -> Int { side * cell_width + 2 * bank_width }

// The top of a row, or the left of a column.
pub fn edge(index: Int) -> Int { bank_width + index * cell_width }

pub fn middle(index: Int) -> Int { edge(index) + cell_width / 2 }

pub fn center_of(cell: Cell) -> Point {
  Point { x: F64(middle(cell.column)), y: F64(middle(cell.row)) }
}
