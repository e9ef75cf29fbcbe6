// Where the mound's cells fall in the picture. The picture has its own units, whatever its size on
// the screen.
import ../rules/ground { Cell, ground_rows }
import ../rules/sand { Column, column_count }

pub const cell_width = 24.0
pub const cell_height = 20.0
pub const width = cell_width * F64(column_count)
pub const height = 500.0
pub const ground_y = height - cell_height * F64(ground_rows)

pub data Point { x: F64, y: F64 }

pub fn column_x(column: Int) -> F64 { (F64(column) + 0.5) * cell_width }

pub fn row_y(row: Int) -> F64 { height - (F64(row) + 0.5) * cell_height }

pub fn center(cell: Cell) -> Point { Point { x: column_x(cell.column), y: row_y(cell.row) } }

pub fn column_at(x: F64) -> Column { (x / cell_width).to_int_clamped(0, column_count - 1) }

// The height of the sand at any x, sloping from the top of one column to the top of the next.
pub fn surface_y(depths: [F64], x: F64) -> F64 {
  left = column_at(x - cell_width / 2.0)
  right = min(left + 1, column_count - 1)
  share = ((x - column_x(left)) / cell_width).clamp(0.0, 1.0)
  ground_y - cell_height * between(depths[left], depths[right], share)
}

pub fn between(from: F64, to: F64, share: F64) -> F64 { from + (to - from) * share }

expect center(Cell { column: 20, row: 6 }) == Point { x: 492.0, y: 370.0 }
expect [-5.0, 23.9, 24.0, 2000.0].map(column_at) == [0, 0, 1, 40]
expect surface_y(List.filled_by(41, column => F64(column % 2)), 24.0) == 330.0
