// What lies under the loose sand, and never moves: the earth, a pit of leaves, and the egg chamber.
import json { Json }
import ./sand { Column, max_depth, middle }

pub const ground_rows = 8
pub const row_count = ground_rows + max_depth

// How far the pit and the chamber reach to each side of the middle, row by row from the bottom.
pub const pit_reach = [-1, 4, 6, 7, 8, 8, 9, 9]
pub const chamber_reach = [-1, -1, -1, -1, -1, 4, 5, 6]

pub type Row = Int where 0 <= it < row_count

// Rows count up from the bottom.
pub data Cell { column: Column, row: Row }

pub Cell is Json

// This is where a beak goes to test the chamber, whether it's his or the hen's.
pub const chamber_heart = Cell { column: middle, row: 6 }

// Both columns are relative to sand. Leaves are slow to warm, and slow to pass warmth on.
pub table Material | conductivity: F64 | capacity: F64 {
  earth            | 0.5               | 1.0
  leaves           | 0.4               | 1.2
  sand             | 1.0               | 1.0
}

pub fn material_at(cell: Cell) -> Material {
  distance = (cell.column - middle).abs()
  if cell.row >= ground_rows or distance <= chamber_reach[cell.row] { return :sand }
  if distance <= pit_reach[cell.row] { :leaves } else { :earth }
}

expect material_at(chamber_heart) == :sand
expect material_at(Cell { column: middle, row: 4 }) == :leaves
expect material_at(Cell { column: 0, row: 7 }) == :earth
