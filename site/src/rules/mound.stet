// The mound: its sand, its leaves, and the heat in both.
import json { Json }
import ./compost { Compost }
import ./ground { Cell, chamber_heart, ground_rows }
import ./heat { Heat }
import ./reading { Reading, is_reading_of, reading_of }
import ./sand { Column, Move, Sand, middle }
import ./weather { Weather }

pub data Mound { sand: Sand, heat: Heat, compost: Compost }

pub Mound is Json

pub fn Mound.new() -> Mound { Mound { sand: Sand(), heat: Heat(), compost: Compost {} } }

// The highest cell of a column, which is part of the ground if the column is bare.
pub fn Mound.top(self, column: Column) -> Cell {
  claim result.column == column and result.row + 1 == ground_rows + @sand.depths[column]

  Cell { column, row: ground_rows + @sand.depth(column) - 1 }
}

pub fn Mound.reading_at(self, cell: Cell) -> Reading {
  claim is_reading_of(@heat.at(cell), result)

  reading_of(@heat.at(cell))
}

pub fn Mound.chamber(self) -> Reading {
  claim is_reading_of(@heat.at(Cell { column: 20, row: 6 }), result)

  @reading_at(chamber_heart)
}

// How many cells of sand lie over the heart of the chamber.
pub fn Mound.cover(self) -> Int { @sand.depth(middle) }

// One cell has moved, with its warmth. The other cells and the leaves are as they were.
pub spec fn is_shifted(before: Mound, after: Mound, move: Move) -> Bool {
  has_right_sand = every column, depth in before.sand.depths {
    after.sand.depths[column] - depth
      == if column == move.from { -1 } else if column == move.to { 1 } else { 0 }
  }

  has_right_heat = every cell: Cell {
    source = if cell == after.top(move.to) { before.top(move.from) } else { cell }
    identical(after.heat.at(cell), before.heat.at(source))
  }

  has_right_sand and has_right_heat and identical(after.compost, before.compost)
}

pub fn Mound.shift(edit self, move: Move) {
  require @sand.allows(move)
  claim is_shifted(old self, self, move)

  source = @top(move.from)
  @sand.shift(move)
  @heat.carry(source, @top(move.to))
}

pub fn Mound.pass_tick(edit self, weather: Weather) {
  // Only digging moves sand.
  claim identical(@sand, old @sand)

  @compost = @compost.after_tick(weather.is_raining, @cover())
  @heat.flow(@sand, weather, @compost.vigor())
}
