// A bout of digging: all the cells that one chore or one aimed kick moves.
import ./chores { Chore, cells_per_chore }
import ./sand { Column, Move, Sand }
import ./year { Year }

const cells_per_kick = 5

pub type Bout = chore(Chore) | kick(aimed: Move)

// A cell that he has moved, and how warm it is.
pub data Dug { move: Move, degrees: F64 }

table most_cells(bout: Bout) -> Int {
  :chore(_) => cells_per_chore
  :kick(_)  => cells_per_kick
}

fn Bout.next_kick(self, sand: Sand) -> Move? {
  match self {
    :chore(chore) => chore.next_move(sand)
    :kick(aimed) => aimed
  }
}

pub fn dig(edit year: Year, bout: Bout) -> List<Dug> {
  // It returns just the cells that moved, and he pays for those alone.
  claim year.effort == old year.effort - result.size
  claim every column: Column {
    year.mound.sand.depths[column] == old year.mound.sand.depths[column] + gain(result, column)
  }

  claim if result.is_empty() { identical(year, old year) }
  claim if old year.is_over() { result.is_empty() }
  claim never panics
  claim terminates

  // A kick moves five cells, unless he can't go on.
  claim if bout is :kick(aimed) and result.size != 5 {
    result.size < 5 and (year.obstacle(1) is not none or year.mound.sand.settle(aimed) is none)
  }

  // None of them goes against the way that it was aimed.
  claim if bout is :kick(aimed) and aimed.from != aimed.to {
    every cell in result { (cell.move.from < cell.move.to) == (aimed.from < aimed.to) }
  }

  var cells = List<Dug>()
  for _ in 0..most_cells(bout) {
    chosen = bout.next_kick(year.mound.sand) else break
    move = year.kick(chosen) catch _ { break }
    cells.push(Dug { move, degrees: year.mound.heat.at(year.mound.top(move.to)) })
  }

  cells
}

spec fn gain(cells: [Dug], column: Column) -> Int {
  cells.count(cell => cell.move.to == column) - cells.count(cell => cell.move.from == column)
}

// How many cells a kick would move now. It's tried on a copy, so aiming changes nothing.
pub fn cells_to_kick(year: Year, aimed: Move) -> Int {
  claim result == cost_of_kick(year, aimed)

  var trial = copy year
  dig(edit trial, :kick(aimed)).size
}

spec fn cost_of_kick(year: Year, aimed: Move) -> Int {
  var after = copy year
  _ = dig(edit after, :kick(aimed))
  year.effort - after.effort
}
