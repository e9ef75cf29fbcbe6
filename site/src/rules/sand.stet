// The loose sand, as a stack of cells on each column of level ground.
import json { Json }

pub const column_count = 41
pub const middle = 20
pub const max_depth = 12
pub const total_cells = 140

// Packed sand stands in a wall this many cells high. Any more, and the wall caves in.
const steepest_wall = 2

// He begins with a modest mound, and the rest of his sand spread round it. These are the
// depths from the middle column out to either edge.
const first_depths = [6, 6, 6, 6, 6, 5, 5, 4, 3, 3, 3, 2, 2, 2, 2, 2, 2, 2, 2, 2, 2]

pub type Column = Int where 0 <= it < column_count
pub type Depth = Int where 0 <= it <= max_depth

pub data Move { from: Column, to: Column }

// A kick at its own column is aimed neither way, so nothing opposes it.
fn Move.opposes(self, kick: Move) -> Bool {
  (kick.from < kick.to and @to < @from) or (kick.to < kick.from and @from < @to)
}

pub type Sand { pub readonly depths: List<Depth> }
  claim @depths.size == column_count
  // No cell of sand is ever created or lost.
  claim @depths.sum() == total_cells

pub Sand is Json

pub fn Sand.new() -> Sand {
  Sand { depths: List.filled_by(column_count, column => first_depths[(column - middle).abs()]) }
}

pub fn Sand.depth(self, column: Column) -> Depth { @depths[column] }

pub fn Sand.allows(self, move: Move) -> Bool {
  claim result == (move.from != move.to and @depths[move.from] != 0 and @depths[move.to] != 12)

  move.from != move.to and @depth(move.from) > 0 and @depth(move.to) < max_depth
}

// Takes the top cell off one column, and puts it on another.
pub fn Sand.shift(edit self, move: Move) {
  require @allows(move)
  claim @depth(move.from) == old @depth(move.from) - 1
  claim @depth(move.to) == old @depth(move.to) + 1
  claim every column in 0..column_count {
    column == move.from or column == move.to or @depths[column] == old @depths[column]
  }

  @depths[move.from] -= 1
  @depths[move.to] += 1
}

// No wall beside this column would cave in if it were dug.
spec fn Sand.is_firm(self, column: Column) -> Bool {
  every side, depth in @depths { (side - column).abs() != 1 or depth - @depths[column] < 2 }
}

// A cell that's dropped on this column has nowhere to roll.
spec fn Sand.is_resting_place(self, column: Column) -> Bool {
  every side, depth in @depths { (side - column).abs() != 1 or depth >= @depths[column] }
}

// How many cells higher the sand is at a move's end than a slope of one in one would make it.
spec fn Sand.steepness(self, from: Column, to: Column) -> Int {
  @depths[to] - @depths[from] - (to - from).abs()
}

spec fn is_between(column: Column, one_end: Column, other_end: Column) -> Bool {
  one_end <= column <= other_end or other_end <= column <= one_end
}

// What a kick really does, once walls have caved in and the loose cell has stopped rolling. It's
// none if there's no sand to kick, or if the cell would end up where it began or go the wrong way.
pub fn Sand.settle(self, kick: Move) -> Move? {
  claim if result is some(move) { @allows(move) }

  // There's a move if there's sand to kick and room to land, unless it's up a slope.
  claim if @allows(kick) and @steepness(kick.from, kick.to) < 0 { result is not none }

  // It's just as it was aimed, unless a wall caves in or the cell rolls, and those only go
  // downhill.
  claim if result is some(move) {
    @is_firm(move.from)
      and @steepness(kick.from, move.from) >= 0
      and (move.from == kick.from) == @is_firm(kick.from)
  }

  claim if result is some(move) {
    @is_resting_place(move.to)
      and @steepness(move.to, kick.to) >= 0
      and (move.to == kick.to) == @is_resting_place(kick.to)
  }

  settled = Move { from: @caving_into(kick.from), to: @rolling_from(kick.to) }
  if @allows(settled) and not settled.opposes(kick) { settled } else { none }
}

// Whether a cell can be dug from this very column.
pub fn Sand.can_give(self, column: Column) -> Bool {
  @depth(column) > 0 and @caving_into(column) == column
}

// Whether a cell that's dropped on this column stays there.
pub fn Sand.can_hold(self, column: Column) -> Bool {
  @depth(column) < max_depth and @rolling_from(column) == column
}

// The column that gets shorter when sand is dug from this one.
fn Sand.caving_into(self, dug: Column) -> Column {
  claim @is_firm(result) and @steepness(dug, result) >= 0
  claim if @is_firm(dug) { result == dug }
  claim every passed: Column {
    not is_between(passed, dug, result) or @steepness(dug, passed) >= 0
  }

  var column = dug
  loop {
    decreases max_depth - @depth(column)

    wall = neighbors(column).first_where(side => @depth(side) >= @depth(column) + steepest_wall)
    column = wall else return column
  }
}

// The column where a cell comes to rest when it's dropped on this one.
fn Sand.rolling_from(self, dropped: Column) -> Column {
  claim @is_resting_place(result) and @steepness(result, dropped) >= 0
  claim if @is_resting_place(dropped) { result == dropped }
  claim every passed: Column {
    not is_between(passed, dropped, result) or @steepness(passed, dropped) >= 0
  }

  var column = dropped
  loop {
    decreases @depth(column)

    column = neighbors(column).first_where(side => @depth(side) < @depth(column)) else return column
  }
}

// The one nearer the middle comes first, so that both sides of the mound behave alike.
fn neighbors(column: Column) -> List<Column> {
  claim every side: Column { result.has(side) == ((side - column).abs() == 1) }

  inward = if column < middle { 1 } else { -1 }
  [column + inward, column - inward].filter_map(side => Column.of(side))
}
