fn after(kicks: [Move]) -> Sand {
  var sand = Sand()
  for kick in kicks {
    if sand.settle(kick) is some(move) { sand.shift(move) }
  }

  sand
}

test "a kick on level sand goes where it's aimed" {
  expect Sand().settle(Move { from: 20, to: 5 }) == Move { from: 20, to: 5 }
}

test "a cell that's dropped on the mound's side rolls to the foot of the slope" {
  expect Sand().settle(Move { from: 5, to: 26 }) == Move { from: 5, to: 28 }
}

test "digging in one place makes a crater, whose walls cave in" {
  sand = after(List.filled(8, Move { from: 20, to: 5 }))
  expect sand.depths[18..23] == [6, 4, 2, 4, 6]
}

test "a kick that would change nothing is refused" {
  expect Sand().settle(Move { from: 20, to: 20 }) is none
  expect Sand().settle(Move { from: 28, to: 26 }) is none
}

test "no digging loses a cell, or leaves a wall that couldn't stand" (drags: List<(Move, u8)>) {
  sand = after(drags.flat_map(((kick, times)) => List.filled(Int(times) % 40, kick)))
  expect sand.depths.sum() == 140
  for column in 1..column_count {
    expect (sand.depths[column] - sand.depths[column - 1]).abs() <= 2
  }
}

test "a kick stops before a cell would go the wrong way" {
  // The second cell would cave in from 21, and roll back to 20.
  expect after([Move { from: 20, to: 21 }]).settle(Move { from: 20, to: 21 }) is none

  // These would roll back past the column that they left.
  expect Sand().settle(Move { from: 13, to: 14 }) is none
  expect Sand().settle(Move { from: 27, to: 26 }) is none
}

test "a cell may cave in from where he aims, if it then rolls on the same way" {
  expect after([Move { from: 5, to: 6 }]).settle(Move { from: 5, to: 6 }) == Move { from: 6, to: 7 }
}

// Goes from column to column while there's a step to take, and tries the inner side first.
fn end_of_slope(depths: [Depth], column: Int, is_step: fn(Int) -> Bool) -> Int {
  for side in if column < 20 { [column + 1, column - 1] } else { [column - 1, column + 1] } {
    if 0 <= side <= 40 and is_step(depths[side] - depths[column]) {
      return end_of_slope(depths, side, is_step)
    }
  }

  column
}

test "every kick caves in and rolls, unless that would go against its aim" (drags: List<Move>) {
  sand = after(drags.flat_map(kick => List.filled(5, kick)))
  for dug in 0..41 {
    from = end_of_slope(sand.depths, dug, rise => rise >= 2)
    for target in 0..41 {
      to = end_of_slope(sand.depths, target, rise => rise < 0)
      can_move = from != to and sand.depths[from] > 0 and sand.depths[to] < 12
      is_backward = (to - from) * (target - dug) < 0
      expected: Move? = if can_move and not is_backward { Move { from, to } } else { none }
      expect sand.settle(Move { from: dug, to: target }) == expected
    }
  }
}
