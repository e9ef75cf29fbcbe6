fn after(kicks: [Move]) -> Sand {
  var sand = Sand()
  for kick in kicks {
    if sand.settle(kick) is some(move) { sand.shift(move) }
  }

  sand
}

test "a kick on level sand goes where it's aimed" {
  expect Sand().settle(Move { from: 20, to: 5 }) == Move { from: 20, to: 5 }
}

test "a cell that's dropped on the mound's side rolls to the foot of the slope" {
  expect Sand().settle(Move { from: 5, to: 26 }) == Move { from: 5, to: 28 }
}

test "digging in one place makes a crater, whose walls cave in" {
  sand = after(List.filled(8, Move { from: 20, to: 5 }))
  expect sand.depths[18..23] == [6, 4, 2, 4, 6]
}

test "a kick that would change nothing is refused" {
  expect Sand().settle(Move { from: 20, to: 20 }) is none
  expect Sand().settle(Move { from: 28, to: 26 }) is none
}

test "no digging loses a cell, or leaves a wall that couldn't stand" (drags: List<(Move, u8)>) {
  sand = after(drags.flat_map(((kick, times)) => List.filled(Int(times) % 40, kick)))
  expect sand.depths.sum() == 140
  for column in 1..column_count {
    expect (sand.depths[column] - sand.depths[column - 1]).abs() <= 2
  }
}

test "a kick stops before a cell would go the wrong way" {
  // The second cell would cave in from 21, and roll back to 20.
  expect after([Move { from: 20, to: 21 }]).settle(Move { from: 20, to: 21 }) is none

  // These would roll back past the column that they left.
  expect Sand().settle(Move { from: 13, to: 14 }) is none
  expect Sand().settle(Move { from: 27, to: 26 }) is none
}

test "a cell may cave in from where he aims, if it then rolls on the same way" {
  expect after([Move { from: 5, to: 6 }]).settle(Move { from: 5, to: 6 }) == Move { from: 6, to: 7 }
}
