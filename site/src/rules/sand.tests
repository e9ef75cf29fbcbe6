fn after(kicks: [Move]) -> Sand {
  var sand = Sand()
  for kick in kicks {
    if sand.settle(kick) is some(move) { sand.shift(move) }
  }

  sand
}

test "a kick on level sand goes where it's aimed" {
  expect Sand().settle(Move { from: 20, to: 5 }) == Move { from: 20, to: 5 }
}

test "a cell that's dropped on the mound's side rolls to the foot of the slope" {
  expect Sand().settle(Move { from: 5, to: 26 }) == Move { from: 5, to: 28 }
}

test "digging in one place makes a crater, whose walls cave in" {
  sand = after(List.filled(8, Move { from: 20, to: 5 }))
  expect sand.depths[18..23] == [6, 4, 2, 4, 6]
}

test "a kick that would change nothing is refused" {
  expect Sand().settle(Move { from: 20, to: 20 }) is none
  expect Sand().settle(Move { from: 28, to: 26 }) is none
}

test "no digging loses a cell, or leaves a wall that couldn't stand" (drags: List<(Move, u8)>) {
  sand = after(drags.flat_map(((kick, times)) => List.filled(Int(times) % 40, kick)))
  expect sand.depths.sum() == 140
  for column in 1..column_count {
    expect (sand.depths[column] - sand.depths[column - 1]).abs() <= 2
  }
}
