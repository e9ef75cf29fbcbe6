import ../rules/weather { Climate }

test "the sand on show and the sand in the air add up, and catch up with the rules" (
  kicks: List<Move>,
) {
  var year = Year(Climate(1))
  var stage = Stage(year)
  for kick in kicks {
    move = year.kick(kick) catch _ { continue }
    stage.errands.push(:kick(Clod { move, degrees: 20.0 }))
    stage.advance(0.1, year)
    expect stage.settled_depths(year).sum() + stage.clods.size == 140
  }

  for _ in 0..600 { stage.advance(0.1, year) }
  expect stage.depths.map(depth => depth.round()) == Stage(year).depths
  expect stage.cock.activity == :standing
}
