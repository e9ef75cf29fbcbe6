import ../rules/weather { Climate }

test "the sand on show and the sand in the air add up, and catch up with the rules" (
  kicks: List<Move>,
) {
  var year = Year(Climate(1))
  var stage = Stage(year)
  for kick in kicks {
    move = year.kick(kick) catch _ { continue }
    stage.errands.push(:kick(Clod { move, degrees: 20.0 }))
    stage.advance(0.1, year)
    expect stage.settled_depths(year).sum() + stage.clods.size == 140
  }

  for _ in 0..600 { stage.advance(0.1, year) }
  expect stage.depths.map(depth => depth.round()) == Stage(year).depths
  expect stage.cock.activity == :standing
}

test "he goes to the scrub for each load, backs in with it, and shows the same sand throughout" {
  year = Year(Climate(1))
  (loads, frame_seconds) = (each(1..=4), each(0.016, 0.25))
  var stage = Stage(year), gathered = 0, delivered = 0
  for _ in 0..loads { stage.fetch_load() }
  while stage.seconds < 15.0 {
    had_load = copy stage.cock.has_load
    stage.advance(frame_seconds, year)
    if stage.cock.has_load {
      expect stage.cock.activity == :kicking and stage.cock.facing == -1.0
      if not had_load { gathered += 1 }
    }

    delivered += stage.showers.count(shower => shower.age == 0.0 and shower.x > 390.0)
    expect stage.depths == Stage(year).depths
  }

  expect (gathered, delivered) == (loads, loads)
  expect stage.showers.is_empty() and stage.cock.activity == :standing
}
