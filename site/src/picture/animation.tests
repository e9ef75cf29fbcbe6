import ../rules/weather { Climate }

test "the sand on show and the sand in the air add up, and catch up with the rules" (
  kicks: List<Move>,
) {
  var year = Year(Climate(1))
  var animation = Animation(year)
  for kick in kicks {
    move = year.kick(kick) catch _ { continue }
    animation.errands.push(:kick(Clod { move, degrees: 20.0 }))
    animation.advance(0.1, year)
    expect animation.settled_depths(year).sum() + animation.clods.size == 140
  }

  for _ in 0..600 { animation.advance(0.1, year) }
  expect animation.depths.map(depth => depth.round()) == Animation(year).depths
  expect animation.cock.activity == :standing
}

test "he goes to the scrub for each load, backs in with it, and shows the same sand throughout" {
  year = Year(Climate(1))
  (loads, frame_seconds) = (each(1..=4), each(0.016, 0.25))
  var animation = Animation(year), gathered = 0, delivered = 0
  for _ in 0..loads { animation.fetch_load() }
  while animation.seconds < 15.0 {
    had_load = copy animation.cock.has_load
    animation.advance(frame_seconds, year)
    if animation.cock.has_load {
      expect animation.cock.activity == :kicking and animation.cock.facing == -1.0
      if not had_load { gathered += 1 }
    }

    delivered += animation.showers.count(shower => shower.age == 0.0 and shower.x > 390.0)
    expect animation.depths == Animation(year).depths
  }

  expect (gathered, delivered) == (loads, loads)
  expect animation.showers.is_empty() and animation.cock.activity == :standing
}
