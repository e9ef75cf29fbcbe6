const fresh = Egg { cell: Cell { column: 20, row: 6 }, laid: 0 }

fn kept(take egg: Egg, reading: Reading, ticks: Int, surface: Row = 11) -> Egg {
  for now in 1..=ticks { egg = egg.after_tick(now, reading, surface) }
  egg
}

test "an egg at an ideal temperature hatches in exactly four days" {
  reading = each(320, 340, 360)
  expect kept(fresh, reading, 4 * 144 - 1).stage == :growing
  expect kept(fresh, reading, 4 * 144).stage == :digging(6)
}

test "a cool egg is slow, but comes to no harm" {
  egg = kept(fresh, 305, 4 * 144)
  expect (egg.percent_grown(), egg.percent_health()) == (75, 100)
}

test "a day at one degree too many is fatal, and so is half a day at two too few" {
  expect kept(fresh, 390, 143).percent_health() == 1
  expect kept(fresh, 390, 144).stage == :lost(:overheated)
  expect kept(fresh, 280, 71).stage == :growing
  expect kept(fresh, 280, 72).stage == :lost(:chilled)
}

test "harm doesn't heal" {
  expect kept(kept(fresh, 400, 36), 340, 144).percent_health() == 50
}

test "an egg that's fatally harmed at the tick when it would hatch is lost" {
  ripe = Egg { ..fresh, growth: full_growth - 1, harm: fatal_harm - 1 }
  expect kept(ripe, 380, 1).stage == :digging(6)
  expect kept(ripe, 381, 1).stage == :lost(:overheated)
}

test "a chick climbs a cell each half hour, so a higher mound takes longer" {
  chick = Egg { ..fresh, growth: full_growth, stage: :digging(6) }
  expect kept(chick, 340, 17).stage == :digging(11)
  expect kept(chick, 340, 18).stage == :away
  expect kept(chick, 340, 18, surface: 15).stage == :digging(12)
}

test "a chick that's uncovered on its way up walks free" {
  chick = Egg { ..fresh, growth: full_growth, stage: :digging(12) }
  expect kept(chick, 340, 3, surface: 8).stage == :away
}
