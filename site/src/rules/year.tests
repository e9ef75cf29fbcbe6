fn year_at(day: Int, hour: Int) -> Year {
  var year = Year(Climate(1))
  while year.now < at(day, hour) { year.pass_tick() }
  year
}

test "a day's effort is 120 cells, and comes back at dawn" {
  var year = year_at(1, 7)
  for _ in 0..60 {
    _ = year.kick(Move { from: 20, to: 5 })
    _ = year.kick(Move { from: 5, to: 20 })
  }

  expect year.kick(Move { from: 20, to: 5 }) fails Refusal.worn_out
  expect year.test_with_beak() fails Refusal.worn_out
  while year.now < at(2, 6) - 1 { year.pass_tick() }
  expect year.effort == 0
  year.pass_tick()
  expect year.effort == 120
}

test "he doesn't work at night" {
  var year = year_at(1, 20)
  expect year.kick(Move { from: 20, to: 5 }) fails Refusal.asleep
  expect year.test_with_beak() fails Refusal.asleep
}

test "a test lasts six hours, and isn't paid for twice" {
  var year = year_at(1, 13)
  expect not year.senses_heat()
  year.test_with_beak()
  expect year.test_with_beak() fails Refusal.just_tested
  expect year.effort == 114
  while year.senses_heat() { year.pass_tick() }
  expect year.now == at(1, 19) + 1
}

test "the hen comes at noon on the first 18 days, and then the year ends and stands still" {
  var year = year_at(1, 6)
  while not year.is_over() { year.pass_tick() }
  expect year.visits.map(visit => visit.at) == List.filled_by(18, day => day * 144 + 72)
  ended = copy year
  year.pass_tick()
  expect year == ended
  expect year.kick(Move { from: 20, to: 5 }) fails Refusal.year_over
}
