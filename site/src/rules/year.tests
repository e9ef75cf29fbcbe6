import ../helpers/years { hold, year_end, year_left_until }
import ./heat { Heat }

// Only this file may write to a year. helpers/years.tests has all that's built on that.
pub fn set_heat(edit year: Year, heat: Heat) { year.mound.heat = heat }

test "a day's effort is 120 cells, and comes back at dawn" {
  var year = year_left_until(Year(Climate(1)), at(1, 7))
  for _ in 0..60 {
    _ = year.kick(Move { from: 20, to: 5 })
    _ = year.kick(Move { from: 5, to: 20 })
  }

  expect year.kick(Move { from: 20, to: 5 }) fails Refusal.worn_out
  expect year.test_with_beak() fails Refusal.worn_out
  year = year_left_until(year, at(2, 6) - 1)
  expect year.effort == 0
  year.pass_tick()
  expect year.effort == 120
}

test "he doesn't work at night" {
  var year = year_left_until(Year(Climate(1)), at(1, 20))
  expect year.kick(Move { from: 20, to: 5 }) fails Refusal.asleep
  expect year.test_with_beak() fails Refusal.asleep
}

test "a test lasts six hours, and isn't paid for twice" {
  var year = year_left_until(Year(Climate(1)), at(1, 13))
  expect not year.senses_heat()
  year.test_with_beak()
  expect year.test_with_beak() fails Refusal.just_tested
  expect year.effort == 114
  while year.senses_heat() { year.pass_tick() }
  expect year.now == at(1, 19) + 1
}

test "the hen comes at noon on the first 18 days, and then the year ends and stands still" {
  var year = year_left_until(Year(Climate(1)), year_end)
  expect year.visits.map(visit => visit.at) == List.filled_by(18, day => day * 144 + 72)
  ended = copy year
  year.pass_tick()
  expect year == ended
  expect year.kick(Move { from: 20, to: 5 }) fails Refusal.year_over
}

test "the last egg's fate is known before dusk on day 24, however slowly it grows" {
  (degrees, end, chicks) = each(
    (29.9, at(24, 19) + 3, 1),  // It hatches at 15:50, and climbs eight cells.
    (38.1, at(24, 19) + 3, 1),
    (29.8, at(23, 12), 0),
    (38.2, at(23, 12), 0),
  )
  var year = Year(Climate(1))
  hold(edit year, 31.0, at(18, 11))
  hold(edit year, 34.0, at(18, 12))
  hold(edit year, degrees, year_end)
  expect (year.now, year.clutch.eggs.size, year.clutch.chick_count()) == (end, 1, chicks)
}

test "the year waits past dusk on day 24 for the slowest egg's chick" {
  var year = Year(Climate(1))
  hold(edit year, 31.0, at(18, 11))
  hold(edit year, 34.0, at(18, 12))
  hold(edit year, 29.8, at(23, 12) - 1)
  hold(edit year, 30.0, at(24, 18) - 1)
  expect year.clutch.eggs.map(egg => (egg.stage, egg.percent_health())) == [(:growing, 1)]
  hold(edit year, 30.0, at(24, 20))
  expect year.clutch.eggs[0].stage == :digging(10) and not year.is_over()
  hold(edit year, 30.0, year_end)
  expect (year.now, year.clutch.chick_count()) == (at(24, 22), 1)
}

test "a year that no play could reach isn't read" {
  (real, forged) = each(
    (`"growth":360`, `"growth":-5`),
    (`"growth":360`, `"growth":361`),  // This egg is six ticks old.
    (`"growth":360,"harm":0`, `"growth":360,"harm":-5`),
    (`"growth":360,"harm":0`, `"growth":360,"harm":1440`),
    (`"stage":"growing"`, `"stage":"away"`),
    (`"stage":"growing","growth":360`, `"stage":"away","growth":34560`),
    (`"column":21`, `"column":2`),
    (`"column":21`, `"column":19`),
    (`"laid":216`, `"laid":72`),
    (`"laid":216`, `"laid":215`),
    (`"laid":216`, `"laid":9223372036854775807`),
    (`"reading":359`, `"reading":358`),
    (`"reading":359,"verdict":"laid"`, `"reading":359,"verdict":"no_room"`),
    (`"now":222`, `"now":9223372036854775807`),
  )
  year = year_left_until(Year(Climate(1)), at(2, 13))
  text = json.encode(year)
  expect json.try_decode<Year>(text) == year
  expect json.try_decode<Year>(text.replace(real, forged)) is none
}
