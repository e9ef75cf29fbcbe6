import random
import ../helpers/years { advised_chore, tend, tended, tended_from, year_end, year_left_until }
import ./calendar { at }
import ./weather { Climate, Kind }

test "the outlook is exactly what then happens, in every kind of year and with any heap" {
  set_time_limit(120s)
  spring = Year(Climate(1, each(Kind.all)), loads: each(1..=6))
  var year = tended_from(spring, until: at(each(3, 9), 6))
  year.test_with_beak()
  expected = outlook(year) else panic("he has just tested")
  expect expected.size == 145
  for reading in expected {
    expect year.mound.chamber() == reading
    year.pass_tick()
  }

  expect outlook(year) is none
}

test "a morning's hunch goes by the peak, and an afternoon's by tomorrow's low" {
  expect hunch(at(1, 6), [340, 370, 310]) == :shade(370)
  expect hunch(at(1, 6), [330, 340, 310]) == :sun(340)
  expect hunch(at(1, 16), [340, 370, 310]) == :blanket(310)
  expect hunch(at(1, 16), [300, 370, 350]) == :vent(350)
  expect hunch(at(1, each(6, 16)), [330, 355, 330]) == :content
}

test "in three kind years, his hunches raise nearly every chick, and neglect loses most" {
  set_time_limit(120s)
  seed = each(1, 2, 3)
  expect tended(seed).clutch.chick_count() >= 16
  expect year_left_until(Year(Climate(seed)), year_end).clutch.chick_count() <= 7
}

// README.md quotes these figures.
test "over 200 years, his hunches raise from 13 to 17 chicks, and neglect from 0 to 10" {
  set_time_limit(20m)
  with_care = List.filled_by(200, seed => tended(seed).clutch.chick_count()).sorted()
  without = List
    .filled_by(200, seed => year_left_until(Year(Climate(seed)), year_end).clutch.chick_count())
    .sorted()
  expect (with_care[0], with_care[100], with_care[199]) == (13, 16, 17)
  expect (without[0], without[100], without[199]) == (0, 3, 10)
}

// README.md quotes these too. Each has the least, the median and the most, for 1 to 6 loads.
test "what his hunches raise depends on the kind of year and the heap" {
  set_time_limit(20m)
  (kind, raised) = each(
    (Kind.warm, [(14, 16, 17), (16, 18, 18), (16, 17, 18), (11, 13, 16), (8, 9, 14), (5, 7, 11)]),
    (Kind.cold, [(4, 6, 6), (5, 8, 10), (8, 11, 13), (11, 12, 15), (12, 13, 14), (8, 12, 13)]),
    (Kind.wet, [(7, 9, 12), (10, 12, 14), (14, 15, 17), (13, 15, 17), (8, 11, 15), (5, 7, 11)]),
    (Kind.dry, [(9, 12, 14), (9, 13, 14), (13, 13, 15), (12, 14, 15), (14, 14, 16), (14, 14, 16)]),
  )
  for loads in 1..=6 {
    chicks = List
      .filled_by(11, seed => tended_from(Year(Climate(seed, kind), loads)).clutch.chick_count())
      .sorted()
    expect (chicks[0], chicks[5], chicks[10]) == raised[loads - 1]
  }
}

test "raking for shade is advised at dawn, but not once the sand has baked" {
  (hour, advised) = each((6, some(Chore.rake)), (13, none))
  var year = year_left_until(Year(Climate(1)), at(1, hour))
  year.test_with_beak()
  expect hunch(year.now, outlook(year) else []) is :shade(_)
  expect advised_chore(year) == advised
}

test "each hint helps, whenever in the day it's asked for" (seed: Int) {
  set_time_limit(120s)
  var year = Year(Climate(seed)), generator = random.new(seed)
  while not year.is_over() {
    if generator.below(30) == 0 { tend(edit year) }
    year.pass_tick()
  }
}
