// Lives to test with, at any point from the first spring to the fifth summary.
import ../rules/calendar { Tick }
import ../rules/chores { Chore }
import ../rules/life { Life, with_year }
import ../rules/sand { Move }
import ../rules/weather { Climate, Kind, Sky }
import ./years { raising, year_left_until }

// The start of year `number`, with this heap, in the first life where that year is of this kind and
// begins with these days. The years before it raised no chicks and moved no sand, and each earlier
// winter took just one load. Year 1 is always Usual, with 4.
pub fn spring(number: Int, kind: Kind = :usual, loads: Int = 4, days: [Sky] = []) -> Life {
  var seed = 0
  while not is_like(climates_of(Life(seed))[number - 1], kind, days) { seed += 1 }
  if number == 1 { return Life(seed) }
  after_winter(lived(List.filled(number - 1, 0), loads: [1, 1, 1], seed: seed), loads)
}

fn climates_of(life: Life) -> List<Climate> { [life.year.climate] + life.coming }

fn is_like(climate: Climate, kind: Kind, days: [Sky]) -> Bool {
  climate.kind == kind
    and List.filled_by(days.size, earlier => climate.sky(earlier + 1))[..] == days
}

// The spring in which leaves are added. What he didn't take of 5 loads is still in the scrub.
pub fn cold_spring(loads: Int = 2) -> Life {
  spring(2, kind: :cold, loads: loads, days: [:clear, :cold_snap])
}

// A life whose years have ended with these chicks, after winters in which he took these loads.
pub fn lived(chicks: [Int], loads: [Int] = [3, 3, 3, 3], seed: Int = 1) -> Life {
  var life = Life(seed)
  for winters, count in chicks {
    if winters > 0 { life = after_winter(life, loads[winters - 1]) }
    life = with_year(life, raising(life.year, count))
  }

  life
}

// Takes a year that has just begun to its last tick but one.
pub fn nearly_raising(life: Life, chicks: Int) -> Life {
  end = raising(life.year, chicks).now
  with_year(life, raising(life.year, chicks, until: end - 1))
}

pub fn left_until(life: Life, until: Tick) -> Life {
  with_year(life, year_left_until(life.year, until))
}

pub fn in_winter(take life: Life) -> Life {
  life.begin_winter()
  life
}

pub fn after_winter(take life: Life, loads: Int) -> Life {
  life.begin_winter()
  life.choose(loads)
  life.begin_spring()
  life
}

pub fn after_chores(take life: Life, chore: Chore, count: Int) -> Life {
  for _ in 0..count { _ = life.dig(:chore(chore)) }
  life
}

// He kicks one cell to and fro, until he has just this much effort.
pub fn tired_to(life: Life, effort: Int) -> Life {
  var year = copy life.year
  while year.effort > effort {
    (from, to) = if year.effort % 2 == 0 { (20, 5) } else { (5, 20) }
    _ = year.kick(Move { from, to })
  }

  with_year(life, year)
}
