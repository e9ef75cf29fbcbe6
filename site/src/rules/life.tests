import ./heat { Heat }
import ./outlook { tended_from }
import ./sand { Move }
import ./year { raising }

// A life whose years have ended with these chicks, after winters in which he took these loads.
pub fn lived(chicks: [Int], loads: [Int] = [3, 3, 3, 3], seed: Int = 1) -> Life {
  var life = Life(seed)
  for winters, count in chicks {
    if winters > 0 { life = after_winter(life, loads[winters - 1]) }
    life.year = raising(life.year, count)
  }

  life
}

// Takes a year that has just begun to its last tick but one.
pub fn nearly_raising(take life: Life, chicks: Int) -> Life {
  end = raising(life.year, chicks).now
  life.year = raising(life.year, chicks, until: end - 1)
  life
}

pub fn in_winter(take life: Life) -> Life {
  life.begin_winter()
  life
}

pub fn after_winter(take life: Life, loads: Int) -> Life {
  life.begin_winter()
  life.choose(loads)
  life.begin_spring()
  life
}

test "the later kinds come in every order, and each year has a shuffle of its own" {
  lives = List.filled_by(200, seed => Life(seed))
  expect Set.of(lives.map(life => life.kinds())).size == 24
  for life in lives {
    expect life.kinds()[0] == :usual and Set.of(life.kinds()).size == 5
    expect Set.of(life.coming.map(climate => climate.skies) + [life.year.climate.skies]).size == 5
  }
}

test "of the 14 loads that fall, he can take 1, 6, 4 and 2, which leaves 1" {
  var life = lived([0])
  for (lying, most, taken) in [(5, 5, 1), (7, 6, 6), (4, 4, 4), (3, 3, 2)] {
    life.begin_winter()
    expect (life.scrub(), life.largest_choice()) == (lying, most) and life.choice == 3
    for loads in [taken, 0, most + 1] { life.choose(loads) }
    life.begin_spring()
    life.year = raising(life.year, 0)
  }

  expect (life.raked(), life.scrub()) == (13, 1)
  expect life.is_finished() and in_winter(life) == life
}

test "years of 16, 12, 9, 14 and 11 chicks make 62" {
  life = lived([16, 12, 9, 14, 11])
  expect life.outcomes().map(outcome => outcome.chicks) == [16, 12, 9, 14, 11]
  expect life.total() == 62
}

test "spring has the sand that he left, and all else as in year 1" {
  var life = Life(each(1..=4))
  for _ in 0..2 { _ = life.dig(:chore(:rake)) }
  life.test_with_beak()
  while not life.year.is_over() { life.pass_tick() }
  loads = each(1..=5)
  year = after_winter(life, loads).year
  expect year.mound.sand.depths[17..24] == [8; 7] and year.mound.sand.depths[..7] == [1; 7]
  expect year.mound.heat == Heat() and year.readings == [354]
  expect (year.now, year.effort, year.clutch.eggs.size) == (36, 120, 0) and year.last_test is none
  leaves = year.mound.compost
  expect leaves.fuel == 1.0 and leaves.loads == loads
  expect leaves.dampness == if year.climate.kind == :dry { 0.5 } else { 0.9 }
}

test "a life that's played by the hints, with the heaps that winter advises, is a good one" {
  set_time_limit(120s)
  var life = Life(each(1, 2))
  life.year = tended_from(life.year)
  while life.coming.first() is some(next) {
    wanted = match next.kind {
      :warm => 2
      :cold => 5
      else => 3
    }

    life = after_winter(life, wanted)
    life.year = tended_from(life.year)
    expect json.try_decode<Life>(json.encode(life)) == life and life.year.mound.heat.is_on_scale()
  }

  expect life.is_finished() and life.total() >= 70
}

type Wish = Int where -1 <= it <= 8
type Step = end_year(Chicks) | winter | choose(Wish) | spring | kick(Move) | reload
type Steps = List<Step> where it.size <= 4

// The drawn steps come before, between and after those that take him through a whole life.
test "whatever is tried at any stage, the leaves and the chicks agree with a plain tally" (
  tries: Steps,
) {
  set_time_limit(120s)
  var life = Life(1), number = 1, is_over = false, choice: Int? = none, lying = 0, total = 0
  round = tries + [:end_year(2)] + tries + [:winter] + tries + [:spring]
  for step in List.filled(5, round).flat_map(steps => steps) {
    sand = copy life.year.mound.sand
    was_over = copy is_over
    match step {
      :end_year(chicks) => if not is_over {
        life.year = raising(life.year, chicks)
        is_over = true
        total += chicks
      }
      :winter => {
        life.begin_winter()
        if is_over and choice is none and number < 5 {
          lying += if number == 1 { 5 } else { 3 }
          choice = 3
        }
      }
      :choose(loads) => {
        life.choose(loads)
        if choice is not none and 1 <= loads <= min(6, lying) { choice = loads }
      }
      :spring => {
        life.begin_spring()
        if choice.take() is some(loads) {
          lying -= loads
          number += 1
          is_over = false
        }
      }
      :kick(aimed) => _ = life.dig(:kick(aimed))
      :reload => life = json.decode<Life>(json.encode(life))
    }

    expect (life.number(), life.scrub(), life.total()) == (number, lying, total)
    expect life.choice.map(loads => Int(loads)) == choice and life.kinds() == Life(1).kinds()
    if was_over { expect life.year.mound.sand == sand }
  }

  expect life.is_finished()
}

test "a life that no play could reach isn't read" {
  life = in_winter(lived([16, 12, 9], loads: [5, 1]))
  text = json.encode(life)
  expect json.try_decode<Life>(text) == life
  kinds = life.kinds().map(kind => json.encode(kind))
  forgeries: List<(Text, Text)> = [
    (`"loads":5`, `"loads":6`),  // Enough had fallen by the second winter, but not by the first.
    (`"loads":1`, `"loads":4`),
    (`"loads":1`, `"loads":0`),
    (`"loads":4`, `"loads":3`),
    (`"choice":3`, `"choice":6`),
    (`"choice":3`, `"choice":0`),
    (`"chicks":16`, `"chicks":19`),
    (`"chicks":16`, `"chicks":-1`),
    (`"past":[`, `"past":[{"kind":"usual","loads":4,"chicks":1},`),
    (json.encode(life.year), json.encode(Year(life.year.climate, loads: 1))),
    (kinds[0], kinds[1]),
    (kinds[1], kinds[2]),
    (kinds[2], kinds[3]),
    (kinds[4], kinds[3]),
  ]
  for (real, forged) in forgeries {
    expect json.try_decode<Life>(text.replace(real, forged)) is none
  }
}
