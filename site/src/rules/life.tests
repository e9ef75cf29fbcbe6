import ../helpers/lives {
  after_chores, after_winter, cold_spring, in_winter, left_until, lived, tired_to,
}
import ../helpers/years { raising, tended_from, year_end }
import ./calendar { at }
import ./outlook { outlook }
import ./sand { Move }

// Only this file may write to a life. helpers/lives.tests has all that's built on that.
pub fn with_year(life: Life, take year: Year) -> Life { Life { ..life, year } }

test "the later kinds come in every order, and each year has a shuffle of its own" {
  lives = List.filled_by(200, seed => Life(seed))
  expect Set.of(lives.map(life => life.kinds())).size == 24
  for life in lives {
    expect life.kinds()[0] == :usual and Set.of(life.kinds()).size == 5
    expect Set.of(life.coming.map(climate => climate.skies) + [life.year.climate.skies]).size == 5
  }
}

test "of the 14 loads that fall, he can take 1, 6, 4 and 2, which leaves 1" {
  var life = lived([0])
  for (lying, most, taken) in [(5, 5, 1), (7, 6, 6), (4, 4, 4), (3, 3, 2)] {
    life.begin_winter()
    expect (life.scrub(), life.largest_choice()) == (lying, most) and life.choice == 3
    for loads in [taken, 0, most + 1] { life.choose(loads) }
    life.begin_spring()
    life.year = raising(life.year, 0)
  }

  expect (life.loads_taken(), life.scrub()) == (13, 1)
  expect life.is_finished() and in_winter(life) == life
}

test "years of 16, 12, 9, 14 and 11 chicks make 62" {
  life = lived([16, 12, 9, 14, 11])
  expect life.outcomes().map(outcome => outcome.chicks) == [16, 12, 9, 14, 11]
  expect life.total() == 62
}

test "spring has the sand that he left, and all else as in year 1" {
  var life = after_chores(Life(each(1..=4)), :rake, 2)
  life.test_with_beak()
  loads = each(1..=5)
  year = after_winter(left_until(life, year_end), loads).year
  expect year.mound.sand.depths[17..24] == [8; 7] and year.mound.sand.depths[..7] == [1; 7]
  expect year.mound.heat == Heat() and year.readings == [354]
  expect (year.now, year.effort, year.clutch.eggs.size) == (36, 120, 0) and year.last_test is none
  leaves = year.mound.compost
  expect leaves.fuel == 1.0 and leaves.loads == loads
  expect leaves.dampness == if year.climate.kind == :dry { 0.5 } else { 0.9 }
}

test "a life that's played by the hints, with the heaps that winter advises, is a good one" {
  set_time_limit(120s)
  var life = Life(each(1, 2))
  life.year = tended_from(life.year)
  while life.coming.first() is some(next) {
    wanted = match next.kind {
      :warm => 2
      :cold => 5
      else => 3
    }

    life = after_winter(life, wanted)
    life.year = tended_from(life.year)
    expect json.try_decode<Life>(json.encode(life)) == life and life.year.mound.heat.is_on_scale()
  }

  expect life.is_finished() and life.total() >= 70
}

test "a load that's added is as if it had been taken in winter, but for the effort" {
  var life = cold_spring(2)
  for _ in 0..2 { life.add_leaves() }
  expect life.year.mound == cold_spring(4).year.mound
  expect (life.scrub(), life.year.effort) == (1, 60)
  winter = in_winter(left_until(life, year_end))
  expect (winter.outcomes()[1].loads, winter.scrub()) == (4, 4)
}

test "he gives the first reason why he can't add leaves, and nothing changes" {
  set_time_limit(120s)
  full = after_winter(lived([0, 0], loads: [2]), 6)
  expect (full.scrub(), Life(1).scrub(), cold_spring(5).scrub()) == (0, 0, 0)
  refused: List<(Life, Refusal)> = [
    (left_until(full, year_end), :year_over),
    (in_winter(lived([0])), :year_over),
    (left_until(tired_to(full, 29), at(1, 20)), :asleep),
    (tired_to(full, 29), :worn_out),
    (tired_to(full, 30), :pit_full),
    (cold_spring(5), :no_leaves),
    (Life(1), :no_leaves),
  ]
  for (before, reason) in refused {
    var life = copy before
    expect life.obstacle_to_leaves() == reason
    expect life.add_leaves() fails _
    expect life == before
  }
}

test "once leaves are added, the outlook is warmer only hours ahead, and is what then happens" {
  set_time_limit(120s)
  var life = left_until(cold_spring(each(1, 4)), at(each(1, 3, 9), each(6, 19)))
  life.test_with_beak()
  before = outlook(life.year) else panic("he has just tested")
  life.add_leaves()
  after = outlook(life.year) else panic("he has just tested")
  expect after[..2] == before[..2] and after[144] > before[144]
  for reading in after {
    expect life.year.mound.chamber() == reading
    life.pass_tick()
  }
}

type Wish = Int where -1 <= it <= 8
type Step = end_year(Chicks) | winter | choose(Wish) | spring | kick(Move) | add_leaves | reload
type Steps = List<Step> where it.size <= 4

// The drawn steps come before, between and after those that take him through a whole life.
test "whatever is tried at any stage, the leaves and the chicks agree with a plain tally" (
  tries: Steps,
) {
  set_time_limit(120s)
  var life = Life(1), number = 1, is_over = false, choice: Int? = none, lying = 0, total = 0
  var heaps: List<Int> = [4]
  round = tries + [:end_year(2)] + tries + [:winter] + tries + [:spring]
  for step in List.filled(5, round).flat_map(steps => steps) {
    sand = copy life.year.mound.sand
    was_over = copy is_over
    match step {
      :end_year(chicks) => if not is_over {
        life.year = raising(life.year, chicks)
        is_over = true
        total += chicks
      }
      :winter => {
        life.begin_winter()
        if is_over and choice is none and number < 5 {
          lying += if number == 1 { 5 } else { 3 }
          choice = 3
        }
      }
      :choose(loads) => {
        life.choose(loads)
        if choice is not none and 1 <= loads <= min(6, lying) { choice = loads }
      }
      :spring => {
        life.begin_spring()
        if choice.take() is some(loads) {
          lying -= loads
          heaps.push(loads)
          number += 1
          is_over = false
        }
      }
      :kick(aimed) => _ = life.dig(:kick(aimed))
      :add_leaves => {
        is_allowed = not is_over and life.year.effort >= 30 and heaps[number - 1] < 6 and lying > 0
        life.add_leaves() catch _ { expect not is_allowed }
        if is_allowed {
          lying -= 1
          heaps[number - 1] += 1
        }
      }
      :reload => life = json.decode<Life>(json.encode(life))
    }

    expect (life.number(), life.scrub(), life.total()) == (number, lying, total)
    expect life.choice.map(loads => Int(loads)) == choice and life.kinds() == Life(1).kinds()
    if was_over { expect life.year.mound.sand == sand }
  }

  expect life.is_finished() and life.outcomes().map(outcome => Int(outcome.loads)) == heaps
}

test "a life that no play could reach isn't read" {
  life = in_winter(lived([16, 12, 9], loads: [5, 1]))
  text = json.encode(life)
  expect json.try_decode<Life>(text) == life
  kinds = life.kinds().map(kind => json.encode(kind))
  forgeries: List<(Text, Text)> = [
    (`"loads":5`, `"loads":6`),  // Enough had fallen by the second winter, but not by the first.
    (`"loads":1`, `"loads":4`),
    (`"loads":1`, `"loads":0`),
    (`"loads":4`, `"loads":3`),
    (`"choice":3`, `"choice":6`),
    (`"choice":3`, `"choice":0`),
    (`"chicks":16`, `"chicks":19`),
    (`"chicks":16`, `"chicks":-1`),
    (`"past":[`, `"past":[{"kind":"usual","loads":4,"chicks":1},`),
    (json.encode(life.year), json.encode(Year(life.year.climate, loads: 1))),
    (kinds[0], kinds[1]),
    (kinds[1], kinds[2]),
    (kinds[2], kinds[3]),
    (kinds[4], kinds[3]),
  ]
  for (real, forged) in forgeries {
    expect json.try_decode<Life>(text.replace(real, forged)) is none
  }
}
