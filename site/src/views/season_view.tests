import test_tabs { css }
import ../helpers/lives { left_until, spring }
import ../helpers/tabs { open_game, open_game_at, open_life, play_to_next_stop, text_of }
import ../helpers/years { nearly_over }
import ../rules/calendar { at }
import ../rules/weather { Climate, Kind }
import ../rules/year { Year }

with test_tabs

test "the weather that's forecast comes, and the leaves dry out" {
  tab = open_game()
  expect text_of(tab, ".air") == "Air 10°"
  expect text_of(tab, ".leaves") == "Heat from the leaves 90%"
  forecast = tab.texts(css(".forecast li > span"))
  expect forecast.size == 3 and forecast[0] == "Clear"
  for _ in 0..2 { play_to_next_stop(tab) }
  expect text_of(tab, ".forecast small") == "Today | Day 3 | Day 4"
  expect tab.texts(css(".forecast li > span"))[..2] == forecast[1..]

  // They're now 78% damp, and 92% of them are left.
  expect text_of(tab, ".leaves") == "Heat from the leaves 72%"
}

test "a finished year shows no coming weather, and no glow on Test" {
  tab = open_game_at(nearly_over(Year(Climate(1))))
  expect text_of(tab, ".forecast small") == "Today | Day 21 | Day 22"
  expect tab.count(css(".beckoning")) == 1
  play_to_next_stop(tab)
  tab.click("Look at the mound")
  expect text_of(tab, ".forecast small") == "Today"
  expect tab.count(css(".beckoning")) == 0
}

test "spring's air and leaves go by the kind of year and the loads" {
  set_time_limit(120s)
  (kind, loads, air, leaves) =
    each((Kind.warm, 2, 14, 45), (Kind.cold, 6, 7, 135), (Kind.dry, 4, 10, 50))
  tab = open_life(spring(3, kind: kind, loads: loads))
  expect text_of(tab, ".which") == "Year 3 of 5 · {kind.title}"
  expect text_of(tab, ".air") == "Air {air}°"
  expect text_of(tab, ".leaves") == "Heat from the leaves {leaves}%"
}

test "only a Dry spring's lesson says that no rain will come" {
  set_time_limit(120s)
  (kind, day, lesson) = each(
    (
      Kind.dry,
      1,
      "The heat comes from below, and deep sand holds it in. No rain will come this year.",
    ),
    (
      Kind.wet,
      1,
      "The heat comes from below. Deep sand holds it in, and thin sand lets rain stoke the leaves.",
    ),
    (
      Kind.dry,
      8,
      "The heat comes from above. Pile on cool sand at dawn, and throw it off once it’s baked.",
    ),
  )
  life = left_until(spring(3, kind: kind, loads: 5), at(day, 6))
  expect open_life(life).is_visible(lesson)
}

test "air that's just below freezing is 0°" {
  var life = spring(3, kind: :cold, loads: 4, days: [:clear, :cold_snap])
  while not (-0.5 < life.year.weather().air < 0.0 or life.year.is_over()) { life.pass_tick() }
  expect text_of(open_life(life), ".air") == "Air 0°"
}
