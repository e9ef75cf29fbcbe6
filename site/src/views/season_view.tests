import test_tabs { css }
import ../helpers { open_game, play_to_next_stop, text_of }

with test_tabs

test "the weather that's forecast comes, and the leaves dry out" {
  tab = open_game()
  expect text_of(tab, ".air") == "Air 10°"
  expect text_of(tab, ".leaves") == "Heat from the leaves 90%"
  forecast = tab.texts(css(".forecast li > span"))
  expect forecast.size == 3 and forecast[0] == "Clear"
  for _ in 0..2 { play_to_next_stop(tab) }
  expect text_of(tab, ".forecast small") == "Today | Day 3 | Day 4"
  expect tab.texts(css(".forecast li > span"))[..2] == forecast[1..]

  // They're now 78% damp, and 92% of them are left.
  expect text_of(tab, ".leaves") == "Heat from the leaves 72%"
}
