import test_tabs { css }
import ../helpers { nearly_over, open_game, open_game_at, play_to_next_stop, text_of }
import ../rules/weather { Climate }
import ../rules/year { Year }

with test_tabs

test "the weather that's forecast comes, and the leaves dry out" {
  tab = open_game()
  expect text_of(tab, ".air") == "Air 10°"
  expect text_of(tab, ".leaves") == "Heat from the leaves 90%"
  forecast = tab.texts(css(".forecast li > span"))
  expect forecast.size == 3 and forecast[0] == "Clear"
  for _ in 0..2 { play_to_next_stop(tab) }
  expect text_of(tab, ".forecast small") == "Today | Day 3 | Day 4"
  expect tab.texts(css(".forecast li > span"))[..2] == forecast[1..]

  // They're now 78% damp, and 92% of them are left.
  expect text_of(tab, ".leaves") == "Heat from the leaves 72%"
}

test "a finished year shows no coming weather, and no glow on Test" {
  tab = open_game_at(nearly_over(Year(Climate(1))))
  expect text_of(tab, ".forecast small") == "Today | Day 21 | Day 22"
  expect tab.count(css(".beckoning")) == 1
  play_to_next_stop(tab)
  tab.click("Look at the mound")
  expect text_of(tab, ".forecast small") == "Today"
  expect tab.count(css(".beckoning")) == 0
}
