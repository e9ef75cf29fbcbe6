import test_tabs { css, wait }
import ./helpers/canvas { color_at, cover }
import ./helpers/tabs { hinted_button, open_game, play_for, play_to_next_stop, text_of }

with test_tabs

test "the hen lays at noon if the chamber suits her, and the egg is drawn where it lies" {
  tab = open_game()
  expect color_at(tab, 468.0, 361.0) != (0xf9, 0xdc, 0xcb)
  play_for(tab, hours: 7)
  expect tab.texts(css(".clutch li"))[..2] == ["1 1%", "2"]
  expect color_at(tab, 468.0, 361.0) == (0xf9, 0xdc, 0xcb)
}

test "the hen won't lay in a chamber that's been bared to the sun" {
  tab = open_game()
  for _ in 0..6 { tab.click("Scrape off") }
  play_for(tab, hours: 7)
  expect tab.texts(css(".clutch li"))[..2] == ["– too hot", "2"]
}

test "the keys do what the help says, once for each press, and not behind the help" {
  tab = open_game()
  tab.press("t")
  tab.key_down("s")
  tab.key_repeat("s")
  tab.key_up("s")
  expect (cover(tab), text_of(tab, ".effort b")) == (4, "104")
  tab.press("r")
  tab.press("f")
  tab.press("p")
  wait(1s)
  tab.click("How to play")
  tab.press("s")
  wait(1s)
  tab.click("Back to the mound")
  expect (cover(tab), text_of(tab, ".effort b")) == (6, "94")
  expect text_of(tab, ".when") == "Spring · Day 1 · 08:00"
}

test "the page fits a phone" {
  tab = open_game()
  tab.resize(each(340, 390, 700), 800)
  tab.click("Test")
  tab.click("Rake in")
  expect not tab.overflows_horizontally(css("html, .controls"))
}

test "sound is off at first, and the game plays on with it" {
  tab = open_game()
  expect tab.attribute("Sound", "aria-pressed") == "false"
  tab.click("Sound")
  tab.click("Rake in")
  play_for(tab, hours: 7)
  expect tab.attribute("Sound", "aria-pressed") == "true"
  expect text_of(tab, ".when") == "Spring · Day 1 · 13:00"
}

test "someone who does just what the page says has a fine year" {
  set_time_limit(5m)
  tab = open_game()
  tab.click("Fast")
  while tab.is_enabled(css(".play")) {
    tab.click("Test")
    while hinted_button(tab) is some(button) { tab.click(button) }
    play_to_next_stop(tab)
  }

  wait(6s)
  expect tab.count(css(".names li")) >= 14
  expect text_of(tab, ".summary h2") == "{text_of(tab, ".score")} dug free"
}

test "clicking about at random breaks nothing" {
  set_time_limit(2m)
  open_game().run_random_steps(60)
}
