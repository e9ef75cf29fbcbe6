import test_tabs { css, wait }
import ./helpers/canvas { color_at, cover }
import ./helpers/lives { nearly_raising }
import ./helpers/tabs { hinted_button, open_game, open_life, play_for, play_to_next_stop, text_of }
import ./rules/life { Life }

with test_tabs

test "the clock runs only while it's playing, and stops at four and at dawn" {
  tab = open_game()
  wait(2s)
  expect text_of(tab, ".when") == "Spring · Day 1 · 06:00"
  tab.click("Play")
  wait(3s)
  tab.click("Pause")
  wait(3s)
  expect text_of(tab, ".when") == "Spring · Day 1 · 08:00"
  tab.click("Fast")
  tab.click("Play")
  wait(6s)
  expect text_of(tab, ".when") == "Spring · Day 1 · 16:00"
  tab.click("Play")
  wait(6s)
  expect text_of(tab, ".when") == "Spring · Day 2 · 06:00" and tab.is_visible("Play")
}

test "a reload while the clock runs goes back to the last even hour, and stops the clock" {
  tab = open_game()
  tab.click("Play")
  wait(4.5s)
  expect text_of(tab, ".when") == "Spring · Day 1 · 09:00"
  tab.reload()
  wait(1s)
  expect (text_of(tab, ".when"), text_of(tab, ".play")) == ("Spring · Day 1 · 08:00", "Play")
}

test "Fast outlasts a year and a life, but not a reload" {
  set_time_limit(120s)
  tab = open_life(nearly_raising(Life(1), 0))
  tab.click("Fast")
  play_to_next_stop(tab)
  for (buttons, year) in [(["On to winter", "Begin spring"], 2), (["New life", "Abandon it"], 1)] {
    for button in buttons {
      tab.click(button)
      wait(1s)
    }

    expect text_of(tab, ".which").starts_with("Year {year} of 5")
    expect (text_of(tab, ".when"), text_of(tab, ".play")) == ("Spring · Day 1 · 06:00", "Play")
    expect tab.attribute("Fast", "aria-pressed") == "true"
  }

  tab.reload()
  expect tab.attribute("Fast", "aria-pressed") == "false"
}

test "scraping and raking change the cover, and cost only the cells that move" {
  tab = open_game()
  expect (cover(tab), text_of(tab, ".effort b")) == (6, "120")
  for _ in 0..2 { tab.click("Scrape off") }
  expect (cover(tab), text_of(tab, ".effort b")) == (3, "100")

  // That's 20 cells to put back, and 18 more to reach the highest heap.
  for _ in 0..5 { tab.click("Rake in") }
  expect (cover(tab), text_of(tab, ".effort b")) == (8, "62")
  expect text_of(tab, ".notice") == "He can’t rake it any higher."
}

test "a scrape with nothing left to move is free, and its notice goes after four seconds" {
  tab = open_game()
  for _ in 0..8 { tab.click("Scrape off") }
  expect text_of(tab, ".effort b") == "40"
  for notice in ["", "He can’t scrape any more off."] {
    tab.click("Scrape off")
    expect (text_of(tab, ".effort b"), text_of(tab, ".notice")) == ("36", notice)
  }

  wait(3.9s)
  expect text_of(tab, ".notice") == "He can’t scrape any more off."
  wait(200ms)
  expect text_of(tab, ".notice") == ""
}

test "he says why he won't work" {
  tab = open_game()
  for _ in 0..2 { tab.click("Test") }
  expect text_of(tab, ".notice") == "He has only just tested it."
  for _ in 0..6 {
    tab.click("Scrape off")
    tab.click("Rake in")
  }

  tab.click("Scrape off")
  expect (cover(tab), text_of(tab, ".effort b")) == (5, "0")
  expect text_of(tab, ".notice") == "He’s too tired. His effort comes back at dawn."
  tab.click("Fast")
  play_to_next_stop(tab)
  tab.click("Play")
  wait(2.5s)
  tab.click("Rake in")
  expect text_of(tab, ".notice") == "He’s asleep until dawn."
  wait(2s)
  expect text_of(tab, ".effort b") == "120"
}

test "the hen lays at noon if the chamber suits her, and the egg is drawn where it lies" {
  tab = open_game()
  expect color_at(tab, 468.0, 361.0) != (0xf9, 0xdc, 0xcb)
  play_for(tab, hours: 7)
  expect tab.texts(css(".clutch li"))[..2] == ["1 1%", "2"]
  expect color_at(tab, 468.0, 361.0) == (0xf9, 0xdc, 0xcb)
}

test "the hen won't lay in a chamber that's been bared to the sun" {
  tab = open_game()
  for _ in 0..6 { tab.click("Scrape off") }
  play_for(tab, hours: 7)
  expect tab.texts(css(".clutch li"))[..2] == ["– too hot", "2"]
}

test "the keys do what the help says, once for each press, and not behind the help" {
  tab = open_game()
  tab.press("t")
  tab.key_down("s")
  tab.key_repeat("s")
  tab.key_up("s")
  expect (cover(tab), text_of(tab, ".effort b")) == (4, "104")
  tab.press("r")
  tab.press("f")
  tab.press("p")
  wait(1s)
  tab.click("How to play")
  tab.press("s")
  wait(1s)
  tab.click("Back to the mound")
  expect (cover(tab), text_of(tab, ".effort b")) == (6, "94")
  expect text_of(tab, ".when") == "Spring · Day 1 · 08:00"
}

test "the page fits a phone" {
  tab = open_game()
  tab.resize(each(340, 390, 700), 800)
  tab.click("Test")
  tab.click("Rake in")
  expect not tab.overflows_horizontally(css("html, .controls"))
}

test "sound is off at first, and the game plays on with it" {
  tab = open_game()
  expect tab.attribute("Sound", "aria-pressed") == "false"
  tab.click("Sound")
  tab.click("Rake in")
  play_for(tab, hours: 7)
  expect tab.attribute("Sound", "aria-pressed") == "true"
  expect text_of(tab, ".when") == "Spring · Day 1 · 13:00"
}

test "someone who does just what the page says has a fine year" {
  set_time_limit(5m)
  tab = open_game()
  tab.click("Fast")
  while tab.is_enabled(css(".play")) {
    tab.click("Test")
    while hinted_button(tab) is some(button) { tab.click(button) }
    play_to_next_stop(tab)
  }

  wait(6s)
  expect tab.count(css(".names li")) >= 14
  expect text_of(tab, ".summary h2") == "{text_of(tab, ".score")} dug free"
}

test "clicking about at random breaks nothing" {
  set_time_limit(2m)
  open_game().run_random_steps(60)
}
