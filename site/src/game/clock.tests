import test_tabs { wait }
import ../helpers/lives { nearly_raising }
import ../helpers/tabs { open_game, open_life, play_to_next_stop, text_of }
import ../rules/life { Life }

with test_tabs

test "the clock runs only while it's playing, and stops at four and at dawn" {
  tab = open_game()
  wait(2s)
  expect text_of(tab, ".when") == "Spring · Day 1 · 06:00"
  tab.click("Play")
  wait(3s)
  tab.click("Pause")
  wait(3s)
  expect text_of(tab, ".when") == "Spring · Day 1 · 08:00"
  tab.click("Fast")
  tab.click("Play")
  wait(6s)
  expect text_of(tab, ".when") == "Spring · Day 1 · 16:00"
  tab.click("Play")
  wait(6s)
  expect text_of(tab, ".when") == "Spring · Day 2 · 06:00" and tab.is_visible("Play")
}

test "a reload while the clock runs goes back to the last even hour, and stops the clock" {
  tab = open_game()
  tab.click("Play")
  wait(4.5s)
  expect text_of(tab, ".when") == "Spring · Day 1 · 09:00"
  tab.reload()
  wait(1s)
  expect (text_of(tab, ".when"), text_of(tab, ".play")) == ("Spring · Day 1 · 08:00", "Play")
}

test "Fast outlasts a year and a life, but not a reload" {
  set_time_limit(120s)
  tab = open_life(nearly_raising(Life(1), 0))
  tab.click("Fast")
  play_to_next_stop(tab)
  for (buttons, year) in [(["On to winter", "Begin spring"], 2), (["New life", "Abandon it"], 1)] {
    for button in buttons {
      tab.click(button)
      wait(1s)
    }

    expect text_of(tab, ".which").starts_with("Year {year} of 5")
    expect (text_of(tab, ".when"), text_of(tab, ".play")) == ("Spring · Day 1 · 06:00", "Play")
    expect tab.attribute("Fast", "aria-pressed") == "true"
  }

  tab.reload()
  expect tab.attribute("Fast", "aria-pressed") == "false"
}
