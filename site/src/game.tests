import random
import test_tabs { wait }
import ./helpers/canvas { color_at, cover }
import ./helpers/saves { save_of, store_save }
import ./helpers/tabs { open_game, open_game_at, text_of }
import ./helpers/years { tended }
import ./rules/calendar { at }

with test_tabs

test "two tabs share one game, and only one runs its clock" {
  (first, second) = (open_game(), open_game())
  first.click("Rake in")
  first.click("Play")
  second.click("Test")
  wait(2s)
  expect (text_of(first, ".effort b"), text_of(first, ".play")) == ("104", "Play")
  expect first.screen() == second.screen()
}

test "a mound is only abandoned once that's confirmed" {
  tab = open_game_at(tended(1, until: at(3, 9)))
  tab.click("Play")
  tab.click("New life")
  wait(3s)
  tab.click("Cancel")
  expect text_of(tab, ".when") == "Spring · Day 3 · 09:00"
  tab.click("New life")
  tab.click("Abandon it")
  tab.reload()
  expect (text_of(tab, ".when"), cover(tab)) == ("Spring · Day 1 · 06:00", 6)
}

test "Play in a second tab pauses the first, and goes on playing" {
  (first, second) = (open_game(), open_game())
  first.click("Play")
  wait(1s)
  second.click("Play")
  wait(4s)
  expect (text_of(first, ".play"), text_of(second, ".play")) == ("Play", "Pause")
}

test "whichever tab last played is the only one whose clock may run" {
  set_time_limit(5m)
  var generator = random.new(each(0..3))
  tabs = [open_game(), open_game()]
  var running: Int? = none

  // That's too few ticks for the clock to stop by itself.
  for _ in 0..50 {
    (number, key) = (generator.below(2), ["p", "p", "t", "s", "r"][generator.below(5)])
    effort = text_of(tabs[number], ".effort b")
    tabs[number].press(key)
    if key == "p" {
      running = if running == number { none } else { number }
    } else if running != number and text_of(tabs[number], ".effort b") != effort {
      running = none
    }

    wait(250ms)
    for other, tab in tabs {
      expect (text_of(tab, ".play") == "Pause") == (running == other)
    }

    expect text_of(tabs[0], ".effort b") == text_of(tabs[1], ".effort b")
  }
}

test "nothing that was done in one year shows in another" {
  set_time_limit(120s)
  tab = open_game_at(tended(1, until: at(3, 6)))
  tab.click("Test")
  tab.click(each("Hint", "Test", "Scrape off", "Rake in", "Play"))
  var other = tended(2, until: at(3, 6))
  other.test_with_beak()
  store_save(tab, save_of(Life.from_first_year(other) else panic("it's a year 1")))
  wait(1s)
  taken_up = tab.screen()
  tab.reload()
  expect taken_up == tab.screen()
}

test "a life that's taken up is drawn at once, with none of the last one's heat left to fade" {
  tab = open_game()
  plain = color_at(tab, 100.0, 330.0)
  tab.click("Test")
  wait(1s)
  expect color_at(tab, 100.0, 330.0) != plain
  store_save(tab, save_of(Life(1)))
  expect color_at(tab, 100.0, 330.0) == plain
}
