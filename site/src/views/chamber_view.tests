import test_tabs { css, wait }
import ../helpers/lives { after_chores, left_until, spring }
import ../helpers/tabs {
  hinted_button, open_game, open_game_at, open_life, play_for, play_to_next_stop, text_of,
}
import ../helpers/years { tended, year_left_until }
import ../rules/life { Life }
import ../rules/weather { Climate, Sky }
import ../rules/year { Year }

with test_tabs

// README.md gives this as its example.
test "on the first morning he's told to test, and then to rake in until he can rake no higher" {
  tab = open_game()
  expect text_of(tab, ".advice") == "Only his beak can tell how warm it is down there. Press Test."
  expect text_of(tab, ".outlook p > span") == "Test the mound to see what’s coming."
  tab.click("Test")
  expect (text_of(tab, ".reading"), text_of(tab, ".effort b")) == ("35.4°", "114")
  expect text_of(tab, ".advice")
    == "Left like this, it peaks at 37.8°. Rake in sand, to keep the sun off."
  tab.click("Rake in")
  expect text_of(tab, ".advice").starts_with("Left like this, it peaks at 37.5°.")
  expect text_of(tab, ".effort b") == "104"
  tab.click("Rake in")
  expect text_of(tab, ".advice b") == "He can’t rake it any higher. Let some hours pass."
  expect text_of(tab, ".effort b") == "96"
  play_to_next_stop(tab)
  expect text_of(tab, ".when") == "Spring · Day 1 · 16:00"
  expect text_of(tab, ".clutch li:first-child") == "1 4%"
}

test "he's told to wait and test again, when it's too late in the day for raking to help" {
  tab = open_life(left_until(Life(1), at(1, 13)))
  tab.click("Test")
  expect text_of(tab, ".advice")
    == "Left like this, it peaks at 37.8°. Let some hours pass, and then test again."
}

test "a chamber that needs no work is given its range" {
  tab = open_life(spring(2, kind: :cold, loads: 2, days: [:clear, :clear]))
  tab.click("Test")
  expect text_of(tab, ".advice")
    == "Left like this, it ranges from 32.2° to 35.4°. Let the hours pass."
}

test "the hen finds what the page said she would" {
  tab = open_game()
  tab.click("Test")
  for _ in 0..6 { tab.click("Scrape off") }
  promised = text_of(tab, ".hen .hot")
  play_for(tab, hours: 6)
  expect tab.attribute(css(".clutch li:first-child"), "data-tip")
    == "No egg on day 1. The chamber was {promised}."
}

test "a chamber that stays too warm is given its low and the time of that, and it comes true" {
  (sky, low, time, tick) = each(
    (Sky.clear, "36.5°", "14:20", at(2, 14) + 2),
    (Sky.cloudy, "36.7°", "13:30", at(2, 13) + 3),
  )
  life = left_until(after_chores(spring(1, days: [:clear, sky]), :rake, 2), at(1, 16))
  tab = open_life(life)
  tab.click("Test")
  expect text_of(tab, ".advice")
    == "Left like this, it’s still {low} at {time} tomorrow. "
      + "Scrape off the hot sand, and let the night cool it."
  later = open_life(left_until(life, tick))
  later.click("Test")
  expect (text_of(later, ".when"), text_of(later, ".reading")) == ("Spring · Day 2 · {time}", low)
}

test "a chamber that will get too cold is given its low and the time of that" {
  tab = open_life(
    after_chores(left_until(spring(1, days: [:clear, :clear]), at(1, 16)), :scrape, 3)
  )
  tab.click("Test")
  expect text_of(tab, ".advice")
    == "Left like this, it sinks to 28.9° at 07:30 tomorrow. Rake in the warmed sand before night."
}

test "later in a season, a hint has to be asked for" {
  tab = open_game_at(tended(1, until: at(13, 16)))
  tab.click("Test")
  expect text_of(tab, ".advice b") == ""
  tab.click("Hint")
  expect text_of(tab, ".advice b") == "Scrape off the hot sand, and let the night cool it."
}

test "the hints don't have him scrape and rake by turns until he's worn out" {
  tab = open_game_at(tended(2, until: at(21, 6)))
  tab.click("Test")
  var pressed = List<Text>()
  while hinted_button(tab) is some(button) {
    tab.click(button)
    pressed.push(button)
  }

  expect pressed.has("Scrape off") and not pressed.has("Rake in")
  expect text_of(tab, ".effort b") != "0"
}

test "a hint that's asked for lasts the rest of that day, and no longer" {
  tab = open_life(left_until(Life(1), at(3, 6)))
  for button in ["Test", "Hint"] { tab.click(button) }
  for (time, has_to_ask) in [("Day 3 · 16:00", false), ("Day 4 · 06:00", true)] {
    play_to_next_stop(tab)
    tab.click("Test")
    expect text_of(tab, ".when") == "Spring · {time}"
    expect text_of(tab, ".advice b").is_empty() == has_to_ask
    expect (text_of(tab, ".advice button") == "Hint") == has_to_ask
  }
}

test "a hint that was asked for last year isn't given away in this one" {
  tab = open_game_at(tended(1, until: at(3, 6)))
  for button in ["Test", "Hint", "New life", "Abandon it", "Fast"] { tab.click(button) }
  for _ in 0..4 { play_to_next_stop(tab) }
  tab.click("Test")
  expect text_of(tab, ".when") == "Spring · Day 3 · 06:00"
  expect (text_of(tab, ".advice b"), text_of(tab, ".advice button")) == ("", "Hint")
}

test "from noon until midnight, the hen's noon is tomorrow's" {
  (now, noon) = each(
    (at(1, 12) - 1, "At noon"),
    (at(1, 12), "At noon tomorrow"),
    (at(2, 0) - 1, "At noon tomorrow"),
    (at(2, 0), "At noon"),
  )
  year = year_left_until(Year(Climate(1)), now)
  expect text_of(open_game_at(year), ".hen") == "{noon} the hen wants 32° to 36°."
}

test "as the clock runs, the page always speaks of the noon that the clutch is waiting for" {
  set_time_limit(5m)
  tab = open_game_at(tended(1, until: at(17, 6)))
  var forms = Set<Text>()
  while text_of(tab, ".awaited").cut(' ').0.to_int() is some(awaited) {
    if text_of(tab, ".play") == "Play" {
      for button in ["Test", "Play"] { tab.click(button) }
    }

    (noon, some(rest)) = text_of(tab, ".hen").cut_text(" the hen ") else panic("she isn't expected")
    is_today = text_of(tab, ".when").contains("Day {awaited} ")
    expect noon == if is_today { "At noon" } else { "At noon tomorrow" }
    forms.add("{noon} {rest.cut(' ').0}")
    wait(500ms)
  }

  // That was both days, with a forecast and without.
  expect forms.size == 4
  expect text_of(tab, ".hen") == "The hen has finished laying."
}
