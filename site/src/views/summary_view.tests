import test_tabs { BrowserTab, becomes_true, css, wait }
import ../helpers/lives { after_winter, left_until, lived, nearly_raising }
import ../helpers/saves { saved_bests }
import ../helpers/tabs { open_game_at, open_life, play_to_next_stop, text_of }
import ../helpers/years { nearly_over, year_end }
import ../rules/life { Life }
import ../rules/weather { Climate }
import ../rules/year { Year }

with test_tabs

test "the summary agrees with the clutch" {
  tab = open_game_at(nearly_over(Year(Climate(1))))
  play_to_next_stop(tab)
  tiles = tab.texts(css(".clutch li"))
  expect tiles.count(tile => tile == "cooked") == 8 and tiles.count(tile => tile == "chilled") == 1
  expect text_of(tab, ".summary h2") == "4 chicks dug free"
  expect text_of(tab, ".names li") == "Twig | Pebble | Gum | Opal"
  expect text_of(tab, ".tally dt") == "Laid | Cooked | Chilled | Best year"
  expect text_of(tab, ".tally dd") == "13 of 18 | 8 | 1 | 4"
  tab.click("Look at the mound")
  expect tab.is_disabled("Play")
  for button in ["New life", "Abandon it"] { tab.click(button) }
  expect (text_of(tab, ".when"), text_of(tab, ".score")) == ("Spring · Day 1 · 06:00", "0 chicks")
}

test "Escape closes a hard year's summary, the clutch then says why, and a reload opens it again" {
  tab = open_life(left_until(Life(1), year_end))
  expect text_of(tab, ".summary h2") == "4 chicks dug free"
  expect text_of(tab, ".summary hgroup p")
    == "A hard year. Test at dawn and at four, and keep the dashed line in the green."
  expect tab.texts(css(".summary .mark")) == ["Spring", "Summer", "Autumn"]
  tab.press("escape")
  expect tab.count(css(".summary")) == 0 and tab.is_visible("On to winter")
  for (tile, tip) in [
    (1, "Egg 1 was too hot for too long."),
    (16, "Egg 16 was too cold for too long."),
    (17, "No egg on day 17. The chamber was 30.7°."),
  ] {
    expect tab.attribute(css(".clutch li:nth-child({tile})"), "data-tip") == tip
  }

  tab.reload()
  expect text_of(tab, ".summary h2") == "4 chicks dug free"
}

test "a worse year leaves the best as it was" {
  tab = open_game_at(nearly_over(Year(Climate(1))), best: 11)
  play_to_next_stop(tab)
  tab.reload()
  expect tab.texts(css(".tally dd")).last() == "11"
  for button in ["On to winter", "Begin spring"] { tab.click(button) }
  expect text_of(tab, ".when") == "Spring · Day 1 · 06:00"
}

fn scores(tab: BrowserTab) -> List<Text> {
  [".total", ".best-life", ".tally div:last-child"].map(selector => text_of(tab, selector))
}

fn finish_life(chicks: Int, best_life: Int = 0) -> BrowserTab {
  fifth = after_winter(lived([16, 12, 9, 14], loads: [1, 6, 4]), 2)
  tab = open_life(nearly_raising(fifth, chicks), best_life: best_life)
  play_to_next_stop(tab)
  wait(6s)
  tab
}

test "the fifth summary has the five years, their total and the bests, which a reload leaves alone" {
  set_time_limit(120s)
  (earlier, best) = each((61, 62), (70, 70))
  tab = finish_life(11, best_life: earlier)
  for _ in 0..2 {
    expect text_of(tab, ".years tbody tr")
      == "1 Usual 4 16 | 2 Warm 1 12 | 3 Dry 6 9 | 4 Wet 4 14 | 5 Cold 2 11"
    expect scores(tab) == ["Total 62", "Best life {best}", "Best year 16"]
    expect text_of(tab, ".summary button.primary") == "Begin a new life"
    tab.reload()
  }

  // Neither way of beginning again asks first.
  for button in each<List<Str>>(["Begin a new life"], ["Look at the mound", "New life"]) {
    tab.click(button)
  }

  expect (text_of(tab, ".which"), text_of(tab, ".score")) == ("Year 1 of 5 · Usual", "0 chicks")
  expect saved_bests(tab) == (16, best)
}

test "a life that's abandoned in winter can have the best year, but isn't the best life" {
  set_time_limit(120s)
  best_life = each(62, 5)
  tab = open_life(nearly_raising(Life(1), 17), best: 16, best_life: best_life)
  play_to_next_stop(tab)
  wait(6s)
  expect scores(tab) == ["", "", "Best year 17"]
  for button in ["On to winter", "New life", "Cancel"] { tab.click(button) }
  expect text_of(tab, ".total") == "Total 17"
  for button in ["New life", "Abandon it"] { tab.click(button) }
  expect text_of(tab, ".which") == "Year 1 of 5 · Usual"
  expect saved_bests(tab) == (17, best_life)
}

test "a silent fifth year promises no winter, and its summary fits a phone" {
  set_time_limit(120s)
  tab = finish_life(0)
  expect tab.is_visible("The mound stayed silent.") and text_of(tab, ".total") == "Total 51"
  tab.resize(340, 700)
  expect not tab.overflows_horizontally(css("html, .summary, .years"))
}

fn is_in_view(tab: BrowserTab, target: Str) -> Bool {
  (frame, box) = (tab.bounding_box(css(".summary")), tab.bounding_box(target))
  frame.y <= box.y and box.y + box.height <= frame.y + frame.height
}

test "on a phone the fifth summary opens at its top, and a new life is in reach" {
  set_time_limit(120s)
  (width, height, is_by_touch) = each((390, 800, true), (390, 800, false), (800, 390, false))
  tab = open_life(nearly_raising(after_winter(lived([16, 12, 9, 14]), 2), 11))
  tab.resize(width, height)
  play_to_next_stop(tab)
  wait(6s)
  expect text_of(tab, ".summary h2") == "11 chicks dug free" and is_in_view(tab, css(".summary h2"))
  tab.reload()
  wait(1s)
  expect is_in_view(tab, css(".summary h2"))
  if is_by_touch {
    tab.scroll_by(css(".summary"), 0.0, 1000.0)
  } else {
    for _ in 0..2 { tab.press("tab") }
  }

  expect is_in_view(tab, "Begin a new life")
  if is_by_touch { tab.tap("Begin a new life") } else { tab.press("enter") }
  expect text_of(tab, ".which") == "Year 1 of 5 · Usual"
}

test "a Space or an Enter that was meant for the clock leaves the fifth summary open" {
  set_time_limit(120s)
  tab = open_life(nearly_raising(after_winter(lived([16, 12, 9, 14]), 2), 11))
  tab.resize(1366, 768)
  tab.click("Play")
  expect becomes_true(10s, () => tab.is_visible(css(".summary")))
  for key in ["space", "enter"] { tab.press(key) }
  expect tab.count(css(".summary .years tbody tr")) == 5 and text_of(tab, ".total") == "Total 62"
  for _ in 0..2 { tab.press("tab") }
  expect tab.is_focused("Begin a new life")
  tab.press("enter")
  expect text_of(tab, ".which") == "Year 1 of 5 · Usual"
}

test "the fifth summary always opens at its heading, and the others do only if they're too tall" {
  set_time_limit(120s)
  years = each(1..=5)
  tab = open_life(lived(List.filled(years, 11)))
  for (width, height, fits) in [(1920, 1080, true), (1280, 900, true), (844, 390, false)] {
    tab.resize(width, height)
    tab.reload()
    wait(250ms)
    expect is_in_view(tab, css(".summary h2"))
    expect tab.is_focused(if years < 5 and fits { "On to winter" } else { css(".summary h2") })
  }
}
