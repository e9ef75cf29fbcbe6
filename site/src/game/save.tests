import test_tabs { css }
import ../helpers/lives { after_winter, lived }
import ../helpers/saves { old_save, reload_forged, saved_bests, saved_life, saved_text, store_save }
import ../helpers/tabs {
  open_game, open_game_at, open_life, open_save, play_for, play_to_next_stop, text_of,
}
import ../helpers/years { nearly_over, tended }
import ../rules/calendar { at }
import ../rules/weather { Climate }

with test_tabs

test "a reload carries on where the game was" {
  tab = open_game()
  tab.click("Rake in")
  play_for(tab, hours: 7)
  tab.click("Test")
  before = tab.screen()
  tab.reload()
  expect tab.screen() == before
}

test "a chick that's digging when the page is reloaded still gets out" {
  tab = open_game_at(tended(1, until: at(5, 14)))
  play_for(tab, hours: 1)
  tab.reload()
  tab.set_frame_rate(4)
  expect (text_of(tab, ".clutch li:first-child"), text_of(tab, ".score")) == ("digging", "0 chicks")
  play_to_next_stop(tab)
  play_for(tab, hours: 2)
  expect (text_of(tab, ".clutch li:first-child"), text_of(tab, ".score")) == ("Wattle", "1 chick")
}

test "a saved game that has gained a cell of sand isn't loaded" {
  tab = open_game()
  tab.click("Test")
  reload_forged(tab, `"depths":[2,`, `"depths":[3,`)
  expect text_of(tab, ".effort b") == "120"
}

test "a saved game with an impossible egg isn't loaded" {
  history = each(
    `"laid":9000,"stage":"away","growth":-5,"harm":-5`,
    `"laid":72,"stage":"away","growth":34560,"harm":0`,
  )
  tab = open_game()
  tab.click("Test")
  reload_forged(tab, `"eggs":[]`, `"eggs":[{"cell":{"column":19,"row":6},` + history + `}]`)
  expect (text_of(tab, ".score"), text_of(tab, ".effort b")) == ("0 chicks", "120")
}

test "a saved game with an impossible temperature isn't loaded" {
  degrees = each("1e308", `"NaN"`)
  tab = open_game()
  tab.click("Test")
  (before, cells) = saved_text(tab).cut_text(`"degrees":[`)
  other_cells = (cells else "").cut(',').1 else panic("the save has no temperatures")
  store_save(tab, before + `"degrees":[` + "{degrees},{other_cells}")
  tab.reload()
  expect text_of(tab, ".effort b") == "120"
}

test "the page says when a saved year has been refused" {
  tab = open_game()
  store_save(tab, `{"year":{}}`)
  tab.reload()
  expect text_of(tab, ".notice") == "The saved year couldn’t be read, so a new one has begun."
}

test "a fresh browser begins a life with a Usual year, and a reload draws nothing again" {
  tab = open_game()
  expect (text_of(tab, ".which"), text_of(tab, ".air")) == ("Year 1 of 5 · Usual", "Air 10°")
  expect text_of(tab, ".leaves") == "Heat from the leaves 90%"
  drawn = saved_life(tab)
  tab.reload()
  tab.click("Test")
  expect text_of(tab, ".reading") == "35.4°"
  played = saved_life(tab)
  expect played.year.climate == drawn.year.climate and played.coming == drawn.coming
}

test "a save from before there were lives goes on as year 1, always with the same years to come" {
  first = tended(1, until: at(10, 9))
  text = old_save(first, 15)
  expect not text.contains("kind") and not text.contains("loads")
  tab = open_save(text)
  expect text_of(tab, ".which") == "Year 1 of 5 · Usual"
  expect (text_of(tab, ".when"), text_of(tab, ".notice")) == ("Summer · Day 10 · 09:00", "")
  for button in ["Play", "Pause"] { tab.click(button) }
  expect saved_life(tab).year == first and read_saved(text)?.life == saved_life(tab)
  expect saved_bests(tab) == (15, 0)
  for forged in [`"dampness":`, `"skies":`] {
    expect read_saved(text.replace(forged, `"loads":6,"kind":"warm",` + forged)) is none
  }
}

test "an old save whose year had ended goes on to winter, with its chicks as the total" {
  tab = open_save(old_save(lived([4]).year, 15))
  expect tab.texts(css(".tally dd")).last() == "15"
  tab.click("On to winter")
  expect text_of(tab, ".total") == "Total 4"
}

test "a save with impossible loads, kinds or chicks is refused, and both bests are kept" {
  set_time_limit(120s)
  (real, forged) = each(
    (`"loads":5`, `"loads":6`),
    (`"kind":"warm"`, `"kind":"cold"`),
    (`"chicks":16`, `"chicks":19`),
  )
  tab = open_life(after_winter(lived([16]), 5), best: 17, best_life: 62)
  expect text_of(tab, ".which").starts_with("Year 2 of 5")
  reload_forged(tab, real, forged)
  expect text_of(tab, ".notice") == "The saved year couldn’t be read, so a new one has begun."
  expect text_of(tab, ".which") == "Year 1 of 5 · Usual"
  expect saved_life(tab).number() == 1 and saved_bests(tab) == (17, 62)
}

test "the best score outlasts a saved year that's refused" {
  tab = open_game_at(Year(Climate(1)), best: 11)
  reload_forged(tab, `"depths":[2,`, `"depths":[3,`)
  tab.click("Test")
  expect saved_bests(tab) == (11, 0)
}

// What may have become of the saved year by the time that the page is next opened.
table Mishap | real: Str      | damaged: Str {
  nothing    | `"year":`      | `"year":`
  bad_value  | `"effort":120` | `"effort":121`
  bad_type   | `"eggs":[]`    | `"eggs":7`
  lost_field | `"readings":`  | `"heats":`
  bad_rule   | `"now":36`     | `"now":37`
}

test "the best is that of all his finished years, whatever befalls the saved one" {
  set_time_limit(120s)
  (earlier, is_full) = each((11, false), (3, true))
  mishap = each(Mishap.all)
  best = max(earlier, 4)
  tab = open_game_at(nearly_over(Year(Climate(1))), best: earlier)
  tab.set_storage_full(is_full)
  play_to_next_stop(tab)
  expect tab.texts(css(".tally dd")).last() == "{best}"
  tab.set_storage_full(false)
  for button in ["On to winter", "Begin spring"] { tab.click(button) }
  reload_forged(tab, mishap.real, mishap.damaged)

  // He's told just when the year has been lost.
  expect text_of(tab, ".notice").is_empty() == (mishap == :nothing)
  tab.click("Test")
  expect saved_bests(tab) == (best, 0)
}
