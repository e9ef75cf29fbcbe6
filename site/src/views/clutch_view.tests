import json
import test_tabs { css }
import ../helpers/tabs { open_game_at, play_for, play_to_next_stop, text_of }
import ../helpers/years { tended, year_left_until }
import ../rules/calendar { at }
import ../rules/weather { Climate }
import ../rules/year { Year }

with test_tabs

test "a chick hatches, digs for some hours, and only then is counted" {
  tab = open_game_at(tended(1, until: at(5, 11)))

  // The third egg lies on the leaves, and is warmer than the rest.
  expect tab.texts(css(".clutch li"))[..3] == ["1 33.6°", "2 33.7°", "3 36.0°"]
  expect tab.attribute(css(".clutch li:first-child"), "data-tip")
    == "Egg 1 is 98% grown, with 100% of its health."
  play_for(tab, hours: 2)
  expect (tab.texts(css(".clutch li"))[0], text_of(tab, ".score")) == ("digging", "0 chicks")
  play_to_next_stop(tab)
  play_for(tab, hours: 2)
  expect (tab.texts(css(".clutch li"))[0], text_of(tab, ".score")) == ("Wattle", "1 chick")
  expect text_of(tab, ".notice") == "Wattle is out, and off into the scrub."
}

test "an egg's health bar shows the heat that it has been through" {
  var year = Year(Climate(1)), excess = 0
  while year.now < at(3, 6) {
    year.pass_tick()
    if year.clutch.eggs.first() is some(egg) {
      excess += max(year.mound.reading_at(egg.cell) - 380, 0)
    }
  }

  health = 100 - excess * 100 / 1440
  expect 0 < health < 100
  tab = open_game_at(year)
  expect tab.attribute(css(".clutch li:first-child progress"), "value") == "{health}"
}

test "a health bar is green from 67%, amber from 34% to 66%, and red below that" {
  set_time_limit(120s)
  (harm, percent, color) = each(
    (15, "99", "green"),
    (489, "67", "green"),
    (490, "66", "amber"),
    (964, "34", "amber"),
    (965, "33", "red"),
    (1439, "1", "red"),
  )
  year = year_left_until(Year(Climate(1)), at(1, 13))
  harmed = json.decode<Year>(json.encode(year).replace(`"harm":0`, `"harm":` + "{harm}"))
  expect open_game_at(harmed).attribute(css(".clutch progress.{color}"), "value") == percent
}
