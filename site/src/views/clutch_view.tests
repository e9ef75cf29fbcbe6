import test_tabs { css }
import ../helpers { open_game_at }
import ../rules/calendar { at }
import ../rules/weather { Climate }
import ../rules/year { Year }

with test_tabs

test "an egg's health bar shows the heat that it has been through" {
  var year = Year(Climate(1)), excess = 0
  while year.now < at(3, 6) {
    year.pass_tick()
    if year.clutch.eggs.first() is some(egg) {
      excess += max(year.mound.reading_at(egg.cell) - 380, 0)
    }
  }

  health = 100 - excess * 100 / 1440
  expect 0 < health < 100
  tab = open_game_at(year)
  expect tab.attribute(css(".clutch li:first-child progress"), "value") == "{health}"
}
