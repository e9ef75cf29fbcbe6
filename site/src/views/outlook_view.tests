import test_tabs { css }
import ../helpers/canvas { color_at }
import ../helpers/charts { curve, curve_readings, drawn_span }
import ../helpers/lives { after_chores, cold_spring, left_until, spring }
import ../helpers/tabs { open_game, open_game_at, open_life, play_for, text_of }
import ../helpers/years { tended, year_end, year_left_until }
import ../rules/life { Life }
import ../rules/weather { Climate }
import ../rules/year { Year }

with test_tabs

test "the heat is hidden until he tests, and again six hours later" {
  tab = open_game()
  plain = color_at(tab, 100.0, 330.0)
  expect text_of(tab, ".reading") == "?" and tab.count(css(".curve-expected")) == 0
  tab.click("Test")
  expect (text_of(tab, ".reading"), text_of(tab, ".effort b")) == ("35.4°", "114")

  // The apron is cold at dawn, so it turns bluer, and hot by noon, so it turns less green.
  expect color_at(tab, 100.0, 330.0).2 > plain.2 + 15
  play_for(tab, hours: 6)
  expect color_at(tab, 100.0, 306.0).1 < plain.1 - 15
  play_for(tab)
  expect text_of(tab, ".reading") == "?" and tab.count(css(".curve-expected")) == 0
  expect curve(tab, "past").map(point => point.0) == List.filled_by(37, tick => 36 + tick)
}

test "the chart's expected line comes true" {
  tab = open_game()
  tab.click("Test")
  expected = curve(tab, "expected")
  expect expected.size == 145 and expected[0] == (36, 354)
  play_for(tab, hours: 5)
  expect curve(tab, "past") == expected[..=30]
  expect text_of(tab, ".reading") == "{expected[30].1 / 10}.{expected[30].1 % 10}°"
}

test "digging changes the outlook only hours ahead, and the advice gives its peak" {
  tab = open_game()
  tab.click("Test")
  before = curve(tab, "expected")
  for _ in 0..2 { tab.click("Scrape off") }
  after = curve(tab, "expected")
  expect curve(tab, "before_work") == before
  expect after[..6] == before[..6] and after[72].1 > before[72].1 + 20
  peak = after.map(point => point.1).max() else 0
  expect text_of(tab, ".advice")
    == "Left like this, it peaks at {peak / 10}.{peak % 10}°. Rake in sand, to keep the sun off."
  play_for(tab)
  expect tab.count(css(".curve-before_work")) == 0
}

test "adding leaves bends the expected line at once, and that comes true" {
  tab = open_life(cold_spring())
  tab.click("Test")
  before = curve(tab, "expected")
  tab.click("Add leaves")
  after = curve(tab, "expected")
  expect after[..2] == before[..2] and after[144].1 > before[144].1 + 10
  play_for(tab, hours: 6)
  expect curve(tab, "past") == after[..=36] and after[36] != before[36]
}

test "the chart marks dawn, dusk and each noon, which is the hen's until she has finished" {
  (day, last) = each((1, "▲ hen"), (18, "noon"))
  tab = open_life(left_until(Life(1), at(day, 16)))
  expect tab.texts(css(".outlook .mark")) == ["dawn", "▲ hen", "dusk", "dawn", last]
}

test "days later, the past line still ends where the expected one begins" {
  tab = open_game_at(tended(1, until: at(4, 16)))
  tab.click("Test")
  expect curve(tab, "past").last() == curve(tab, "expected").first()
  expect curve(tab, "expected")[0].0 == 3 * 144 + 16 * 6
}

test "the chart follows a chamber that's above 41°, and shows that scraping makes it worse" {
  warm = spring(2, kind: :warm, loads: 5, days: [:clear, :clear, :cold_snap, :cloudy])
  tab = open_life(left_until(after_chores(warm, :rake, 2), at(3, 6)))
  tab.click("Test")
  before = curve_readings(tab, "expected")
  expect (before[0], before[36]) == (439, 425) and before.min() == 419
  for _ in 0..2 { tab.click("Scrape off") }
  expect curve_readings(tab, "expected").max() == 449
    and curve_readings(tab, "before_work") == before
  expect drawn_span(tab, ".outlook").1 > 449
}

test "the chart spans 27° to 41°, until the dashed line sinks below that" {
  // Eight scrapes bare the chamber, so tomorrow's sun also takes it to 47.5°.
  (scrapes, low, span) = each((3, 289, (270, 410)), (8, 187, (182, 480)))
  afternoon = left_until(spring(1, days: [:clear, :clear]), at(1, 16))
  tab = open_life(after_chores(afternoon, :scrape, scrapes))
  tab.click("Test")
  expect curve_readings(tab, "expected").min() == low and drawn_span(tab, ".outlook") == span
}

test "a year that ran out with no work says so, and shows its last twelve hours" {
  year = year_left_until(Year(Climate(1)), year_end)
  tab = open_game_at(year)
  tab.click("Look at the mound")
  expect text_of(tab, ".outlook p > span") == "The year is over."
  expect curve(tab, "past").count(point => point.0 >= year.now - 72) == 73
  expect tab.count(css(".curve-expected")) == 0
}

test "whenever he last tested, a finished year's chart is its record and no more" {
  set_time_limit(120s)
  end = at(20, 15) + 1
  var year = year_left_until(Year(Climate(1)), each(first_tick, end - 37, end - 36, end - 1))
  year.test_with_beak()
  year = year_left_until(year, year_end)
  tab = open_game_at(year)
  tab.click("Look at the mound")
  expect text_of(tab, ".outlook p > span") == "The year is over."
  expect tab.count(css(".outlook polyline")) == 1
  expect tab.name_of(css(".outlook svg")) == "The chamber’s temperature, up to the year’s end"
  record = List
    .filled_by(73, step => end - 72 + step)
    .map(tick => (tick, Int(year.readings[tick - first_tick])))
  expect curve(tab, "past").filter(point => point.0 >= end - 72) == record
}
