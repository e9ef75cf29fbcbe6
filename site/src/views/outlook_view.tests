import test_tabs { BrowserTab, css }
import ../helpers { color_at, open_game, open_game_at, open_life, play_for, text_of }
import ../rules/life { cold_spring }
import ../rules/outlook { tended }
import ../rules/weather { Climate }
import ../rules/year { Year }

with test_tabs

// A curve's points, each as a tick and tenths of a degree.
fn curve(tab: BrowserTab, kind: Str) -> List<(Int, Int)> {
  points = tab.attribute(css(".curve-{kind}"), "points") else ""
  points.words().list().filter_map(point => {
    (x, y) = point.cut(',')
    (try x.to_int(), 410 - try (try y).to_int())
  })
}

test "the heat is hidden until he tests, and again six hours later" {
  tab = open_game()
  plain = color_at(tab, 100.0, 330.0)
  expect text_of(tab, ".reading") == "?" and tab.count(css(".curve-expected")) == 0
  tab.click("Test")
  expect (text_of(tab, ".reading"), text_of(tab, ".effort b")) == ("35.4°", "114")

  // The apron is cold at dawn, so it turns bluer, and hot by noon, so it turns less green.
  expect color_at(tab, 100.0, 330.0).2 > plain.2 + 15
  play_for(tab, hours: 6)
  expect color_at(tab, 100.0, 306.0).1 < plain.1 - 15
  play_for(tab)
  expect text_of(tab, ".reading") == "?" and tab.count(css(".curve-expected")) == 0
  expect curve(tab, "past").map(point => point.0) == List.filled_by(37, tick => 36 + tick)
}

test "the chart's expected line comes true" {
  tab = open_game()
  tab.click("Test")
  expected = curve(tab, "expected")
  expect expected.size == 145 and expected[0] == (36, 354)
  play_for(tab, hours: 5)
  expect curve(tab, "past") == expected[..=30]
  expect text_of(tab, ".reading") == "{expected[30].1 / 10}.{expected[30].1 % 10}°"
}

test "digging changes the outlook only hours ahead, and the advice gives its peak" {
  tab = open_game()
  tab.click("Test")
  before = curve(tab, "expected")
  for _ in 0..2 { tab.click("Scrape off") }
  after = curve(tab, "expected")
  expect curve(tab, "superseded") == before
  expect after[..6] == before[..6] and after[72].1 > before[72].1 + 20
  peak = after.map(point => point.1).max() else 0
  expect text_of(tab, ".advice")
    == "Left like this, it peaks at {peak / 10}.{peak % 10}°. Rake in sand, to keep the sun off."
  play_for(tab)
  expect tab.count(css(".curve-superseded")) == 0
}

test "adding leaves bends the expected line at once, and that comes true" {
  tab = open_life(cold_spring())
  tab.click("Test")
  before = curve(tab, "expected")
  tab.click("Add leaves")
  after = curve(tab, "expected")
  expect after[..2] == before[..2] and after[144].1 > before[144].1 + 10
  play_for(tab, hours: 6)
  expect curve(tab, "past") == after[..=36] and after[36] != before[36]
}

test "days later, the past line still ends where the expected one begins" {
  tab = open_game_at(tended(1, until: at(4, 16)))
  tab.click("Test")
  expect curve(tab, "past").last() == curve(tab, "expected").first()
  expect curve(tab, "expected")[0].0 == 3 * 144 + 16 * 6
}

// A finished year in which he did nothing, but for a test at each of these ticks.
fn run_out(seed: Int, tests: [Int] = []) -> Year {
  var year = Year(Climate(seed))
  while not year.is_over() {
    if tests.has(year.now) { year.test_with_beak() }
    year.pass_tick()
  }

  year
}

test "a year that ran out with no work says so, and shows its last twelve hours" {
  year = run_out(1)
  tab = open_game_at(year)
  tab.click("Look at the mound")
  expect text_of(tab, ".outlook p > span") == "The year is over."
  expect curve(tab, "past").count(point => point.0 >= year.now - 72) == 73
  expect tab.count(css(".curve-expected")) == 0
}

test "whenever he last tested, a finished year's chart is its record and no more" {
  set_time_limit(120s)
  end = at(20, 15) + 1
  year = run_out(1, tests: [each(first_tick, end - 37, end - 36, end - 1)])
  tab = open_game_at(year)
  tab.click("Look at the mound")
  expect text_of(tab, ".outlook p > span") == "The year is over."
  expect tab.count(css(".outlook polyline")) == 1
  expect tab.name_of(css(".outlook svg")) == "The chamber’s temperature, up to the year’s end"
  record = List
    .filled_by(73, step => end - 72 + step)
    .map(tick => (tick, Int(year.readings[tick - first_tick]).clamp(270, 410)))
  expect curve(tab, "past").filter(point => point.0 >= end - 72) == record
}
