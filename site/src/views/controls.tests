import test_tabs { BrowserTab, css }
import ../helpers/canvas { color_at }
import ../helpers/lives { after_winter, cold_spring, left_until, lived, tired_to }
import ../helpers/saves { saved_life, saved_text, shown_and_saved }
import ../helpers/tabs { open_game, open_life, play_for, play_to_next_stop, text_of }
import ../helpers/years { year_end }
import ../rules/calendar { at }

with test_tabs

// The heap, the scrub, the leaves' heat and his effort.
fn figures(tab: BrowserTab) -> Text {
  heat = text_of(tab, ".leaves").replace("Heat from the leaves ", "")
  "{text_of(tab, ".loads span")} | {heat} | {text_of(tab, ".effort b")}"
}

// Presses Add leaves, which has to change nothing, and returns what he says.
fn refusal(tab: BrowserTab) -> Text {
  before = (figures(tab), saved_text(tab))
  expect text_of(tab, ".unable").contains("Add leaves")
  tab.click("Add leaves")
  expect (figures(tab), saved_text(tab)) == before
  text_of(tab, ".notice")
}

test "two more loads double the leaves' heat at once, and the hen finds the difference at noon" {
  tab = open_life(cold_spring())
  expect text_of(tab, ".which") == "Year 2 of 5 · Cold"
  expect figures(tab) == "2 loads in the pit | 3 in the scrub | 45% | 120"
  tab.click("Test")
  expect text_of(tab, ".reading") == "35.4°"
  expect text_of(tab, ".hen") == "At noon the hen will find 32.4°."
  before = saved_life(tab).year.mound
  for _ in 0..2 { tab.click("Add leaves") }
  expect figures(tab) == "4 loads in the pit | 1 in the scrub | 90% | 54"
  expect text_of(tab, ".reading") == "35.4°"
  after = saved_life(tab).year.mound
  expect after.sand == before.sand and after.heat == before.heat
  expect text_of(tab, ".hen") == "At noon the hen will find 32.9°."
  play_for(tab, hours: 6)
  expect saved_life(tab).year.visits.map(visit => Int(visit.reading)) == [329]
}

test "winter has the heap that the year ended with, and L does nothing once it's over" {
  set_time_limit(120s)
  played = open_life(cold_spring())
  for _ in 0..2 { played.press("l") }
  ended = left_until(saved_life(played), year_end)
  played.close()

  tab = open_life(ended)
  tab.press("l")
  tab.click("Look at the mound")
  tab.press("l")
  expect text_of(tab, ".notice") == "The nesting year is over." and saved_life(tab) == ended
  tab.click("On to winter")
  expect tab.texts(css(".years tbody tr"))[1] == "2 Cold 4 {ended.year.clutch.chick_count()}"
  expect text_of(tab, ".stock")
    == "3 loads have fallen this winter. The scrub has 4, and he may take up to 4."
  before = shown_and_saved(tab)
  tab.press("l")
  expect shown_and_saved(tab) == before
}

test "a load that's added on day 3 is as dry and as rotted as the rest" {
  tab = open_life(left_until(cold_spring(), at(3, 6)))
  expect figures(tab) == "2 loads in the pit | 3 in the scrub | 28% | 120"
  tab.click("Add leaves")
  expect figures(tab) == "3 loads in the pit | 2 in the scrub | 42% | 90"
}

test "a load can take the last 30 of his effort" {
  tab = open_life(tired_to(cold_spring(), 30))
  expect tab.count(css(".unable")) == 0
  tab.click("Add leaves")
  expect figures(tab) == "3 loads in the pit | 2 in the scrub | 68% | 0"
}

test "he won't fetch leaves with 29 effort" {
  tab = open_life(tired_to(cold_spring(), 29))
  expect refusal(tab) == "He’s too tired. His effort comes back at dawn."
  expect figures(tab) == "2 loads in the pit | 3 in the scrub | 45% | 29"
}

test "he won't fetch leaves at 20:00" {
  tab = open_life(left_until(cold_spring(), at(1, 20)))
  expect refusal(tab) == "He’s asleep until dawn."
  expect figures(tab) == "2 loads in the pit | 3 in the scrub | 39% | 120"
}

test "the pit takes no more than 6 loads" {
  tab = open_life(after_winter(lived([0, 0], loads: [1]), 5))
  expect text_of(tab, ".which") == "Year 3 of 5 · Dry"
  tab.click("Add leaves")
  expect figures(tab) == "6 loads in the pit | 1 in the scrub | 75% | 90"
  expect refusal(tab) == "The pit is full."
}

test "he can't fetch leaves that aren't in the scrub, which is empty in year 1" {
  tab = open_game()
  expect figures(tab) == "4 loads in the pit | 0 in the scrub | 90% | 120"
  expect refusal(tab) == "There are no leaves in the scrub."
}

test "he can fetch the scrub's last load, and then no more" {
  tab = open_life(cold_spring(1))
  expect figures(tab) == "1 load in the pit | 4 in the scrub | 23% | 120"
  for _ in 0..4 { tab.click("Add leaves") }
  expect figures(tab) == "5 loads in the pit | 0 in the scrub | 113% | 0"
  for _ in 0..2 { play_to_next_stop(tab) }
  expect refusal(tab) == "There are no leaves in the scrub."
}

test "an added load outlasts a reload, and tabs share the heap and the scrub" {
  set_time_limit(120s)
  first = open_life(cold_spring())
  first.click("Add leaves")
  first.reload()
  expect figures(first) == "3 loads in the pit | 2 in the scrub | 68% | 90"
  second = open_game()
  second.click("Add leaves")
  for tab in [first, second] {
    expect figures(tab) == "4 loads in the pit | 1 in the scrub | 90% | 60"
  }

  // Both go for the last load.
  for tab in [first, second] { tab.press("l") }
  for tab in [first, second] {
    expect figures(tab) == "5 loads in the pit | 0 in the scrub | 113% | 30"
  }
}

test "he's seen to bring a load in from the scrub, unless the press was refused" {
  set_time_limit(120s)
  (taken, is_fetched) = each((2, true), (5, false))
  tab = open_life(cold_spring(taken))

  // This is just above the sand by the scrub, where he gathers the load.
  bare = color_at(tab, 132.0, 290.0)
  tab.click("Add leaves")
  colors = List.filled_by(12, _ => color_at(tab, 132.0, 290.0))
  expect colors.any(color => color != bare) == is_fetched and colors.last() == bare
}

test "the help explains Add leaves and lists its key, which does nothing behind it" {
  tab = open_life(cold_spring())
  tab.click("How to play")
  expect tab.is_visible("Add leaves if the heap is too small.")
  expect text_of(tab, ".help").contains("dry leaves give no heat until rain wets them.")
  expect text_of(tab, ".help").contains("Add leaves L")
  tab.press("l")
  expect saved_life(tab) == cold_spring()
}

test "all four jobs fit in a row on a phone, and Add leaves works by touch" {
  set_time_limit(120s)
  width = each(320, 390, 640)
  tab = open_life(cold_spring())
  tab.resize(width, 800)
  expect not tab.overflows_horizontally(css("html, .controls, .jobs button, .loads"))
  boxes = tab.bounding_boxes(css(".jobs button"))
  expect boxes.size == 4
  expect boxes.all(box => box.y == boxes[0].y and box.height >= 42.0 and box.width >= 42.0)
  tab.tap("Add leaves")
  expect text_of(tab, ".effort b") == "90"
}

test "every button is wholly on the board, on a screen 336 wide" {
  tab = open_game()
  tab.resize(336, 568)
  board = tab.bounding_box(css(".board"))
  for box in tab.bounding_boxes(css(".controls button")) {
    expect board.x <= box.x and box.x + box.width <= board.x + board.width
  }
}

test "on a laptop the controls keep to one row, so as not to push the chart out of view" {
  set_time_limit(120s)
  tab = open_game()
  tab.resize(1366, each(650, 770, 780, 900))
  expect tab.bounding_box(css(".controls")).height == 66.0
}
