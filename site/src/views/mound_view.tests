import json
import random
import test_tabs { BrowserTab, css, open_tab, wait }
import ../helpers { color_at, cover, open_game, open_game_at, text_of }
import ../rules/sand { Sand }
import ../rules/weather { Climate }
import ../rules/year { Year }

with test_tabs

fn point(tab: BrowserTab, x: F64, y: F64) {
  scale = tab.bounding_box(css("canvas")).width / 984.0
  tab.point_at(css("canvas"), x * scale, y * scale)
}

fn drag(tab: BrowserTab, points: [(F64, F64)]) {
  point(tab, points[0].0, points[0].1)
  tab.pointer_down()
  for (x, y) in points[1..] { point(tab, x, y) }
  tab.pointer_up()
}

// Sand is much paler than the dunes behind it.
fn is_sand(tab: BrowserTab, x: F64, y: F64) -> Bool { color_at(tab, x, y).1 > 150 }

test "a drag kicks five cells from one place to the other" {
  tab = open_game()
  expect not is_sand(tab, 132.0, 290.0) and is_sand(tab, 852.0, 310.0)
  drag(tab, [(852.0, 310.0), (500.0, 100.0), (132.0, 290.0)])
  wait(4s)
  expect is_sand(tab, 132.0, 290.0) and not is_sand(tab, 852.0, 310.0)

  // There were only four cells within his reach there.
  expect text_of(tab, ".effort b") == "116"
  drag(tab, [(492.0, 230.0), (1100.0, 230.0)])
  expect (cover(tab), text_of(tab, ".effort b")) == (3, "111")
}

test "a click on the apron heaps the mound, and one on the chamber tests it" {
  tab = open_game()
  drag(tab, [(252.0, 300.0)])
  expect cover(tab) == 8
  drag(tab, [(492.0, 380.0)])
  expect (text_of(tab, ".reading"), text_of(tab, ".effort b")) == ("35.4°", "109")
}

test "a gesture that's taken back, interrupted or made with the other button costs nothing" {
  tab = open_game()
  drag(tab, [(492.0, 230.0), (800.0, 230.0), (492.0, 230.0)])
  tab.right_click(css("canvas"))
  tab.finger_down(css("canvas"), 440.0, 230.0)
  tab.finger_move(css("canvas"), 700.0, 230.0)
  tab.cancel_touch()
  expect (cover(tab), text_of(tab, ".effort b")) == (6, "120")
  drag(tab, [(492.0, 230.0)])
  expect text_of(tab, ".effort b") == "115"
}

test "a second finger neither ends the first one's drag nor starts its own" {
  tab = open_game()
  tab.finger_down(css("canvas"), 440.0, 230.0)
  tab.finger_move(css("canvas"), 780.0, 230.0)
  tab.finger_down(css("canvas"), 100.0, 290.0, finger: 2)
  tab.finger_up(finger: 2)
  expect text_of(tab, ".effort b") == "120"
  tab.finger_up()
  expect (cover(tab), text_of(tab, ".effort b")) == (3, "115")
}

test "Rake in still builds the heap after a drag has left a wall at its foot" {
  tab = open_game()
  drag(tab, [(396.0, 230.0), (300.0, 230.0)])
  for _ in 0..3 { tab.click("Rake in") }
  expect cover(tab) == 8
}

test "Scrape off still bares the chamber after two clicks have dug a trench" {
  tab = open_game()
  for x in [300.0, 324.0] { drag(tab, [(x, 320.0)]) }
  for _ in 0..8 { tab.click("Scrape off") }
  expect cover(tab) == 0
}

test "the keyboard can aim a kick" {
  tab = open_game()
  tab.focus("New year")
  for key in ["tab", "left", "enter"] { tab.press(key) }
  expect (cover(tab), text_of(tab, ".effort b")) == (3, "115")
}

fn saved_mound(tab: BrowserTab) -> Text {
  json.parse(tab.stored(:local, "mound") else "").at("year").at("mound").json()
}

fn press_arrows(tab: BrowserTab, modifier: Str, steps: Int) {
  for _ in 0..steps.abs() {
    tab.press(modifier + (if steps < 0 { "left" } else { "right" }))
  }
}

test "the keys can dig whatever clicks and drags can" {
  set_time_limit(15m)
  var generator = random.new(1)
  (pointed, keyed) = (open_game(), open_tab("/", browser: "another"))
  for from in [0, 40, 11, 12] + List.filled_by(6, _ => generator.below(41)) {
    keyed.focus("New year")
    for key in ["tab", "left"] { keyed.press(key) }
    press_arrows(keyed, "", from - 20)
    keyed.press("enter")
    start = (24.0 * F64(from) + 12.0, 330.0)
    drag(pointed, [start])
    expect saved_mound(keyed) == saved_mound(pointed)

    // The arrow's head stops at the edge.
    to = (from + 2 + generator.below(38)) % 41
    press_arrows(keyed, "shift+", -40)
    press_arrows(keyed, "shift+", to)
    keyed.press("enter")
    drag(pointed, [start, (24.0 * F64(to) + 12.0, 330.0)])
    expect saved_mound(keyed) == saved_mound(pointed)
  }
}

test "Enter kicks once for each press, and only where the keys are aiming" {
  tab = open_game()
  tab.focus("New year")
  for key in ["tab", "enter", "left", "tab", "shift+tab", "enter", "left"] { tab.press(key) }
  drag(tab, [(492.0, 50.0)])
  tab.press("enter")
  expect text_of(tab, ".effort b") == "120"
  for key in ["left", "t"] { tab.press(key) }
  tab.key_down("enter")
  tab.key_repeat("enter")
  tab.key_up("enter")
  expect text_of(tab, ".effort b") == "109"
}

// The middle of a column, just above the ground. Columns count from 0.
fn foot_of(column: Int) -> (F64, F64) { (24.0 * F64(column) + 12.0, 330.0) }

// Each column that isn't as it began, and its depth.
fn dug(tab: BrowserTab) -> List<(Int, Int)> {
  sand = json.decode<Sand>(json.parse(saved_mound(tab)).at("sand").json())
  List
    .filled_by(41, column => (column, Int(sand.depth(column))))
    .filter(((column, depth)) => depth != Sand().depth(column))
}

test "a mouse drag to the next column is a small touch" {
  tab = open_game()
  for _ in 0..2 {
    drag(tab, [foot_of(20), foot_of(21)])
    expect dug(tab) == [(20, 5), (21, 7)] and text_of(tab, ".effort b") == "119"
  }
}

test "a mouse that slips over a column's edge clicks, and so does a finger that slides a column" {
  tab = open_game()
  if each(true, false) {
    drag(tab, [(502.0, 330.0), (508.0, 330.0)])
  } else {
    scale = tab.bounding_box(css("canvas")).width / 984.0
    tab.finger_down(css("canvas"), 492.0 * scale, 330.0 * scale)
    tab.finger_move(css("canvas"), 516.0 * scale, 330.0 * scale)
    tab.finger_up()
  }

  expect dug(tab) == [(19, 5), (20, 3), (21, 5), (34, 3), (35, 3), (36, 4), (37, 3)]
  expect text_of(tab, ".effort b") == "115"
}

test "a mouse that goes to the next column and back does nothing" {
  tab = open_game_at(Year(Climate(1)))
  drag(tab, [foot_of(20), foot_of(21), foot_of(20)])
  expect dug(tab) == [] and text_of(tab, ".effort b") == "120"
}

fn tag(tab: BrowserTab) -> Text? { tab.attribute(css("canvas"), "aria-description") }

test "the picture's description is the tag of whatever is aimed at" {
  tab = open_game()
  expect tag(tab) is none
  point(tab, 492.0, 380.0)
  expect tag(tab) == "Test with his beak"
  point(tab, 492.0, 330.0)
  expect tag(tab) == "Kick 5 cells"
}
