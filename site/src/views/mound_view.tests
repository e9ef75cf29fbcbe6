import random
import test_tabs { BrowserTab, css, open_tab, wait }
import ../helpers/canvas { Pointer, begin_drag, color_at, cover, drag, lift, point, tag }
import ../helpers/lives { lived, tired_to }
import ../helpers/saves { saved_life, saved_text }
import ../helpers/tabs { open_game, open_game_at, open_life, open_on_phone, text_of }
import ../helpers/years { year_end, year_left_until }
import ../picture/aim { nudged }
import ../rules/calendar { at }
import ../rules/life { Life }
import ../rules/reading { show_degrees }
import ../rules/sand { Move, Sand }
import ../rules/weather { Climate }
import ../rules/year { Year }

with test_tabs

// Sand is much paler than the dunes behind it.
fn is_sand(tab: BrowserTab, x: F64, y: F64) -> Bool { color_at(tab, x, y).1 > 150 }

test "a drag kicks five cells from one place to the other" {
  tab = open_game()
  expect not is_sand(tab, 132.0, 290.0) and is_sand(tab, 852.0, 310.0)
  drag(tab, [(852.0, 310.0), (500.0, 100.0), (132.0, 290.0)])
  wait(4s)
  expect is_sand(tab, 132.0, 290.0) and not is_sand(tab, 852.0, 310.0)

  // There were only four cells within his reach there.
  expect text_of(tab, ".effort b") == "116"
  drag(tab, [(492.0, 230.0), (1100.0, 230.0)])
  expect (cover(tab), text_of(tab, ".effort b")) == (3, "111")
}

test "a click on the apron heaps the mound, and one on the chamber tests it" {
  tab = open_game()
  drag(tab, [(252.0, 300.0)])
  expect cover(tab) == 8
  drag(tab, [(492.0, 380.0)])
  expect (text_of(tab, ".reading"), text_of(tab, ".effort b")) == ("35.4°", "109")
}

test "a gesture that's taken back, interrupted or made with the other button costs nothing" {
  tab = open_game()
  drag(tab, [(492.0, 230.0), (800.0, 230.0), (492.0, 230.0)])
  tab.right_click(css("canvas"))
  tab.finger_down(css("canvas"), 440.0, 230.0)
  tab.finger_move(css("canvas"), 700.0, 230.0)
  tab.cancel_touch()
  expect (cover(tab), text_of(tab, ".effort b")) == (6, "120")
  drag(tab, [(492.0, 230.0)])
  expect text_of(tab, ".effort b") == "115"
}

test "two fingers that spread on the sand dig nothing, whichever lifts first" {
  tab = open_on_phone(390, 800)
  for (finger, x) in [(1, 170.0), (2, 210.0)] { tab.finger_down(css("canvas"), x, 105.0, finger) }
  for (finger, x) in [(1, 100.0), (2, 280.0)] { tab.finger_move(css("canvas"), x, 105.0, finger) }
  for finger in each([1, 2], [2, 1]) { tab.finger_up(finger) }
  expect dug(tab) == [] and text_of(tab, ".effort b") == "120"
}

test "a second finger drops the first one's drag, and the next drag kicks as usual" {
  tab = open_on_phone(390, 800)
  for (has_second, effort) in [(true, "120"), (false, "115")] {
    tab.finger_down(css("canvas"), 189.0, 90.0)
    tab.finger_move(css("canvas"), 330.0, 90.0)
    expect tag(tab) == "Kick 5 cells"
    if has_second {
      tab.finger_down(css("canvas"), 40.0, 120.0, finger: 2)
      tab.finger_up(finger: 2)
    }

    tab.finger_up()
    expect text_of(tab, ".effort b") == effort and dug(tab).is_empty() == has_second
  }
}

table Spot | selector: Str | x: F64 | y: F64 {
  heap     | "canvas"      | 189.0  | 105.0
  apron    | "canvas"      | 50.0   | 125.0
  chamber  | "canvas"      | 189.0  | 150.0
  sky      | "canvas"      | 189.0  | 45.0
  title    | "h1"          | 60.0   | 10.0
  chart    | ".chart"      | 100.0  | 60.0
}

// Puts two fingers down. Then up to three land, slide and lift at random, and at last all lift.
fn pinch(tab: BrowserTab, first: Spot, second: Spot, seed: Int) {
  var generator = random.new(seed), held = Map<Int, Spot>()
  for (finger, spot) in [(1, first), (2, second)] {
    tab.finger_down(css(spot.selector), spot.x, spot.y, finger)
    held[finger] = spot
  }

  for _ in 0..5 {
    expect tag(tab) is none
    finger = 1 + generator.below(3)
    match held.get(finger) {
      none => {
        spot = Spot.all[generator.below(Spot.all.size)]
        tab.finger_down(css(spot.selector), spot.x, spot.y, finger)
        held[finger] = spot
      }
      some(_) if held.size > 1 and generator.below(3) > 0 => {
        tab.finger_up(finger)
        _ = held.swap_remove(finger)
      }
      some(spot) => tab.finger_move(css(spot.selector), spot.x + 25.0, spot.y, finger)
    }
  }

  for finger, _ in held { tab.finger_up(finger) }
}

test "from a second finger until all have lifted, nothing is aimed, dug or tested" {
  set_time_limit(120s)
  tab = open_on_phone(390, 800)
  before = saved_text(tab)
  first = each(Spot.all)
  for second in Spot.all {
    pinch(tab, first, second, seed: 10 * Int(first) + Int(second))
    expect saved_text(tab) == before
  }

  tab.finger_down(css("canvas"), Spot.heap.x, Spot.heap.y)
  tab.finger_up()
  expect text_of(tab, ".effort b") == "115"
}

test "Rake in still builds the heap after a drag has left a wall at its foot" {
  tab = open_game()
  drag(tab, [(396.0, 230.0), (300.0, 230.0)])
  for _ in 0..3 { tab.click("Rake in") }
  expect cover(tab) == 8
}

test "Scrape off still bares the chamber after two clicks have dug a trench" {
  tab = open_game()
  for x in [300.0, 324.0] { drag(tab, [(x, 320.0)]) }
  for _ in 0..8 { tab.click("Scrape off") }
  expect cover(tab) == 0
}

test "the keyboard can aim a kick" {
  tab = open_game()
  tab.focus("New life")
  for key in ["tab", "left", "enter"] { tab.press(key) }
  expect (cover(tab), text_of(tab, ".effort b")) == (3, "115")
}

fn press_arrows(tab: BrowserTab, modifier: Str, steps: Int) {
  for _ in 0..steps.abs() {
    tab.press(modifier + (if steps < 0 { "left" } else { "right" }))
  }
}

test "the keys can dig whatever clicks and drags can" {
  set_time_limit(15m)
  var generator = random.new(1)
  (pointed, keyed) = (open_game(), open_tab("/", browser: "another"))
  for from in [0, 40, 11, 12] + List.filled_by(6, _ => generator.below(41)) {
    keyed.focus("New life")
    for key in ["tab", "left"] { keyed.press(key) }
    press_arrows(keyed, "", from - 20)
    keyed.press("enter")
    start = (24.0 * F64(from) + 12.0, 330.0)
    drag(pointed, [start])
    expect saved_life(keyed).year.mound == saved_life(pointed).year.mound

    // The arrow's head stops at the edge.
    to = (from + 2 + generator.below(38)) % 41
    press_arrows(keyed, "shift+", -40)
    press_arrows(keyed, "shift+", to)
    keyed.press("enter")
    drag(pointed, [start, (24.0 * F64(to) + 12.0, 330.0)])
    expect saved_life(keyed).year.mound == saved_life(pointed).year.mound
  }
}

test "Enter kicks once for each press, and only where the keys are aiming" {
  tab = open_game()
  tab.focus("New life")
  for key in ["tab", "enter", "left", "tab", "shift+tab", "enter", "left"] { tab.press(key) }
  drag(tab, [(492.0, 50.0)])
  tab.press("enter")
  expect text_of(tab, ".effort b") == "120"
  for key in ["left", "t"] { tab.press(key) }
  tab.key_down("enter")
  tab.key_repeat("enter")
  tab.key_up("enter")
  expect text_of(tab, ".effort b") == "109"
}

// The middle of a column, just above the ground. Columns count from 0.
fn foot_of(column: Int) -> (F64, F64) { (24.0 * F64(column) + 12.0, 330.0) }

// Each column that isn't as it began, and its depth.
fn dug(tab: BrowserTab) -> List<(Int, Int)> {
  sand = saved_life(tab).year.mound.sand
  List
    .filled_by(41, column => (column, Int(sand.depth(column))))
    .filter(((column, depth)) => depth != Sand().depth(column))
}

test "a mouse drag to the next column is a small touch" {
  tab = open_game()
  for _ in 0..2 {
    drag(tab, [foot_of(20), foot_of(21)])
    expect dug(tab) == [(20, 5), (21, 7)] and text_of(tab, ".effort b") == "119"
  }
}

test "a mouse that slips over a column's edge clicks, and so does a finger that slides a column" {
  tab = open_game()
  if each(true, false) {
    drag(tab, [(502.0, 330.0), (508.0, 330.0)])
  } else {
    drag(tab, [(492.0, 330.0), (516.0, 330.0)], pointer: :finger)
  }

  expect dug(tab) == [(19, 5), (20, 3), (21, 5), (34, 3), (35, 3), (36, 4), (37, 3)]
  expect text_of(tab, ".effort b") == "115"
}

test "a mouse that goes to the next column and back does nothing" {
  tab = open_game_at(Year(Climate(1)))
  drag(tab, [foot_of(20), foot_of(21), foot_of(20)])
  expect dug(tab) == [] and text_of(tab, ".effort b") == "120"
}

test "the picture's description is the tag of whatever is aimed at" {
  tab = open_game()
  expect tag(tab) is none
  point(tab, 492.0, 380.0)
  expect tag(tab) == "Test with his beak"
  point(tab, 492.0, 330.0)
  expect tag(tab) == "Kick 5 cells"
}

type Means = pointer(Pointer) | keys

const by_mouse = Means.pointer(:mouse)
const by_finger = Means.pointer(:finger)
const by_keys = Means.keys

// Aims a kick and makes it, and returns what its tag said in between.
fn kick_with(tab: BrowserTab, means: Means, from: Int, to: Int) -> Text? {
  before = (saved_text(tab), cover(tab), text_of(tab, ".effort b"))
  match means {
    :pointer(pointer) => begin_drag(tab, [foot_of(from), foot_of(to)], pointer)
    :keys => {
      tab.press_in(css("canvas"), "left")
      press_arrows(tab, "", from - 20)
      usual = nudged(Move { from, to }, 0, moves_target: false)
      press_arrows(tab, "shift+", to - usual.to)
    }
  }

  // Aiming changes nothing, even once it has been drawn.
  wait(250ms)
  expect (saved_text(tab), cover(tab), text_of(tab, ".effort b")) == before
  promised = tag(tab)
  match means {
    :pointer(pointer) => lift(tab, pointer)
    :keys => tab.press("enter")
  }

  promised
}

test "the keys' aim hides the mouse's until the focus leaves, and outlasts the mouse's leaving" {
  tab = open_game()
  point(tab, 492.0, 380.0)
  tab.press_in(css("canvas"), "left")
  expect tag(tab) == "Kick 5 cells"
  has_left = each(false, true)
  if has_left { tab.hover(css("h1")) }
  expect tag(tab) == "Kick 5 cells"
  tab.press("tab")
  expect tag(tab) == if has_left { none } else { some("Test with his beak") }
}

test "the keys' aim gives way to a mouse that moves, and a press shuts the keys out" {
  tab = open_game()
  tab.press_in(css("canvas"), "left")
  point(tab, 492.0, 380.0)
  expect tag(tab) == "Test with his beak"
  tab.pointer_down()
  for key in ["left", "enter"] { tab.press(key) }
  expect tag(tab) == "Test with his beak" and text_of(tab, ".effort b") == "120"
  tab.pointer_up()
  expect text_of(tab, ".effort b") == "114"
}

test "a finger's drag belongs to that finger, whatever the mouse does meanwhile" {
  tab = open_game()
  begin_drag(tab, [foot_of(35), foot_of(5)], pointer: :finger)
  drag(tab, [(492.0, 380.0)])
  tab.hover(css("h1"))
  expect tag(tab) == "Kick 4 cells" and text_of(tab, ".effort b") == "120"
  lift(tab, :finger)
  expect tag(tab) is none and text_of(tab, ".effort b") == "116"
}

test "the tag counts only the cells that are there to kick" {
  set_time_limit(120s)
  tab = open_game()
  expect kick_with(tab, each(by_mouse, by_finger, by_keys), 35, 5) == "Kick 4 cells"
  expect text_of(tab, ".effort b") == "116"
}

test "the tag counts only the cells that would go the aimed way" {
  set_time_limit(120s)
  (from, promised, effort, changes) = each<(Int, Str, Str, List<(Int, Int)>)>(
    (20, "Kick 1 cell", "119", [(20, 5), (21, 7)]),
    (5, "Kick 2 cells", "118", [(5, 1), (7, 3)]),
    (13, "Can’t kick", "120", []),
  )
  tab = open_game_at(Year(Climate(1)))
  expect kick_with(tab, each(by_mouse, by_keys), from, from + 1) == promised
  expect dug(tab) == changes and text_of(tab, ".effort b") == effort
  expect tab.is_visible("There’s no sand there that he can move that way.") == changes.is_empty()
}

test "the tag follows the sand, when the same kick is aimed again" {
  set_time_limit(120s)
  tab = open_game()
  expect kick_with(tab, by_keys, 20, 21) == "Kick 1 cell"
  expect tag(tab) == "Can’t kick"
  tab.press("enter")
  expect kick_with(tab, by_mouse, 20, 21) == "Can’t kick"
  expect dug(tab) == [(20, 5), (21, 7)] and text_of(tab, ".effort b") == "119"
}

test "the tag counts only the cells that he has the effort for" {
  tab = open_life(tired_to(Life(1), 3))
  expect kick_with(tab, by_mouse, 35, 5) == "Kick 3 cells"
  expect text_of(tab, ".effort b") == "0"
  expect kick_with(tab, by_mouse, 20, 5) == "Can’t kick"
}

test "at night the tag is drawn, and says that he can't kick" {
  year = year_left_until(Year(Climate(1)), at(1, 21))
  tab = open_game_at(year)
  plain = color_at(tab, 852.0, 333.0)
  point(tab, 852.0, 330.0)
  expect color_at(tab, 852.0, 333.0).0 < plain.0 - 30
  expect kick_with(tab, by_mouse, 35, 5) == "Can’t kick"
  expect dug(tab) == [] and text_of(tab, ".notice") == "He’s asleep until dawn."
}

test "the tag gives the sand's temperature while he senses it, even if he can't kick" {
  var year = Year(Climate(1))
  year.test_with_beak()
  (from, to, promised) = each((35, 5, "Kick 4 cells"), (13, 14, "Can’t kick"))
  degrees = show_degrees(year.mound.reading_at(year.mound.top(from)))
  expect kick_with(open_game_at(year), by_mouse, from, to) == "{promised} · {degrees}"
}

test "a finished year offers neither a test nor a kick" {
  year = year_left_until(Year(Climate(1)), year_end)
  tab = open_game_at(year)
  tab.click("Look at the mound")
  point(tab, 492.0, 380.0)
  expect tag(tab) is none
  expect kick_with(tab, by_mouse, 20, 5) == "Can’t kick"
  expect dug(tab) == []
}

test "a kick that was being aimed when another tab brought winter is forgotten by spring" {
  set_time_limit(120s)
  first = open_life(lived([0]))
  first.click("Look at the mound")
  if each(true, false) {
    first.press_in(css("canvas"), "left")
  } else {
    first.finger_down(css("canvas"), 440.0, 230.0)
  }

  expect tag(first) == "Can’t kick"
  second = open_game()
  for button in ["On to winter", "Begin spring"] { second.click(button) }
  expect tag(first) is none
}
