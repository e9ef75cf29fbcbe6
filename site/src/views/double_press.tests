import test_tabs { BrowserTab, css, wait }
import ../helpers/canvas { Pointer, lift, put_down }
import ../helpers/lives { lived }
import ../helpers/saves { save_of, saved_life, saved_text, shown_and_saved, store_save }
import ../helpers/tabs { open_game, open_life, open_on_phone, text_of }
import ../rules/life { Life }
import ../rules/sand { Sand }

with test_tabs

// Presses whatever is at a point of the window.
fn press_at(tab: BrowserTab, pointer: Pointer, x: F64, y: F64) {
  front = css(if tab.count(css("dialog[open]")) > 0 { "dialog[open]" } else { "html" })
  box = tab.bounding_box(front)
  put_down(tab, pointer, front, x - box.x, y - box.y)
  lift(tab, pointer)
}

fn middle_of(tab: BrowserTab, target: Str) -> (F64, F64) {
  box = tab.bounding_box(target)
  (box.x + box.width / 2.0, box.y + box.height / 2.0)
}

test "a double press in the New life dialog neither digs nor tests, and a press a second later does" {
  set_time_limit(120s)
  (pointer, button, effort) = each(
    (Pointer.finger, "Cancel", "115"),
    (Pointer.finger, "Abandon it", "115"),
    (Pointer.mouse, "Cancel", "114"),
  )
  tab = if pointer == :finger { open_on_phone(844, 390) } else { open_game() }
  if pointer == :mouse { tab.resize(1920, 1080) }
  tab.click("New life")
  wait(1s)
  (x, y) = middle_of(tab, button)
  press_at(tab, pointer, x, y)
  wait(200ms)
  press_at(tab, pointer, x, y)
  expect tab.count(css("dialog")) == 0 and text_of(tab, ".effort b") == "120"
  expect saved_life(tab).year.mound.sand == Sand()
  wait(1s)
  press_at(tab, pointer, x, y)
  expect text_of(tab, ".effort b") == effort
}

// Every button that's in a dialog. `opener` opens that dialog, unless the year's end does.
table Exit | button: Str         | opener: Str?  | years_ended: Int {
  cancel   | "Cancel"            | "New life"    | 0
  abandon  | "Abandon it"        | "New life"    | 0
  back     | "Back to the mound" | "How to play" | 0
  look     | "Look at the mound" | none          | 1
  winter   | "On to winter"      | none          | 1
  again    | "Begin a new life"  | none          | 5
}

fn life_before(exit: Exit) -> Life {
  if exit.years_ended == 0 { Life(1) } else { lived(List.filled(exit.years_ended, 0)) }
}

// Leaves the focus on the button, which also scrolls it into view.
fn open_dialog(tab: BrowserTab, exit: Exit) {
  if exit.opener is some(opener) { tab.click(opener) }
  wait(1s)
  tab.focus(exit.button)
}

test "whatever is behind a dialog's button, the second press of a double press does nothing" {
  set_time_limit(120s)
  exit = each(Exit.all)
  tab = open_life(life_before(exit))
  save = saved_text(tab)
  for (pointer, width, height) in [
    (Pointer.finger, 390, 800),
    (Pointer.finger, 844, 390),
    (Pointer.finger, 1024, 768),
    (Pointer.mouse, 1024, 768),
    (Pointer.mouse, 1920, 1080),
  ] {
    tab.resize(width, height)
    store_save(tab, save)
    tab.reload()
    tab.set_frame_rate(4)
    open_dialog(tab, exit)
    (x, y) = middle_of(tab, exit.button)
    press_at(tab, pointer, x, y)
    expect tab.count(css("dialog")) == 0
    after_one = shown_and_saved(tab)
    wait(400ms)
    press_at(tab, pointer, x - 12.0, y + 9.0)
    expect shown_and_saved(tab) == after_one
  }
}

test "a second Enter or Space on a dialog's button doesn't press the one that gets the focus next" {
  set_time_limit(120s)
  (exit, key) = (each(Exit.all), each("enter", "space"))
  tab = open_game()
  tab.focus("Rake in")
  store_save(tab, save_of(life_before(exit)))
  open_dialog(tab, exit)
  tab.press(key)
  expect tab.count(css("dialog")) == 0
  after_one = shown_and_saved(tab)
  wait(400ms)
  tab.press(key)
  expect shown_and_saved(tab) == after_one
}

test "a double press just outside the help closes it, and doesn't dig the sand that's there" {
  tab = open_game()
  picture = tab.bounding_box(css("canvas"))
  (x, y) = (picture.x + 60.0, picture.y + picture.height * 0.65)
  pointer = each(Pointer.all)
  tab.click("How to play")
  wait(1s)
  for effort in ["120", "120", "120", "116"] {
    press_at(tab, pointer, x, y)
    expect tab.count(css("dialog")) == 0 and text_of(tab, ".effort b") == effort
    wait(200ms)
  }
}

test "a double press on On to winter doesn't move the slider that appears by it" {
  set_time_limit(120s)
  tab = open_life(life_before(:winter))
  tab.resize(390, 390)
  open_dialog(tab, :winter)
  tab.scroll_by(css(".summary"), 0.0, 1000.0)
  pointer = each(Pointer.all)
  (x, y) = middle_of(tab, "On to winter")
  press_at(tab, pointer, x, y)
  for chosen in ["3", "5"] {
    press_at(tab, pointer, x, middle_of(tab, "Loads for the pit").1)
    expect tab.value("Loads for the pit") == chosen
    wait(1s)
  }
}

test "a double click on On to winter doesn't go on to the Begin spring that appears under it" {
  tab = open_life(lived([16]))
  tab.click("Look at the mound")
  tab.point_at("On to winter", tab.bounding_box("On to winter").width - 40.0, 30.0)
  tab.double_click("On to winter")
  expect text_of(tab, ".when") == "Winter"
}

test "a quick press that's somewhere else, or comes by another key, still counts" {
  tab = open_game()
  open_dialog(tab, :cancel)
  tab.click("Cancel")
  press_at(tab, :mouse, middle_of(tab, "Test").0, middle_of(tab, "Test").1)
  expect text_of(tab, ".effort b") == "114"
  open_dialog(tab, :cancel)
  for key in ["enter", "tab", "left", "enter"] { tab.press(key) }
  expect text_of(tab, ".effort b") == "109"
}
