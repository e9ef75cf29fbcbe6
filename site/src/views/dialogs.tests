import test_tabs { BrowserTab, css, wait }
import ../helpers { open_game, open_on_phone, saved_life, text_of }
import ../rules/sand { Sand }

with test_tabs

type Device = mouse | finger

// Presses whatever is at a point of the window.
fn press_at(tab: BrowserTab, device: Device, x: F64, y: F64) {
  front = css(if tab.count(css("dialog[open]")) > 0 { "dialog[open]" } else { "html" })
  box = tab.bounding_box(front)
  match device {
    :mouse => {
      tab.point_at(front, x - box.x, y - box.y)
      tab.pointer_down()
      tab.pointer_up()
    }
    :finger => {
      tab.finger_down(front, x - box.x, y - box.y)
      tab.finger_up()
    }
  }
}

fn middle_of(tab: BrowserTab, target: Str) -> (F64, F64) {
  box = tab.bounding_box(target)
  (box.x + box.width / 2.0, box.y + box.height / 2.0)
}

test "a double press in the New life dialog neither digs nor tests, and a press a second later does" {
  set_time_limit(120s)
  (device, button, effort) = each(
    (Device.finger, "Cancel", "115"),
    (Device.finger, "Abandon it", "115"),
    (Device.mouse, "Cancel", "114"),
  )
  tab = if device == :finger { open_on_phone(844, 390) } else { open_game() }
  if device == :mouse { tab.resize(1920, 1080) }
  tab.click("New life")
  wait(1s)
  (x, y) = middle_of(tab, button)
  press_at(tab, device, x, y)
  wait(200ms)
  press_at(tab, device, x, y)
  expect tab.count(css("dialog")) == 0 and text_of(tab, ".effort b") == "120"
  expect saved_life(tab).year.mound.sand == Sand()
  wait(1s)
  press_at(tab, device, x, y)
  expect text_of(tab, ".effort b") == effort
}
