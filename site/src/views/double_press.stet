// Keeps the second press of a double press in a dialog from whatever was behind it. Stet does that
// for a button, but not for the picture, or for a key.
import browser

const double_press_time = 500ms

// The second press may land this many pixels from the first.
const slip = 48.0

// Enter and Space press whatever has the focus.
type Place = focus | point(x: F64, y: F64)

data Press { dialog: Element, place: Place }

var last_in_dialog: Press? = none

// Whether the pointer's latest press was dropped, since its later events have to be too.
var is_dropping = false

table are_near(first: Place, second: Place) -> Bool {
  :focus         | :focus         => true
  :point(x1, y1) | :point(x2, y2) => (x2 - x1).hypot(y2 - y1) <= slip
  _              | _              => false
}

task await_second_press {
  run while @last_in_dialog is not none
  restart on @last_in_dialog

  // A slider follows the touch itself. Such a listener delays scrolling, so it lasts only this
  // long.
  window.on_touchstart(event => if @is_dropping { drop(event) }, capture: true, passive: false)
  await sleep(double_press_time)
  @last_in_dialog = none
}

fn is_second_press(place: Place) -> Bool {
  @last_in_dialog is some(first) and not first.dialog.is_connected and are_near(first.place, place)
}

fn drop(event: Event) {
  event.prevent_default()
  event.stop_propagation()
}

fn hear_pointer(event: browser.PointerEvent) {
  @is_dropping = is_second_press(:point(event.client_x, event.client_y))
  if @is_dropping { drop(event) }
}

fn hear_key(event: KeyboardEvent) {
  if event.key is "Enter" | " " and is_second_press(:focus) { return drop(event) }
  @last_in_dialog = none
}

fn hear_click(event: browser.PointerEvent) {
  is_by_key = event.detail == 0
  if @is_dropping and not is_by_key { return drop(event) }
  dialog = event.target_element?.closest("dialog") else return
  place: Place = if is_by_key { :focus } else { :point(event.client_x, event.client_y) }
  @last_in_dialog = Press { dialog, place }
}

// The window hears each event first, so this covers every dialog and all that's behind one.
pub fn drop_second_presses() {
  window.on_pointerdown(event => hear_pointer(event), capture: true)
  window.on_keydown(event => hear_key(event), capture: true)
  window.on_click(event => hear_click(event), capture: true)
}
