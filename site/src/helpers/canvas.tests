// Ways to look at the picture, and to press on it. Its points are in its own units, of which there
// are 984 across.
import test_tabs { BrowserTab, css, wait }

pub type Pointer = mouse | finger

// How many pixels a point of the picture is from the canvas's corner.
fn in_pixels(tab: BrowserTab, x: F64, y: F64) -> (F64, F64) {
  scale = tab.bounding_box(css("canvas")).width / 984.0
  (x * scale, y * scale)
}

pub fn color_at(tab: BrowserTab, x: F64, y: F64) -> (Int, Int, Int) {
  wait(250ms)
  (across, down) = in_pixels(tab, x, y)
  color = tab.color_at(css("canvas"), across, down)
  (color.r, color.g, color.b)
}

// The depth of the sand over the chamber.
pub fn cover(tab: BrowserTab) -> Int? {
  tab.name_of(css("canvas")).words().list().filter_map(word => word.to_int()).first()
}

// The words that go with whatever is aimed at.
pub fn tag(tab: BrowserTab) -> Text? { tab.attribute(css("canvas"), "aria-description") }

pub fn point(tab: BrowserTab, x: F64, y: F64) {
  (across, down) = in_pixels(tab, x, y)
  tab.point_at(css("canvas"), across, down)
}

// Presses at the first point, and goes through the others without letting go.
pub fn begin_drag(tab: BrowserTab, points: [(F64, F64)], pointer: Pointer = :mouse) {
  (left, top) = in_pixels(tab, points[0].0, points[0].1)
  put_down(tab, pointer, css("canvas"), left, top)
  for (x, y) in points[1..] {
    (across, down) = in_pixels(tab, x, y)
    match pointer {
      :mouse => tab.point_at(css("canvas"), across, down)
      :finger => tab.finger_move(css("canvas"), across, down)
    }
  }
}

pub fn drag(tab: BrowserTab, points: [(F64, F64)], pointer: Pointer = :mouse) {
  begin_drag(tab, points, pointer)
  lift(tab, pointer)
}

// Unlike the others, this takes pixels from the corner of any target.
pub fn put_down(tab: BrowserTab, pointer: Pointer, target: Str, x: F64, y: F64) {
  match pointer {
    :mouse => {
      tab.point_at(target, x, y)
      tab.pointer_down()
    }
    :finger => tab.finger_down(target, x, y)
  }
}

pub fn lift(tab: BrowserTab, pointer: Pointer) {
  match pointer {
    :mouse => tab.pointer_up()
    :finger => tab.finger_up()
  }
}
