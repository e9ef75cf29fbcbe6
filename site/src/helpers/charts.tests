// Ways to read the chart that's inside a panel as a person would, by the green band's top at 36°.
import test_tabs { BrowserTab, css }

fn reading_at(tab: BrowserTab, panel: Str, y: Int) -> Int {
  360 + (tab.attribute(css("{panel} .ideal"), "y")?.to_int() else panic("there's no band")) - y
}

// A curve's points, each as a tick and tenths of a degree.
pub fn drawn_curve(tab: BrowserTab, panel: Str, role: Str) -> List<(Int, Int)> {
  warmest = reading_at(tab, panel, 0)
  points = tab.attribute(css("{panel} .curve-{role}"), "points") else ""
  points.words().list().filter_map(point => {
    (x, y) = point.cut(',')
    (try x.to_int(), warmest - try (try y).to_int())
  })
}

// The temperatures at its bottom and its top.
pub fn drawn_span(tab: BrowserTab, panel: Str) -> (Int, Int) {
  frame = tab.attribute(css("{panel} .chart svg"), "viewBox") else ""
  [_, y, _, height] =
    frame.words().list().filter_map(word => word.to_int()) else panic("there's no chart")
  (reading_at(tab, panel, y + height), reading_at(tab, panel, y))
}

// These two read the chart under the picture.
pub fn curve(tab: BrowserTab, role: Str) -> List<(Int, Int)> { drawn_curve(tab, ".outlook", role) }

pub fn curve_readings(tab: BrowserTab, role: Str) -> List<Int> {
  curve(tab, role).map(point => point.1)
}
