import test_tabs { BrowserTab, css }
import ../helpers/charts { drawn_curve, drawn_span }
import ../helpers/lives { after_chores, left_until, spring }
import ../helpers/saves { saved_life }
import ../helpers/tabs { open_life }
import ../helpers/years { year_end }
import ../rules/calendar { at }
import ../rules/chores { Chore }
import ../rules/life { Life }
import ../rules/outlook { outlook }
import ../rules/reading { Reading }
import ../rules/weather { Kind }
import ../rules/year { first_tick }

with test_tabs

// The chart has these curves, each from its first tick, and they're true and wholly on it. So are
// its bands and their labels, which keep clear of each other.
fn expect_true(tab: BrowserTab, panel: Str, curves: [(Str, Int, List<Reading>)]) {
  expect tab.count(css("{panel} polyline")) == curves.size
  var drawn = List<Int>()
  for (role, start, readings) in curves {
    expect drawn_curve(tab, panel, role)
      == List.filled_by(readings.size, step => (start + step, Int(readings[step])))
    for reading in readings { drawn.push(reading) }
  }

  (coolest, warmest) = drawn_span(tab, panel)
  expect coolest <= 270 and warmest >= 410 and drawn.all(reading => coolest <= reading <= warmest)
  expect coolest == 270 or drawn.any(reading => reading < coolest + 10)
  expect warmest == 410 or drawn.any(reading => reading > warmest - 10)

  frame = tab.bounding_box(css("{panel} .chart svg"))
  pixels = frame.height / F64(warmest - coolest)
  for (band, high, low) in [
    ("too-hot", warmest, 380),
    ("ideal", 360, 320),
    ("too-cold", 300, coolest),
  ] {
    box = tab.bounding_box(css("{panel} .{band}"))
    expect box.y.is_near(frame.y + F64(warmest - high) * pixels, 0.5)
    expect box.height.is_near(F64(high - low) * pixels, 0.5)
  }

  expect tab.texts(css("{panel} .level")) == ["38°", "36°", "32°", "30°"]
  labels = tab.bounding_boxes(css("{panel} .level"))
  for number, reading in [380, 360, 320, 300] {
    label = labels[number]
    expect (label.y + label.height / 2.0).is_near(frame.y + F64(warmest - reading) * pixels, 0.5)
    expect label.x >= tab.bounding_box(css(panel)).x and label.x + label.width <= frame.x
    expect not labels[..number].any(other => other.overlaps(label))
  }
}

// The hottest and the coldest years that there are, and two mild ones, with the chamber heaped high
// or laid bare on the first day.
fn each_spring() -> Life {
  (kind, loads) = each((Kind.warm, 5), (Kind.cold, 1), (Kind.wet, 5), (Kind.dry, 3))
  after_chores(spring(2, kind: kind, loads: loads), each(Chore.all), 9)
}

test "in any year, the outlook's chart takes in all that it draws, at its true temperature" {
  set_time_limit(120s)
  var life = left_until(each_spring(), at(each(3, 11, 18), 9))
  life.test_with_beak()
  tab = open_life(life)
  tab.resize(340, 800)
  for key in ["s", "r", "r"] { tab.press(key) }
  (before, now) = (life.year, life.year.now)
  expect_true(tab, ".outlook", [
    ("past", now - 72, before.readings[now - 72 - first_tick..]),
    ("before_work", now, outlook(before) else []),
    ("expected", now, outlook(saved_life(tab).year) else []),
  ])
}

test "in any year, the summary's chart takes in the whole record, at its true temperature" {
  set_time_limit(120s)
  life = left_until(each_spring(), year_end)
  tab = open_life(life)
  tab.resize(340, 800)
  expect_true(tab, ".summary", [("past", first_tick, life.year.readings)])
}
