import test_tabs { css }
import ../helpers/charts { curve, curve_readings }
import ../helpers/lives { cold_spring }
import ../helpers/saves { save_of, store_save }
import ../helpers/tabs { open_life, play_for, text_of }
import ../rules/outlook { outlook }

with test_tabs

test "after leaves alone the faint line is where the dashed one was, until time passes" {
  tab = open_life(cold_spring(2))
  tab.click("Test")
  before = curve(tab, "expected")
  for button in ["Add leaves", "Rake in"] {
    tab.click(button)
    expect curve(tab, "before_work") == before and curve(tab, "expected") != before
    expect text_of(tab, ".key") == "before his work | if left like this"
  }

  play_for(tab)
  expect tab.count(css(".curve-before_work")) == 0 and text_of(tab, ".key") == "if left like this"
}

test "in whatever order he works and tests, the faint line is the forecast from before all his work" {
  set_time_limit(120s)
  start = cold_spring(4)
  var tested = copy start.year
  tested.test_with_beak()
  unworked = (outlook(tested) else []).map(reading => Int(reading))
  tab = open_life(start)

  // The scrub has just one load, so a second is refused.
  (first, keys) = (each("t", "r", "l"), ["t", "r", "l"])
  for presses in keys.flat_map(second => keys.map(third => [first, second, third, "t", "s"])) {
    store_save(tab, save_of(start))
    var is_shown = false
    for key in presses {
      (had_forecast, effort) = (tab.count(css(".curve-expected")) == 1, text_of(tab, ".effort b"))
      tab.press(key)
      if had_forecast and text_of(tab, ".effort b") != effort { is_shown = true }
      expect tab.count(css(".curve-before_work")) == if is_shown { 1 } else { 0 }
      if is_shown { expect curve_readings(tab, "before_work") == unworked }
    }
  }
}
