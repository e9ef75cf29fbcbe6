// Ways to write and read the browser's save. They spell out its key and its fields, and don't use
// the game's own type, so that the tests would notice if those changed.
import json
import test_tabs { BrowserTab }
import ../rules/life { Life }
import ../rules/year { Year }

const key = "mound"

pub fn save_of(life: Life, best: Int = 0, best_life: Int = 0) -> Text {
  json.fill(`{"life": ?, "best": ?, "best_life": ?}`, life, best, best_life)
}

// What the game saved before there were lives.
pub fn old_save(year: Year, best: Int) -> Text {
  text = json.fill(`{"year":?,"best":?,"serial":7}`, year, best)
  text.replace(`,"kind":"usual"`, "").replace(`,"loads":4`, "")
}

// A page that's open hears this as another tab's save.
pub fn store_save(tab: BrowserTab, text: Str) { tab.store(:local, key, text) }

// Changes part of what's saved, and reloads the page.
pub fn reload_forged(tab: BrowserTab, real: Str, forged: Str) {
  text = saved_text(tab)
  expect text.contains(real)
  store_save(tab, text.replace(real, forged))
  tab.reload()
}

pub fn saved_text(tab: BrowserTab) -> Text {
  tab.stored(:local, key) else panic("nothing is saved")
}

pub fn saved_life(tab: BrowserTab) -> Life { json.parse(saved_text(tab)).at("life").decode<Life>() }

// The best year and the best life.
pub fn saved_bests(tab: BrowserTab) -> (Int, Int) {
  save = json.parse(saved_text(tab))
  (save.at("best").int(), save.at("best_life").int())
}

// For comparing before and after something that has to change nothing.
pub fn shown_and_saved(tab: BrowserTab) -> (Text, Text) { (tab.screen(), saved_text(tab)) }
