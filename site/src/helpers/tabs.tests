// Ways to open the game in a tab, to read the page, and to let its clock run.
import test_tabs { BrowserTab, css, open_blank_tab, open_tab, wait }
import ../rules/life { Life }
import ../rules/year { Year }
import ./saves { save_of, store_save }

// Four frames a second is one frame for each tick of the day, and keeps the tests quick.
pub fn open_game() -> BrowserTab {
  tab = open_tab("/")
  tab.set_frame_rate(4)
  tab
}

pub fn open_on_phone(width: Int, height: Int) -> BrowserTab {
  tab = open_blank_tab()
  tab.add_touch_screen()
  tab.resize(width, height)
  tab.visit("/")
  tab.set_frame_rate(4)
  tab
}

pub fn open_game_at(year: Year, best: Int = 0) -> BrowserTab {
  open_life(Life.from_first_year(year) else panic("that can't be a year 1"), best)
}

pub fn open_life(life: Life, best: Int = 0, best_life: Int = 0) -> BrowserTab {
  open_save(save_of(life, best, best_life))
}

pub fn open_save(text: Str) -> BrowserTab {
  tab = open_blank_tab()
  store_save(tab, text)
  tab.visit("/")
  tab.set_frame_rate(4)
  tab
}

pub fn text_of(tab: BrowserTab, selector: Str) -> Text { tab.texts(css(selector)).join(" | ") }

// This is for the daytime, at the usual speed.
pub fn play_for(tab: BrowserTab, hours: Int = 1) {
  tab.click("Play")
  wait(1500ms * hours)
  tab.click("Pause")
}

pub fn play_to_next_stop(tab: BrowserTab) {
  tab.click("Play")
  while text_of(tab, ".play") == "Pause" { wait(1s) }
}

// The button that the page's hint recommends, if any.
pub fn hinted_button(tab: BrowserTab) -> Text? {
  if tab.count(css(".advice button")) == 1 { tab.click("Hint") }
  hint = text_of(tab, ".advice b")
  if hint.starts_with("Rake in") { return "Rake in" }
  if hint.starts_with("Scrape off") { "Scrape off" } else { none }
}
