import test_tabs { BrowserTab, css, open_tab }

// Four frames a second is one frame for each tick of the day, and keeps the tests quick.
pub fn open_game() -> BrowserTab {
  tab = open_tab("/")
  tab.set_frame_rate(4)
  tab
}

pub fn text_of(tab: BrowserTab, selector: Str) -> Text { tab.texts(css(selector)).join(" | ") }

pub fn cover(tab: BrowserTab) -> Int? {
  tab.name_of(css("canvas")).words().list().filter_map(word => word.to_int()).first()
}
