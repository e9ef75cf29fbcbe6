import test_tabs { BrowserTab, css, open_tab, wait }

with test_tabs

fn when(tab: BrowserTab) -> Text { tab.texts(css(".when")).join("") }

test "the clock runs only while it's playing, and stops at dawn" {
  tab = open_tab("/")
  tab.set_frame_rate(4)
  wait(2s)
  expect when(tab) == "Spring · Day 1 · 06:00"
  tab.click("Play")
  wait(3s)
  tab.click("Pause")
  wait(3s)
  expect when(tab) == "Spring · Day 1 · 08:00"
  tab.click("Fast")
  tab.click("Play")
  wait(10s)
  expect when(tab) == "Spring · Day 2 · 06:00" and tab.is_visible("Play")
}
