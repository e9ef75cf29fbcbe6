import test_tabs { wait }
import ../helpers/canvas { cover }
import ../helpers/tabs { open_game, play_to_next_stop, text_of }

with test_tabs

test "scraping and raking change the cover, and cost only the cells that move" {
  tab = open_game()
  expect (cover(tab), text_of(tab, ".effort b")) == (6, "120")
  for _ in 0..2 { tab.click("Scrape off") }
  expect (cover(tab), text_of(tab, ".effort b")) == (3, "100")

  // That's 20 cells to put back, and 18 more to reach the highest heap.
  for _ in 0..5 { tab.click("Rake in") }
  expect (cover(tab), text_of(tab, ".effort b")) == (8, "62")
  expect text_of(tab, ".notice") == "He can’t rake it any higher."
}

test "a scrape with nothing left to move is free, and its notice goes after four seconds" {
  tab = open_game()
  for _ in 0..8 { tab.click("Scrape off") }
  expect text_of(tab, ".effort b") == "40"
  for notice in ["", "He can’t scrape any more off."] {
    tab.click("Scrape off")
    expect (text_of(tab, ".effort b"), text_of(tab, ".notice")) == ("36", notice)
  }

  wait(3.9s)
  expect text_of(tab, ".notice") == "He can’t scrape any more off."
  wait(200ms)
  expect text_of(tab, ".notice") == ""
}

test "he says why he won't work" {
  tab = open_game()
  for _ in 0..2 { tab.click("Test") }
  expect text_of(tab, ".notice") == "He has only just tested it."
  for _ in 0..6 {
    tab.click("Scrape off")
    tab.click("Rake in")
  }

  tab.click("Scrape off")
  expect (cover(tab), text_of(tab, ".effort b")) == (5, "0")
  expect text_of(tab, ".notice") == "He’s too tired. His effort comes back at dawn."
  tab.click("Fast")
  play_to_next_stop(tab)
  tab.click("Play")
  wait(2.5s)
  tab.click("Rake in")
  expect text_of(tab, ".notice") == "He’s asleep until dawn."
  wait(2s)
  expect text_of(tab, ".effort b") == "120"
}
