import test_tabs { BrowserTab, css, wait }
import ../helpers/canvas { color_at, cover }
import ../helpers/lives { after_chores, in_winter, left_until, lived }
import ../helpers/saves { saved_life, shown_and_saved }
import ../helpers/tabs { open_game, open_life, text_of }
import ../helpers/years { year_end }
import ../rules/life { Life }

with test_tabs

const slider = "Loads for the pit"

test "the first winter offers from 1 to 5 loads, and spring has the sand as he left it" {
  set_time_limit(120s)
  life = left_until(after_chores(Life(1), :rake, 2), year_end)
  tab = open_life(life)
  if each(true, false) { tab.click("Look at the mound") }
  tab.click("On to winter")
  expect text_of(tab, ".stock")
    == "5 loads have fallen this winter. The scrub has 5, and he may take up to 5."
  expect text_of(tab, ".chosen") == "3 loads for the pit, 2 left"
  for _ in 0..2 { tab.click("Fewer leaves") }
  tab.press("enter")
  expect text_of(tab, ".chosen") == "1 load for the pit, 4 left"
  for _ in 0..4 { tab.click("More leaves") }
  tab.press("enter")
  expect text_of(tab, ".chosen") == "5 loads for the pit, 0 left" and tab.value(slider) == "5"

  before = shown_and_saved(tab)
  for key in ["t", "s", "r", "l", "p"] { tab.press(key) }
  wait(1s)
  expect shown_and_saved(tab) == before
  expect tab.count(css(".controls")) == 0

  tab.click("Begin spring")
  wait(1s)
  expect text_of(tab, ".which") == "Year 2 of 5 · {life.kinds()[1].title}"
  expect (text_of(tab, ".when"), text_of(tab, ".effort b")) == ("Spring · Day 1 · 06:00", "120")
  expect (text_of(tab, ".reading"), tab.count(css(".awaited")), cover(tab)) == ("?", 18, 8)
  depths = saved_life(tab).year.mound.sand.depths
  expect depths[17..24] == [8; 7] and depths[..7] == [1; 7]
  tab.click("Test")
  expect text_of(tab, ".reading") == "35.4°"
}

test "the keys alone get through a winter, and take no more than 6 of 7 loads" {
  tab = open_life(lived([16, 12], loads: [1]))
  for key in ["enter", "left"] { tab.press(key) }
  expect text_of(tab, ".stock")
    == "3 loads have fallen this winter. The scrub has 7, and he may take up to 6."
  expect text_of(tab, ".chosen") == "2 loads for the pit, 5 left"
  for _ in 0..6 { tab.press("right") }
  expect text_of(tab, ".chosen") == "6 loads for the pit, 1 left"
  for key in ["tab", "tab", "enter"] { tab.press(key) }
  life = saved_life(tab)
  expect (life.number(), life.year.mound.compost.loads, life.scrub()) == (3, 6, 1)
}

test "winter's choice outlasts a reload, and tabs share it" {
  set_time_limit(120s)
  first = open_life(lived([16]))
  for button in ["On to winter", "More leaves"] { first.click(button) }
  before = first.screen()
  first.reload()
  expect first.screen() == before and first.value(slider) == "4"

  second = open_game()
  second.click("More leaves")
  expect first.value(slider) == "5"
  first.click("Fewer leaves")
  second.click("Begin spring")
  expect text_of(first, ".which").starts_with("Year 2 of 5") and first.screen() == second.screen()
  expect in_winter(left_until(saved_life(first), year_end)).scrub() == 4
}

test "winter fits a phone, and works by touch" {
  set_time_limit(120s)
  tab = open_life(in_winter(lived([16])))
  tab.resize(each(340, 390, 700), 800)
  tab.tap("More leaves")
  expect not tab.overflows_horizontally(css("html, .chooser, .coming, .years"))
  tab.tap("Begin spring")
  expect saved_life(tab).year.mound.compost.loads == 4
}

// Leaves are far less blue than the frosted scrub or the empty pit.
fn has_leaves(tab: BrowserTab, x: F64, y: F64) -> Bool {
  [x - 6.0, x, x + 6.0].any(nearby => {
    (red, _, blue) = color_at(tab, nearby, y)
    red > 2 * blue
  })
}

test "the leaves move between the scrub and the pit as the choice changes" {
  set_time_limit(120s)
  tab = open_life(in_winter(lived([16])))
  expect (text_of(tab, ".when"), text_of(tab, ".which")) == ("Winter", "After year 1 of 5")
  for loads in [1, 5, 1] {
    tab.type(slider, "{loads}")
    wait(4s)
    expect tab.name_of(css("canvas"))
      == "The mound in winter, with {loads} of 5 loads of leaves in the pit"

    // These are the second load's pile, halfway up the pit, and its floor.
    expect has_leaves(tab, 946.0, 278.0) == (loads == 1)
    expect has_leaves(tab, 492.0, 430.0) == (loads == 5)
    expect has_leaves(tab, 492.0, 470.0)
  }
}

test "winter lists the five years, and says what each coming one means and wants" {
  life = in_winter(lived([16, 12], loads: [2]))
  expect life.kinds() == [:usual, :warm, :dry, :wet, :cold]
  tab = open_life(life)
  expect text_of(tab, ".years th") == "Year | Kind | Loads | Chicks"
  expect text_of(tab, ".years tbody tr") == "1 Usual 4 16 | 2 Warm 2 12 | 3 Dry | 4 Wet | 5 Cold"
  expect text_of(tab, ".total") == "Total 28"
  expect tab.texts(css(".coming li")) == [
    "Year 3 · Dry Every rainy day is clear, and the leaves begin 50% damp, not 90%. "
      + "It wants a big heap, but gains only a little by it.",
    "Year 4 · Wet Every cloudy day is rainy, which stokes the leaves. "
      + "It wants a middling heap, of 3 or 4 loads.",
    "Year 5 · Cold The air is always 3° colder. It wants a big heap, of about 5 loads.",
  ]
}

test "only the last winter says that it is, and that what's left can still be added" {
  set_time_limit(120s)
  (years, advice) = each(
    (3, "Any that he doesn’t take will wait in the scrub, and 3 more loads fall each winter."),
    (4, "This is his last winter. Any that he doesn’t take can still be added during the year."),
  )
  tab = open_life(in_winter(lived(List.filled(years, 0))))
  expect text_of(tab, ".life .muted")
    == "More leaves give more heat, and last year’s are gone. {advice}"
}
