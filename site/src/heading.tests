import test_tabs { BrowserTab, css, open_tab }
import ./helpers { open_garden, pass_years }

with test_tabs

fn choose(tab: BrowserTab, item: Str) {
  tab.click(css("header [aria-haspopup]"))
  tab.click(item)
}

fn is_asking(tab: BrowserTab) -> Bool { tab.count(css("dialog.confirm")) == 1 }

test "a new game asks before it replaces two years of play, and not before an untouched one" {
  set_time_limit(10m)
  tab = open_garden()
  pass_years(tab, 2)
  choose(tab, "New game: The Rockery")
  expect is_asking(tab)
  tab.press("n")
  tab.press("escape")
  expect not is_asking(tab) and tab.is_visible("Year 3, spring")
  tab.reload()
  expect tab.is_visible("Year 3, spring") and tab.address() == "/?garden=pond&seed=1"

  choose(tab, "New game: The Rockery")
  tab.click("Give it up")
  expect tab.is_visible("Year 1, spring") and tab.is_visible("The Rockery")
  choose(tab, "New game: The Open Lawn")
  expect not is_asking(tab) and tab.is_visible("The Open Lawn")
}
