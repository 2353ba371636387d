import test_tabs { css, open_tab }
import ./helpers { lily_pond, open_lawn, open_with_two_saves }

with test_tabs

test "a new tab takes up the last game, but not in place of another puzzle" {
  first = open_tab(open_lawn)
  first.press("n")
  first.close()
  expect open_tab("/?garden=lawn&seed=8").is_visible("Year 1, spring")
  expect open_tab("/?garden=pond").is_visible("Year 1, spring")

  again = open_tab(each("/", "/?garden=lawn&seed=7"))
  expect again.is_visible("Year 2, spring") and again.address() == "/?garden=lawn&seed=7"
}

test "an address that fits the game last played takes it up, and is filled in" {
  tab = open_with_two_saves(each("/", "/?garden=lawn", "/?seed=7"))
  expect tab.is_visible("The Open Lawn") and tab.is_visible("Year 2, spring")
  expect tab.address() == "/?garden=lawn&seed=7"
}

test "a game that's set aside is opened by its whole address, and not by its garden alone" {
  whole = open_with_two_saves("/?garden=pond&seed=1")
  expect whole.is_visible("Year 3, spring") and whole.texts(css(".tools small"))[0] == "11.0 m"

  part = open_tab("/?garden=pond")
  expect part.is_visible("The Lily Pond") and part.is_visible("Year 1, spring")
  expect part.address().starts_with("/?garden=pond&seed=")
  expect part.address() != "/?garden=pond&seed=1"
}

test "an address with only a seed begins a kept puzzle afresh, and a move replaces its game" {
  tab = open_with_two_saves("/?seed=1")
  expect tab.address() == "/?garden=pond&seed=1" and tab.is_visible("Year 1, spring")
  expect open_tab(lily_pond).is_visible("Year 3, spring")
  tab.press("n")
  expect open_tab(lily_pond).is_visible("Year 2, spring")
}
