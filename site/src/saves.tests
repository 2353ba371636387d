import test_tabs { BrowserTab, css, open_tab }
import ./helpers {
  choose, give_up_for, leave_save, lily_pond, open_lawn, open_saved, open_with_save, press_all,
}
import ./old_saves
import ./rules/samples { idle_game }

with test_tabs

fn open_with_two_saves(address: Str) -> BrowserTab {
  tab = leave_save(old_saves.lawn_last_played)
  tab.store(:local, "aside/000000001/pond/1", old_saves.pond_set_aside)
  tab.visit(address)
  tab
}

test "an address that fits the game last played takes it up, and is filled in" {
  tab = open_with_two_saves(each("/", "/?garden=lawn", "/?seed=7"))
  expect tab.is_visible("The Open Lawn") and tab.is_visible("Year 2, spring")
  expect tab.address() == "/?garden=lawn&seed=7"
}

test "a game that's set aside is opened by its whole address, and not by its garden alone" {
  whole = open_with_two_saves("/?garden=pond&seed=1")
  expect whole.is_visible("Year 3, spring") and whole.texts(css(".tools small"))[0] == "11.0 m"

  part = open_tab("/?garden=pond")
  expect part.is_visible("The Lily Pond") and part.is_visible("Year 1, spring")
  expect part.address().starts_with("/?garden=pond&seed=")
  expect part.address() != "/?garden=pond&seed=1"
}

test "an address with only a seed begins a kept puzzle afresh, and a move replaces its game" {
  tab = open_with_two_saves("/?seed=1")
  expect tab.address() == "/?garden=pond&seed=1" and tab.is_visible("Year 1, spring")
  expect open_tab(lily_pond).is_visible("Year 3, spring")
  tab.press("n")
  expect open_tab(lily_pond).is_visible("Year 2, spring")
}

test "trying a puzzle again takes the place of its ending" {
  tab = open_saved(idle_game(10))
  tab.click("Clear the soil")
  tab.click("Try it again")
  expect open_tab(lily_pond).is_visible("Year 1, spring")
}

test "a refused dig, an empty sweep or starting an untouched game over isn't playing" {
  tab = open_with_two_saves("/?garden=twins&seed=3")
  press_all(tab, "tab 2 up enter enter 5 enter right enter")
  choose(tab, "Start this one over")
  expect tab.stored(:local, "last-played") == old_saves.lawn_last_played
}

test "brushing off the only chalk is a move, though it leaves the game as it was opened" {
  tab = open_tab(lily_pond)
  press_all(tab, "tab 4 up enter right right enter")
  chalked = tab.stored(:local, "last-played")
  press_all(tab, "5 enter enter")
  expect tab.stored(:local, "last-played") == tab.stored(:tab, "game")
  expect tab.stored(:local, "last-played") != chalked
}

test "giving up a game from before there was a last turn drops its save" {
  tab = open_with_save(old_saves.idle(7))
  give_up_for(tab, "New game: The Rockery")
  expect open_tab(lily_pond).is_visible("Year 1, spring")
}

test "a game that another tab has just saved is set aside, even after a save has failed" {
  tab = open_tab(lily_pond)
  press_all(tab, "tab 3 up enter")
  tab.set_storage_full(each(false, true))
  tab.press("enter")
  tab.set_storage_full(false)
  tab.store(:local, "last-played", old_saves.lawn_last_played)
  tab.press("enter")
  expect open_tab(open_lawn).is_visible("Year 2, spring")
  expect open_tab("/").texts(css(".tools small"))[2] == "7 holes"
}
