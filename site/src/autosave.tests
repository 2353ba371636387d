import test_tabs { css, open_tab }
import ./helpers {
  chalk_a_stroke, choose, give_up_for, lily_pond, open_lawn, open_with_two_saves, press_all,
  saved_diary, skip_years, use_tool,
}
import ./old_saves
import ./rules/geometry { Point }

with test_tabs

test "a reload keeps the puzzle and the barrier that was buried in it" {
  set_time_limit(5m)
  tab = open_tab("/")
  use_tool(tab, "Barrier", Point(700, 900), Point(1005, 900))
  tab.reload()
  expect tab.texts(css(".tools small"))[0] == "10.9 m"
  expect tab.address().starts_with("/?garden=pond&seed=")
}

test "after Back or Forward, a reload keeps the game that's on the screen" {
  set_time_limit(5m)
  tab = open_tab(lily_pond)
  use_tool(tab, "Barrier", Point(700, 50), Point(900, 50))
  skip_years(tab, 2)
  tab.visit(open_lawn)
  chalk_a_stroke(tab)

  tab.back()
  tab.reload()
  expect tab.is_visible("The Lily Pond") and tab.is_visible("Year 3, spring")
  expect tab.texts(css(".tools small"))[0] == "12.0 m"

  tab.forward()
  tab.reload()
  expect tab.is_visible("The Open Lawn") and saved_diary(tab).chalk.marks.size == 1
}

test "Back to an older page of the same puzzle shows the tab's later game, and isn't a move" {
  set_time_limit(5m)
  tab = open_tab(lily_pond)
  use_tool(tab, "Barrier", Point(700, 50), Point(900, 50))
  tab.visit("/")
  use_tool(tab, "Barrier", Point(700, 900), Point(1005, 900))
  chalk_a_stroke(open_tab(open_lawn))

  tab.back()
  expect tab.texts(css(".tools small"))[0] == "8.9 m" and open_tab("/").address() == open_lawn
  tab.reload()
  expect tab.texts(css(".tools small"))[0] == "8.9 m"
}

test "a reload keeps the screen's game after a Back that doesn't leave the page" {
  set_time_limit(5m)
  tab = open_tab(lily_pond)
  use_tool(tab, "Barrier", Point(700, 50), Point(900, 50))
  tab.visit("{lily_pond}#panel")
  give_up_for(tab, "New game: The Rockery")
  tab.back()
  tab.reload()
  expect tab.is_visible("The Rockery")
}

test "a refused dig, an empty sweep or starting an untouched game over isn't playing" {
  tab = open_with_two_saves("/?garden=twins&seed=3")
  press_all(tab, "tab 2 up enter enter 5 enter right enter")
  choose(tab, "Start this one over")
  expect tab.stored(:local, "last-played") == old_saves.lawn_last_played
}

test "brushing off the only chalk is a move, though it leaves the game as it was opened" {
  tab = open_tab(lily_pond)
  press_all(tab, "tab 4 up enter right right enter")
  chalked = tab.stored(:local, "last-played")
  press_all(tab, "5 enter enter")
  expect tab.stored(:local, "last-played") == tab.stored(:tab, "game")
  expect tab.stored(:local, "last-played") != chalked
}
