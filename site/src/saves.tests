import test_tabs { css, open_tab }
import ./helpers {
  chalk_a_stroke, give_up_for, leave_save, lily_pond, open_lawn, open_saved, open_with_save,
  press_all, saved_diary, skip_years,
}
import ./old_saves
import ./rules/samples { idle_game }

with test_tabs

test "two tabs keep their own games, even of one puzzle, and starting over is kept too" {
  (one, other) = (open_tab(lily_pond), open_tab(lily_pond))
  skip_years(one, 2)
  skip_years(other, 1)
  give_up_for(other, "Start this one over")
  one.reload()
  other.reload()
  expect one.is_visible("Year 3, spring") and other.is_visible("Year 1, spring")
}

test "a closed tab's game outlasts play in another puzzle, until it's given up" {
  set_time_limit(5m)
  first = open_tab(lily_pond)
  skip_years(first, 7)
  first.close()
  second = open_tab(open_lawn)
  chalk_a_stroke(second)
  second.close()

  third = open_tab("/")
  expect third.address() == open_lawn and saved_diary(third).chalk.marks.size == 1
  third.visit(lily_pond)
  expect third.is_visible("Year 8, spring")

  give_up_for(third, each("Start this one over", "New game: The Rockery"))
  third.visit(open_lawn)
  expect saved_diary(third).chalk.marks.size == 1
  third.visit(lily_pond)
  expect third.is_visible("Year 1, spring") and open_tab(lily_pond).is_visible("Year 1, spring")
}

test "the six puzzles last played are kept, with an older save among them, and looking costs none" {
  set_time_limit(5m)
  tab = leave_save(old_saves.idle(7))
  for seed in 2..=12 {
    tab.visit("/?garden=twins&seed={seed}")
    if seed <= 6 { chalk_a_stroke(tab) }
  }

  expect open_tab(lily_pond).is_visible("Year 8, spring")
  chalk_a_stroke(tab)
  expect open_tab(lily_pond).is_visible("Year 1, spring")
  for seed in [2, 3, 4, 5, 6, 12] {
    expect saved_diary(open_tab("/?garden=twins&seed={seed}")).chalk.marks.size == 1
  }

  expect tab.stored_keys(:local).count(key => key.starts_with("aside/")) == 5
}

test "an ending is kept when the next garden begins" {
  tab = open_saved(idle_game(10))
  tab.click("Clear the soil")
  tab.click("Next garden")
  expect open_tab(lily_pond).is_visible("Replay")
}

test "trying a puzzle again takes the place of its ending" {
  tab = open_saved(idle_game(10))
  tab.click("Clear the soil")
  tab.click("Try it again")
  expect open_tab(lily_pond).is_visible("Year 1, spring")
}

test "giving up a game doesn't lose another tab's later one" {
  one = open_saved(idle_game(2))
  other = open_tab(lily_pond)
  other.press("n")
  other.close()
  give_up_for(one, "New game: The Rockery")
  expect open_tab(lily_pond).is_visible("Year 4, spring")
}

test "giving up a game from before there was a last turn drops its save" {
  tab = open_with_save(old_saves.idle(7))
  give_up_for(tab, "New game: The Rockery")
  expect open_tab(lily_pond).is_visible("Year 1, spring")
}

test "the game goes on when it can't be saved" {
  tab = open_tab("/")
  tab.set_storage_full(true)
  tab.press("n")
  expect tab.is_disabled("Let a year pass") and tab.screen().contains("save")
}

test "a game that can't be saved says so, and costs no other puzzle its game" {
  tab = open_saved(idle_game(10))
  chalk_a_stroke(open_tab(open_lawn))
  tab.set_storage_full(true)
  tab.click("Clear the soil")
  expect tab.has_text(css(".toasts"), "no room to save this game")

  tab.set_storage_full(false)
  expect saved_diary(open_tab(open_lawn)).chalk.marks.size == 1
  expect open_tab(lily_pond).is_visible("Year 1, spring")
}

test "an ending that can't be saved doesn't leave the last turn to be taken up again" {
  tab = open_saved(idle_game(10))
  tab.set_storage_full(true)
  tab.click("Clear the soil")
  expect tab.is_visible("Replay")
  tab.reload()
  expect tab.is_visible("Year 1, spring")
}

test "a game that another tab has just saved is set aside, even after a save has failed" {
  tab = open_tab(lily_pond)
  press_all(tab, "tab 3 up enter")
  tab.set_storage_full(each(false, true))
  tab.press("enter")
  tab.set_storage_full(false)
  tab.store(:local, "last-played", old_saves.lawn_last_played)
  tab.press("enter")
  expect open_tab(open_lawn).is_visible("Year 2, spring")
  expect open_tab("/").texts(css(".tools small"))[2] == "7 holes"
}

// These figures are from the program that let a trench go through an obstacle. With a barrier that
// stopped at the pond, there would be 98 canes at home.
test "an old saved game keeps its barrier through the pond, and goes on being saved with it" {
  tab = open_with_save(old_saves.with_barrier_through_pond)
  expect tab.texts(css("h2, .tally b")) == ["Year 9, spring", "96", "37"]
  expect tab.texts(css(".tools small"))[0] == "8.0 m"

  skip_years(tab, 1)
  dig = `{"kind":"barrier","line":{"from":{"x":240,"y":100},"to":{"x":240,"y":700}},"week":0}`
  expect tab.is_visible("Year 10, spring") and (tab.stored(:tab, "game") else "").contains(dig)
}

test "an older save opens at its ending if it had finished, and otherwise gets its last turn" {
  (years, had_finished) = each((9, false), (10, true))
  tab = open_with_save(old_saves.idle(years))
  skip_years(tab, 1)
  expect tab.is_visible("Ten years on") and tab.is_visible("Replay") == had_finished
  expect tab.is_visible("Clear the soil") != had_finished
}

test "a saved game that's damaged, or that breaks the rules, gives a new one" {
  (save, heading) = each<(Str, Str)>(
    (old_saves.with_hole, "Year 4, spring"),
    (old_saves.with_hole_next_door, "Year 1, spring"),
    (old_saves.damaged, "Year 1, spring"),
  )

  expect open_with_save(save).is_visible(heading)
}
