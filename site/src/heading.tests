import test_tabs { BrowserTab, css, open_tab }
import ./helpers {
  choose, give_up_for, lily_pond, open_garden, open_with_save, pass_years, press_all, use_tool,
}
import ./old_saves
import ./rules/gardens { Garden }
import ./rules/geometry { Point }

with test_tabs

fn is_asking(tab: BrowserTab) -> Bool { tab.count(css("dialog.confirm")) == 1 }

test "a new game asks before it replaces two years of play, and not before an untouched one" {
  set_time_limit(10m)
  tab = open_garden()
  pass_years(tab, 2)
  choose(tab, "New game: The Rockery")
  expect is_asking(tab)
  tab.press("n")
  tab.press("escape")
  expect not is_asking(tab) and tab.is_visible("Year 3, spring")
  tab.reload()
  expect tab.is_visible("Year 3, spring") and tab.address() == "/?garden=pond&seed=1"

  give_up_for(tab, "New game: The Rockery")
  expect tab.is_visible("Year 1, spring") and tab.is_visible("The Rockery")
  choose(tab, "New game: The Open Lawn")
  expect not is_asking(tab) and tab.is_visible("The Open Lawn")
}

fn any_item() -> Text {
  items = Garden.all.map(garden => "New game: {garden.title}") + ["Start this one over"]
  items[each(0..items.size)]
}

test "after any one move, nothing in the menu replaces the game until the player agrees" {
  tab = open_tab(lily_pond)
  stroke = "up enter shift+right enter"
  press_all(tab, each("tab 1 {stroke}", "tab 2 {stroke}", "tab 3 up enter", "tab 4 {stroke}", "n"))
  (item, saved) = (any_item(), tab.stored(:tab, "game"))

  // Enter takes the default.
  for key in ["escape", "enter", ""] {
    choose(tab, item)
    expect is_asking(tab) and tab.is_focused("Keep playing")
    if key == "" { tab.click("Keep playing") } else { tab.press(key) }
    expect not is_asking(tab)
    expect tab.stored(:tab, "game") == saved and tab.stored(:local, "last-played") == saved
  }

  give_up_for(tab, item)
  expect (tab.stored(:tab, "game") else "").ends_with(
    `"year":0,"digs":[],"holes":[],"chalk":{"marks":[]}}`
  )
  if item.strip_prefix("New game: ") is some(title) {
    expect tab.is_visible(title) and not tab.address().ends_with("&seed=1")
  } else {
    expect tab.address() == "/?garden=pond&seed=1"
  }
}

test "no shortcut acts while the question shows, even after a click beside it" {
  set_time_limit(5m)
  tab = open_tab(lily_pond)
  press_all(tab, "tab 3 up enter")
  saved = tab.stored(:tab, "game")
  choose(tab, "Start this one over")
  if each(false, true) {
    tab.point_at(css("dialog"), -100.0, -100.0)
    tab.pointer_down()
    tab.pointer_up()
  }

  press_all(tab, "n 1 2 4 5 ?")
  expect is_asking(tab) and tab.count(css("dialog")) == 1
  tab.press("escape")
  expect tab.stored(:tab, "game") == saved
  expect tab.texts(css("[aria-pressed=true] span")) == ["Trowel"]

  tab.press("n")
  expect tab.stored(:tab, "game") != saved
}

test "an untouched or a finished game is replaced without a question" {
  tab = open_with_save(old_saves.idle(each(0, 10)))

  // A refused trench changes nothing.
  press_all(tab, "tab 2 up enter enter")
  choose(tab, any_item())
  expect not is_asking(tab) and tab.is_visible("Year 1, spring")
}

test "a game isn't finished until its last year has been shown" {
  tab = open_with_save(old_saves.idle(9))
  tab.press("n")
  choose(tab, "Start this one over")
  expect is_asking(tab)
}

test "chalk that has all been brushed off needs no question, but a peephole does" {
  set_time_limit(5m)
  tab = open_tab(lily_pond)
  has_dug = each(false, true)
  if has_dug { use_tool(tab, "Trowel", Point(1040, 375), Point(1040, 375)) }
  for tool in ["Chalk", "Brush"] { use_tool(tab, tool, Point(700, 800), Point(800, 800)) }
  choose(tab, "Start this one over")
  expect is_asking(tab) == has_dug
}
