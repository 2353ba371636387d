import test_tabs { BrowserTab, css }
import ./helpers { give_up_for, open_saved, press_all, skip_years, use_tool }
import ./plan_helpers { is_drawn, lines_in, living_joints, mark_at, open_plan }
import ./rules/geometry { Line, Point }
import ./rules/samples { idle_game }

with test_tabs

fn heading_and_tallies(tab: BrowserTab) -> List<Text> { tab.texts(css("h2, .date b, .tally b")) }

test "looking back shows an earlier spring, where the player can chalk but not dig" {
  set_time_limit(5m)
  tab = open_plan(7)
  saved = tab.stored(:tab, "game")
  press_all(tab, "[ [ [ [ [")
  then: List<Text> = ["Year 3, spring", "This is the past", "30", "0"]
  expect heading_and_tallies(tab) == then and tab.texts(css(".stamp")) == ["The past"]
  expect tab.count(css(".plan .mark")) == 30 and tab.texts(mark_at(526, 133, "new_shoot")) == ["3"]

  use_tool(tab, "Spade", Point(650, 325), Point(790, 325))
  expect tab.has_text(css(".toasts"), "This is the past.")
  expect tab.texts(css(".tools small"))[1] == "6 cuts"
  tab.press("n")
  expect tab.is_disabled("Let a year pass") and heading_and_tallies(tab) == then
  expect tab.stored(:tab, "game") == saved

  use_tool(tab, "Chalk", Point(680, 560), Point(812, 550))
  press_all(tab, "[ [ [")
  expect tab.is_visible("Year 1, spring") and tab.count(css(".plan .mark")) == 12
  expect tab.is_disabled("Earlier") and is_drawn(tab, ".chalk", 746, 555)

  tab.click("Plan")
  expect heading_and_tallies(tab) == ["Year 8, spring", "88", "26"]
  tab.click("Plan")
  expect tab.is_disabled("Later") and is_drawn(tab, ".chalk", 746, 555)
}

test "each earlier spring is drawn just as it was when that turn ended" {
  set_time_limit(5m)
  tab = open_plan(1)
  var springs = List<(List<Text>, List<List<Line>>, Int)>()
  for stroke in [
    "1 up enter shift+right shift+right enter",
    "2 up enter shift+left enter",
    "3 up enter",
  ] {
    tab.focus(css("canvas"))
    press_all(tab, "shift+up {stroke}")
    springs.push(all_shown(tab))
    skip_years(tab, 1)
    tab.press("p")
  }

  for spring in reverse springs {
    tab.click("Earlier")
    expect all_shown(tab) == spring
  }

  expect springs.map(spring => spring.1.count(lines => not lines.is_empty())) == [1, 3, 3]
  press_all(tab, "]", times: 4)
  expect tab.is_visible("Year 5, spring") and tab.count(css(".date b, .stamp")) == 0
}

fn all_shown(tab: BrowserTab) -> (List<Text>, List<List<Line>>, Int) {
  (
    tab.texts(css("h2, .tally b, .mail, .plan .mark")),
    [".buried", ".cut", living_joints].map(selector => lines_in(tab, selector)),
    tab.count(css(".plan :is(.peephole, .struck, .dead, .new_shoot)")),
  )
}

test "no tool digs in the past, and no drag outlasts a step or a return from there" {
  tab = open_plan(7)
  saved = tab.stored(:tab, "game")
  drag = "{each(1, 2)} up enter shift+right"
  press_all(
    tab,
    each(
      "tab [ 3 up enter",
      "tab [ {drag} enter",
      "tab {drag} [ ] enter",
      "tab [ {drag} ] enter",
      "tab [ {drag} p enter",
    ),
  )
  expect tab.stored(:tab, "game") == saved
}

test "opening the plan keeps a drag, and the brackets do nothing in the garden" {
  tab = open_saved(idle_game(7))
  press_all(tab, "tab 2 up enter shift+right [ p enter")
  expect tab.is_visible("Year 8, spring") and tab.texts(css(".tools small"))[1] == "5 cuts"
}

test "there's no looking back while a year passes" {
  tab = open_plan(7)
  press_all(tab, "n [")
  expect tab.is_visible("Year 8, spring")
    and tab.is_disabled("Earlier")
    and tab.is_disabled("Later")
}

test "a reload or a new game returns to the present" {
  tab = open_plan(7)
  press_all(tab, "[ [")
  if each(false, true) {
    tab.reload()
    expect heading_and_tallies(tab) == ["Year 8, spring", "88", "26"]
  } else {
    give_up_for(tab, "Start this one over")
    expect heading_and_tallies(tab) == ["Year 1, spring", "12", "0"]
  }

  expect tab.is_enabled("Let a year pass")
}

test "the soil can be cleared only in the present" {
  tab = open_plan(10)
  tab.press("[")
  expect tab.is_visible("Year 10, spring") and tab.is_disabled("Clear the soil")
  tab.press("]")
  expect tab.is_visible("Ten years on") and tab.is_enabled("Clear the soil")
}
