import random
import test_tabs { css, open_tab }
import ./helpers { choose, open_lawn, open_saved, press_all, saved_diary, use_tool }
import ./rules/aiming { aim }
import ./rules/chalk { Chalk }
import ./rules/samples { idle_game }
import ./wording { as_meters }

with test_tabs

test "a game that's reloaded every year goes just as the rules say, down to its scores" {
  set_time_limit(10m)
  tab = open_tab(open_lawn)
  var rng = random.new(1), played = Game(:lawn, 7), drawn = Chalk()
  while not played.is_over() {
    expect tab.texts(css(".tally b"))[0] == "{Verdict(played, drawn).canes}"
    for tool in ["Barrier", "Spade", "Trowel", "Chalk", "Brush"] {
      from = Point(rng.between(550, 850), rng.between(500, 850))
      var drag = Line(from, Point(from.x + 90, from.y + rng.between(-40, 40)))

      // Chalk finds next to nothing unless it lies along a runner.
      if tool == "Chalk" and played.grove.network.joints.last() is some(newest) {
        drag = Line(newest.stem.point_at(-3, 1), newest.at())
      }

      use_tool(tab, tool, drag.from, drag.to)
      match tool {
        "Barrier" => _ = played.dig_trench(:barrier, aim(played, :barrier, drag).trench())
        "Spade" => _ = played.dig_trench(:cut, drag)
        "Trowel" => played.dig_hole(drag.to)
        "Chalk" => _ = drawn.draw(drag.from, drag.to)
        else => drawn.brush_off(drag)
      }
    }

    expect tab.texts(css(".tools small"))[..3] == [
      as_meters(played.barrier_left()),
      played.cuts_left().with_noun("cut", "cuts"),
      played.holes_left().with_noun("hole", "holes"),
    ]

    tab.click("Let a year pass")
    played.pass_year()
    tab.reload()
  }

  tab.click("Clear the soil")
  outcome = Verdict(played, drawn)
  expect tab.texts(css(".goals small")) == [
    "{outcome.escapes} shoots next door. The neighbors forgive up to 5.",
    "{outcome.canes} canes at home, of 80 wanted.",
    "Your chalk found {outcome.map.found}% and was {outcome.map.right}% right, "
      + "which scores {outcome.map.points()} of 30 wanted.",
  ]
  expect outcome.map.found > 0
}

test "the last turn allows no digging and no year, and is still a game in progress" {
  tab = open_saved(idle_game(9))
  tab.press("n")
  expect tab.is_disabled("Let a year pass") and not tab.is_visible("Clear the soil")
  tab.reload()
  (shown, saved) = (tab.screen(), tab.stored(:tab, "game"))
  expect tab.is_visible("Ten years on") and tab.is_enabled("Clear the soil")
  expect not tab.is_visible("Let a year pass") and tab.count(css(".goals")) == 0
  expect tab.has_text(css(".hint"), "Finish your chalk map")

  press_all(tab, each("tab 3 up enter", "tab {each(1, 2)} up enter shift+right enter"))
  expect tab.has_text(css(".toasts"), "The ten years are up.")
  tab.press("n")
  choose(tab, "Start this one over")
  tab.click("Keep playing")
  tab.reload()
  expect tab.screen() == shown and tab.stored(:tab, "game") == saved
}

test "chalk and brush work in the last turn, and never once the soil is cleared" {
  tab = open_saved(idle_game(10))

  // N doesn't even give up the stroke.
  press_all(tab, "tab 4 up enter n shift+right shift+right enter")
  expect saved_diary(tab).chalk.marks.size == 7
  press_all(tab, "5 enter enter")
  final = saved_diary(tab).chalk
  expect final.marks.size == 4

  tab.click("Clear the soil")
  if each(false, true) { tab.reload() }
  goals = tab.texts(css(".goals li"))
  expect goals.size == 3
  tab.focus(css("canvas"))
  press_all(tab, "{each(4, 5)} up enter shift+left shift+left enter")
  expect saved_diary(tab).chalk == final and tab.texts(css(".goals li")) == goals
  expect open_tab("/").texts(css(".goals li")) == goals
}

test "a stroke that's still held when the soil is cleared lays no more chalk" {
  set_time_limit(5m)
  tab = open_saved(idle_game(10))
  tab.press("4")
  tab.finger_down(css("canvas"), 500.0, 400.0)
  tab.finger_move(css("canvas"), 550.0, 400.0)
  final = saved_diary(tab).chalk
  tab.press_in("Clear the soil", "enter")
  tab.finger_move(css("canvas"), 650.0, 400.0)
  tab.finger_up()
  expect not final.marks.is_empty() and saved_diary(tab).chalk == final
}

test "tracing every stem in the last turn scores 100" {
  played = idle_game(10)
  var drawn = Chalk()
  for joint in played.grove.network.joints { drawn.draw(joint.stem.from, joint.at()) }
  tab = open_saved(played, drawn)
  tab.click("Clear the soil")
  tab.reload()
  expect tab.texts(css(".goals small")) == [
    "73 shoots next door. The neighbors forgive up to 5.",
    "121 canes at home, of 80 wanted.",
    "Your chalk found 100% and was 100% right, which scores 100 of 30 wanted.",
  ]
}
