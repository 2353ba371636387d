import test_tabs { css, wait }
import ./helpers {
  color, is_blue, look, open_garden, open_saved, open_with_save, pixel_of, point_at, press_all,
  use_tool,
}
import ./old_saves
import ./plan_helpers { is_drawn, lines_in, living_joints, mark_at, open_plan }
import ./rules/samples { idle_for, idle_game }

with test_tabs

test "in year 8 the plan has a numbered mark for every cane, and no runner" {
  tab = open_saved(idle_game(7))
  expect tab.count(css(".plan")) == 0
  if each(false, true) { tab.press("p") } else { tab.click("Plan") }
  expect tab.is_checked("Plan")

  numbers = tab.texts(css(".plan .mark"))
  expect numbers.size == 114 and tab.count(css(".plan .mark rect")) == 26
  expect List.filled_by(9, year => numbers.count(it => it == "{year}"))
    == [5, 7, 11, 7, 11, 15, 19, 20, 19]
  expect numbers == numbers.sorted()
  expect tab.texts(mark_at(680, 560, "living")) == ["0"]
  expect tab.texts(mark_at(500, 488, "living")) == ["1"]
  expect tab.texts(mark_at(526, 133, "living")) == ["3"]
  expect tab.texts(mark_at(1094, -192, "new_next_door")) == ["8"]
  expect lines_in(tab, living_joints).is_empty() and lines_in(tab, ".lifeless .joints").is_empty()
  expect tab.count(css(".plan .obstacle")) == 5 and tab.texts(css(".grid text")).has("13 m")

  tab.press("p")
  expect tab.count(css(".plan")) == 0 and not tab.is_checked("Plan")
}

test "every tool does on the plan just what it does on the garden, and is drawn there" {
  set_time_limit(5m)
  (on_plan, on_garden) = (open_plan(2), open_saved(idle_game(2)))
  for tab in [on_plan, on_garden] {
    use_tool(tab, "Barrier", Point(700, 900), Point(1005, 900))
    use_tool(tab, "Spade", Point(650, 325), Point(790, 325))
    use_tool(tab, "Trowel", Point(1040, 375), Point(1040, 375))
    use_tool(tab, "Chalk", Point(700, 800), Point(1100, 800))
    use_tool(tab, "Brush", Point(1000, 700), Point(1000, 880))
  }

  expect on_plan.stored(:tab, "game") == on_garden.stored(:tab, "game")
  expect is_drawn(on_plan, ".buried", 850, 900) and is_drawn(on_plan, ".cut", 700, 325)
  expect on_plan.count(css(".plan .peephole[cx='1040'][cy='375']")) == 1
  expect is_drawn(on_plan, ".chalk", 800, 800) and not is_drawn(on_plan, ".chalk", 1000, 800)
  expect is_drawn(on_plan, living_joints, 720, 314) and is_drawn(on_plan, living_joints, 1019, 383)
  expect on_plan.count(css(".plan .struck")) == 2 and on_plan.count(css(".cursor .rim")) == 1
}

test "a barrier that jumps to a wall is previewed along its drag, and buried as previewed" {
  set_time_limit(5m)
  (garden, drag) = each(
    (Garden.lawn, Line(Point(470, 1000), Point(1180, 290))),
    (Garden.pond, Line(Point(1050, 641), Point(1275, 101))),
  )

  tab = open_saved(game.Game(garden, 1))
  tab.press("p")
  point_at(tab, drag.from)
  tab.pointer_down()
  point_at(tab, drag.to)
  preview = lines_in(tab, ".cursor path")
  expect drag.passes_within(30, preview[0].from) and drag.passes_within(30, preview[0].to)
  tab.pointer_up()
  expect lines_in(tab, ".buried") == preview
}

test "an older save has its clues on the plan, and keeps them through a reload" {
  set_time_limit(5m)
  tab = open_with_save(old_saves.with_cut)
  for _ in 0..2 {
    tab.press("p")
    expect is_drawn(tab, living_joints, 720, 314) and is_drawn(tab, living_joints, 802, 333)
    expect not is_drawn(tab, ".runners:not(.lifeless) .stems", 730, 271)
    expect lines_in(tab, ".lifeless .joints").is_empty()
    tab.reload()
  }
}

test "while a year passes the plan follows the date, and then gives the garden back" {
  set_time_limit(10m)
  tab = open_garden()
  tab.press("p")
  tab.press("n")
  wait(7s)
  use_tool(tab, "Barrier", Point(750, 350), Point(950, 350))
  use_tool(tab, "Trowel", Point(820, 290), Point(820, 290))
  expect tab.texts(mark_at(846, 235, "new_shoot")) == ["2"]

  // The rules have already grown the whole year.
  tab.press("n")
  wait(3s)
  expect tab.is_visible("Year 2, autumn") and tab.count(css(".plan .mark")) == 23
  expect tab.texts(mark_at(846, 235, "living")) == ["2"]
  expect not lines_in(tab, living_joints).is_empty()
    and lines_in(tab, ".lifeless .joints").is_empty()

  wait(4s)
  expect tab.is_visible("Year 3, spring") and tab.count(css(".plan .mark")) > 23
  expect tab.texts(mark_at(846, 235, "dead")) == ["2"]
  expect lines_in(tab, living_joints).is_empty()
    and not lines_in(tab, ".lifeless .joints").is_empty()

  tab.press("p")
  look(tab)
  expect is_blue(color(tab, Point(930, 350)))
}

test "the last turn has a plan, and the ending has none" {
  tab = open_plan(10)
  numbers = tab.texts(css(".plan .mark"))
  expect numbers.size == 194 and numbers.count(it => it == "11") == 30
  expect tab.texts(mark_at(1150, 345, "new_shoot")) == ["11"]

  tab.click("Clear the soil")
  expect tab.count(css(".plan")) == 0
  tab.press("p")
  expect tab.count(css(".plan")) == 0 and not tab.is_visible("Plan")
}

test "pointing at a mark gives its year and state" {
  set_time_limit(5m)
  var played = idle_game(1)
  played.dig_trench(:barrier, Line(Point(750, 350), Point(950, 350)))
  idle_for(edit played, 6)
  tab = open_saved(played)
  point_at(tab, Point(680, 560))
  expect tab.texts(css(".hint")) == [hand.Tool.barrier.hint]

  tab.press("p")
  expect tab.texts(css(".hint, .garden [role=status]"))
    == ["Year 0, living cane.", "Year 0, living cane."]
  point_at(tab, Point(850, 240))
  expect tab.texts(css(".hint")) == ["Year 2, dead cane."]
  point_at(tab, Point(240, 400))
  expect tab.texts(css(".hint")) == [hand.Tool.barrier.hint]
}

test "the keyboard reads marks too, even while it marks out a trench" {
  tab = open_plan(7)

  // The keyboard starts at (650, 500).
  press_all(tab, "tab right right right shift+down down")
  expect tab.texts(css(".hint")) == ["Year 0, living cane."]
  press_all(tab, "shift+down enter shift+up")
  expect tab.texts(css(".hint")) == ["Year 0, living cane. 0.5 m. Press Enter to dig."]
}

test "a tap reads a mark, and its words stay when the finger is lifted" {
  set_time_limit(5m)
  tab = open_plan(7)
  tab.resize(390, 760)
  tab.press("4")
  (x, y) = pixel_of(tab, Point(1094, -192))
  tab.finger_down(css("canvas"), x, y)
  tab.finger_up()
  expect tab.texts(css(".hint")) == ["Year 8, new shoot next door."]
}

test "the key explains each thing that the plan draws" {
  tab = open_plan(0)
  expect tab.texts(css(".key span")).join(", ").lower_ascii()
    == "new shoot, living cane, dead cane, new shoot next door, mown shoot next door, "
      + "living runner, dead runner, barrier, spade cut, peephole, where you cut a runner, chalk, "
      + "good guess (0), bad guess (0), fence, obstacle"
  tab.press("p")
  expect tab.count(css(".key")) == 0
}

// All ten cuts and peepholes are dug across the grove, and nearly all the chalk is down.
fn fullest_game() -> (game.Game, chalk.Chalk) {
  var played = idle_game(8, garden: :lawn), drawn = chalk.Chalk()
  for k in 0..10 {
    at = Point(480 + 60 * k, 380 + 50 * k)
    played.dig_trench(:cut, Line(at, Point(at.x + 150, at.y)))
    played.dig_hole(Point(at.x + 120, at.y + 40))
  }

  idle_for(edit played, 2)
  for k in 0..330 {
    from = Point(10 + k % 11 * 2, 10 + k / 11 * 15)
    drawn.draw(from, Point(from.x + 170, from.y))
  }

  (played, drawn)
}

test "the fullest plan can be chalked on and stepped through" {
  set_time_limit(5m)
  (played, drawn) = fullest_game()
  tab = open_saved(played, drawn)
  tab.press("p")
  expect tab.count(css(".plan .mark")) == played.grove.network.canes.size
  use_tool(tab, "Chalk", Point(700, 900), Point(1260, 900))
  press_all(tab, "[", times: 10)
  expect tab.is_visible("Year 1, spring") and lines_in(tab, ".chalk").size == 4000
  expect lines_in(tab, living_joints).is_empty()
  press_all(tab, "]", times: 10)
  expect tab.count(css(".plan .peephole")) == 10 and not lines_in(tab, living_joints).is_empty()
}
