// How the plan shows good, bad and plain chalk.
import test_tabs { BrowserTab, css, wait }
import ./helpers {
  color, is_green, is_pale, is_red, look, open_garden, open_saved, open_with_save, point_at,
  press_all, skip_years, use_tool,
}
import ./old_saves
import ./plan_helpers { is_drawn, lines_in, living_joints, open_plan }
import ./rules/chalk { Chalk }
import ./rules/game { Game }
import ./rules/geometry { Line, Point }
import ./rules/samples { idle_for, idle_game }

with test_tabs

fn key_counts(tab: BrowserTab) -> List<Text> {
  tab.texts(css(".key span")).map(it => it.lower_ascii()).filter(it => it.contains("guess"))
}

// How many good, bad and plain marks are drawn. The key has to agree.
fn judged_on(tab: BrowserTab) -> (Int, Int, Int) {
  (good, bad) = (lines_in(tab, ".good-guess").size, lines_in(tab, ".bad-guess").size)
  expect key_counts(tab) == ["good guess ({good})", "bad guess ({bad})"]
  (good, bad, lines_in(tab, ".chalk").size)
}

// In year 3, these go along a runner, across it, and ahead of its tip.
const peephole = Point(1040, 375)

const strokes: List<Line> = [
  Line(Point(1012, 385), Point(1041, 375)),
  Line(Point(1030, 360), Point(1030, 390)),
  Line(Point(1056, 370), Point(1072, 366)),
]

test "chalk in a peephole is judged as it's drawn, on a phone too" {
  set_time_limit(5m)
  tab = open_plan(2)
  if each(false, true) { tab.resize(390, 760) }
  use_tool(tab, "Trowel", peephole, peephole)
  tab.press("4")
  point_at(tab, strokes[0].from)
  tab.pointer_down()
  point_at(tab, strokes[0].to)
  expect judged_on(tab) == (2, 0, 0)
  tab.pointer_up()

  for stroke in strokes[1..] { use_tool(tab, "Chalk", stroke.from, stroke.to) }
  use_tool(tab, "Chalk", Point(900, 800), Point(930, 800))
  expect judged_on(tab) == (2, 3, 2) and is_drawn(tab, ".good-guess", 1018, 383)
  expect is_drawn(tab, ".bad-guess", 1030, 367) and is_drawn(tab, ".bad-guess", 1063, 369)
  expect lines_in(tab, ".hollow") == lines_in(tab, ".bad-guess")
}

test "chalk can't feel for the stem of a joint at a peephole's rim" {
  set_time_limit(5m)
  tab = open_plan(2)
  use_tool(tab, "Trowel", Point(1087, 375), Point(1087, 375))
  use_tool(tab, "Chalk", Point(1036, 377), Point(1050, 372))
  use_tool(tab, "Chalk", Point(1038, 370), Point(1049, 380))
  expect is_drawn(tab, living_joints, 1039, 375) and judged_on(tab) == (0, 0, 2)
}

// A test can't read the plan's pixels, so this goes by its styles.
const styles: [u8] = embed "survey.css"

fn width_of(class: Str) -> Int {
  rule = styles.cut_bytes("\n.{class} \{").1 else panic("{class} has no rule")
  value = rule.cut('}').0.cut_bytes("stroke-width: ").1 else panic("{class} has no width")
  number = value.cut(';').0.replace("calc(", "").cut_bytes("px").0
  number.utf8_lossy().to_int() else panic("{class}'s width isn't a number")
}

test "good, bad and plain chalk differ in shape" {
  expect width_of("good-guess") > width_of("bad-guess") > 2 * width_of("chalk")
  expect 8 <= width_of("hollow") <= width_of("bad-guess") - 8
}

test "a runner makes a bad guess good as it grows, and the ending agrees with the plan" {
  set_time_limit(10m)
  var played = idle_game(2), drawn = Chalk()
  played.dig_hole(peephole)
  for stroke in strokes { drawn.draw(stroke.from, stroke.to) }
  open_saved(played, drawn).close()
  tab = open_garden()

  // The rules have already grown the whole year.
  press_all(tab, "p n")
  expect judged_on(tab) == (2, 3, 0)
  wait(7s)
  expect judged_on(tab) == (3, 2, 0)
  tab.press("[")
  expect judged_on(tab) == (2, 3, 0)
  tab.press("[")
  expect judged_on(tab) == (0, 0, 5)

  tab.press("p")
  look(tab)
  for mark in drawn.marks { expect is_pale(color(tab, mark.middle())) }

  skip_years(tab, 7)
  tab.press("p")
  expect tab.is_visible("Ten years on") and judged_on(tab) == (3, 2, 0)
  (good, bad) = (lines_in(tab, ".good-guess"), lines_in(tab, ".bad-guess"))
  expect good == [0, 1, 4].map(k => drawn.marks[k]) and bad == drawn.marks[2..4]

  tab.click("Clear the soil")
  wait(4s)
  look(tab)
  expect tab.has_text(css(".goals"), "was 60% right")
  for at in [Point(1015, 377), Point(1039, 381), Point(1065, 375)] {
    expect is_green(color(tab, at))
  }

  for mark in bad { expect is_red(color(tab, mark.middle())) }
}

test "chalk beside a spade cut is judged, and beside a barrier it's plain" {
  set_time_limit(5m)
  tab = open_plan(0)
  (tool, expected) = each(("Spade", (2, 2, 0)), ("Barrier", (0, 0, 4)))
  use_tool(tab, tool, Point(730, 565), Point(830, 565))
  for y in [554, 576] { use_tool(tab, "Chalk", Point(754, y), Point(784, y)) }
  expect judged_on(tab) == expected
}

test "digging under chalk judges it at once, for nothing but the hole" {
  set_time_limit(5m)
  tab = open_plan(0)
  use_tool(tab, "Chalk", Point(754, 554), Point(784, 554))
  marks = lines_in(tab, ".chalk")
  expect judged_on(tab) == (0, 0, 2)

  use_tool(tab, "Trowel", Point(768, 552), Point(768, 552))
  expect judged_on(tab) == (2, 0, 0) and lines_in(tab, ".good-guess") == marks
  expect tab.texts(css(".tools small")) == ["14.0 m", "6 cuts", "9 holes", "free", "free"]

  use_tool(tab, "Brush", Point(754, 554), Point(784, 554))
  expect judged_on(tab) == (0, 0, 0)
}

test "an older save's chalk is judged, a dead runner counts, and the save is left as it was" {
  tab = open_with_save(old_saves.with_chalk_on_dead_runner)
  saved = tab.stored(:tab, "game")
  tab.press("p")
  expect judged_on(tab) == (2, 0, 0) and is_drawn(tab, ".lifeless .joints", 846, 235)
  expect saved is not none and tab.stored(:tab, "game") == saved
}

// Ten cuts and ten peepholes overlap in empty ground, and nearly all the chalk is on them.
fn most_judged_game() -> (Game, Chalk) {
  var played = Game(:lawn, 1), drawn = Chalk()
  for k in 0..10 {
    played.dig_trench(:cut, Line(Point(100, 100 + 40 * k), Point(250, 100 + 40 * k)))
    played.dig_hole(Point(290, 100 + 40 * k))
  }

  idle_for(edit played, 10)
  for y in 100..430 { drawn.draw(Point(100, y), Point(270, y)) }
  (played, drawn)
}

test "all the chalk can be judged at once" {
  set_time_limit(5m)
  (played, drawn) = most_judged_game()
  tab = open_saved(played, drawn)
  tab.press("p")
  expect judged_on(tab) == (0, 3960, 0)
  use_tool(tab, "Chalk", Point(700, 900), Point(1260, 900))
  expect judged_on(tab) == (0, 3960, 40)
  press_all(tab, "[", times: 10)
  expect tab.is_visible("Year 1, spring") and judged_on(tab) == (0, 3960, 40)
}
