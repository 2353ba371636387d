import test_tabs { BrowserTab, css, wait }
import ./helpers {
  color, give_up_for, is_blue, is_green, is_pale, is_red, look, open_garden, open_saved,
  open_with_save, pixel_of, point_at, press_all, skip_years, use_tool,
}
import ./old_saves
import ./rules/samples { idle_for, idle_game }

with test_tabs

fn open_plan(years_passed: Int) -> BrowserTab {
  tab = open_saved(idle_game(years_passed))
  tab.press("p")
  tab
}

fn mark_at(x: Int, y: Int, state: Str) -> Text {
  css(".plan .mark.{state}[transform='translate({x} {y})']")
}

// The lines in one of the plan's paths.
fn lines_in(tab: BrowserTab, selector: Str) -> List<Line> {
  path = tab.attribute(css(".plan {selector}"), "d") else panic("{selector} has no path")
  numbers = path.replace("M", " ").replace("L", " ").words().list().filter_map(it => it.to_int())
  numbers.chunks(4).map(it => Line(Point(it[0], it[1]), Point(it[2], it[3])))
}

fn is_drawn(tab: BrowserTab, selector: Str, x: Int, y: Int) -> Bool {
  lines_in(tab, selector).any(line => line.passes_within(2, Point(x, y)))
}

const living = ".runners:not(.lifeless) .joints"

test "in year 8 the plan has a numbered mark for every cane, and no runner" {
  tab = open_saved(idle_game(7))
  expect tab.count(css(".plan")) == 0
  if each(false, true) { tab.press("p") } else { tab.click("Plan") }
  expect tab.is_checked("Plan")

  numbers = tab.texts(css(".plan .mark"))
  expect numbers.size == 114 and tab.count(css(".plan .mark rect")) == 26
  expect List.filled_by(9, year => numbers.count(it => it == "{year}"))
    == [5, 7, 11, 7, 11, 15, 19, 20, 19]
  expect numbers == numbers.sorted()
  expect tab.texts(mark_at(680, 560, "living")) == ["0"]
  expect tab.texts(mark_at(500, 488, "living")) == ["1"]
  expect tab.texts(mark_at(526, 133, "living")) == ["3"]
  expect tab.texts(mark_at(1094, -192, "new_next_door")) == ["8"]
  expect lines_in(tab, living).is_empty() and lines_in(tab, ".lifeless .joints").is_empty()
  expect tab.count(css(".plan .obstacle")) == 5 and tab.texts(css(".grid text")).has("13 m")

  tab.press("p")
  expect tab.count(css(".plan")) == 0 and not tab.is_checked("Plan")
}

test "the plan has the garden's place and scale, in a window of any shape" {
  set_time_limit(5m)
  tab = open_plan(7)
  (wide, high) = each((1280, 800), (1900, 500), (390, 760))
  tab.resize(wide, high)
  canvas = tab.bounding_box(css("canvas"))
  for (at, state) in [(Point(500, 488), "living"), (Point(1094, -192), "new_next_door")] {
    (box, (x, y)) = (tab.bounding_box(mark_at(at.x, at.y, state)), pixel_of(tab, at))
    expect (box.x + box.width / 2.0 - canvas.x - x).abs() < 1.0
    expect (box.y + box.height / 2.0 - canvas.y - y).abs() < 1.0
  }
}

test "every tool does on the plan just what it does on the garden, and is drawn there" {
  set_time_limit(5m)
  (on_plan, on_garden) = (open_plan(2), open_saved(idle_game(2)))
  for tab in [on_plan, on_garden] {
    use_tool(tab, "Barrier", Point(700, 900), Point(1005, 900))
    use_tool(tab, "Spade", Point(650, 325), Point(790, 325))
    use_tool(tab, "Trowel", Point(1040, 375), Point(1040, 375))
    use_tool(tab, "Chalk", Point(700, 800), Point(1100, 800))
    use_tool(tab, "Brush", Point(1000, 700), Point(1000, 880))
  }

  expect on_plan.stored(:tab, "game") == on_garden.stored(:tab, "game")
  expect is_drawn(on_plan, ".buried", 850, 900) and is_drawn(on_plan, ".cut", 700, 325)
  expect on_plan.count(css(".plan .peephole[cx='1040'][cy='375']")) == 1
  expect is_drawn(on_plan, ".chalk", 800, 800) and not is_drawn(on_plan, ".chalk", 1000, 800)
  expect is_drawn(on_plan, living, 720, 314) and is_drawn(on_plan, living, 1019, 383)
  expect on_plan.count(css(".plan .struck")) == 2 and on_plan.count(css(".cursor .rim")) == 1
}

test "a barrier that jumps to a wall is previewed along its drag, and buried as previewed" {
  set_time_limit(5m)
  (garden, drag) = each(
    (Garden.lawn, Line(Point(470, 1000), Point(1180, 290))),
    (Garden.pond, Line(Point(1050, 641), Point(1275, 101))),
  )

  tab = open_saved(game.Game(garden, 1))
  tab.press("p")
  point_at(tab, drag.from)
  tab.pointer_down()
  point_at(tab, drag.to)
  preview = lines_in(tab, ".cursor path")
  expect drag.passes_within(30, preview[0].from) and drag.passes_within(30, preview[0].to)
  tab.pointer_up()
  expect lines_in(tab, ".buried") == preview
}

test "an older save has its clues on the plan, and keeps them through a reload" {
  set_time_limit(5m)
  tab = open_with_save(old_saves.with_cut)
  for _ in 0..2 {
    tab.press("p")
    expect is_drawn(tab, living, 720, 314) and is_drawn(tab, living, 802, 333)
    expect not is_drawn(tab, ".runners:not(.lifeless) .stems", 730, 271)
    expect lines_in(tab, ".lifeless .joints").is_empty()
    tab.reload()
  }
}

test "while a year passes the plan follows the date, and then gives the garden back" {
  set_time_limit(10m)
  tab = open_garden()
  tab.press("p")
  tab.press("n")
  wait(7s)
  use_tool(tab, "Barrier", Point(750, 350), Point(950, 350))
  use_tool(tab, "Trowel", Point(820, 290), Point(820, 290))
  expect tab.texts(mark_at(846, 235, "new_shoot")) == ["2"]

  // The rules have already grown the whole year.
  tab.press("n")
  wait(3s)
  expect tab.is_visible("Year 2, autumn") and tab.count(css(".plan .mark")) == 23
  expect tab.texts(mark_at(846, 235, "living")) == ["2"]
  expect not lines_in(tab, living).is_empty() and lines_in(tab, ".lifeless .joints").is_empty()

  wait(4s)
  expect tab.is_visible("Year 3, spring") and tab.count(css(".plan .mark")) > 23
  expect tab.texts(mark_at(846, 235, "dead")) == ["2"]
  expect lines_in(tab, living).is_empty() and not lines_in(tab, ".lifeless .joints").is_empty()

  tab.press("p")
  look(tab)
  expect is_blue(color(tab, Point(930, 350)))
}

test "the last turn has a plan, and the ending has none" {
  tab = open_plan(10)
  numbers = tab.texts(css(".plan .mark"))
  expect numbers.size == 194 and numbers.count(it => it == "11") == 30
  expect tab.texts(mark_at(1150, 345, "new_shoot")) == ["11"]

  tab.click("Clear the soil")
  expect tab.count(css(".plan")) == 0
  tab.press("p")
  expect tab.count(css(".plan")) == 0 and not tab.is_visible("Plan")
}

test "pointing at a mark gives its year and state" {
  set_time_limit(5m)
  var played = idle_game(1)
  played.dig_trench(:barrier, Line(Point(750, 350), Point(950, 350)))
  idle_for(edit played, 6)
  tab = open_saved(played)
  point_at(tab, Point(680, 560))
  expect tab.texts(css(".hint")) == [hand.Tool.barrier.hint]

  tab.press("p")
  expect tab.texts(css(".hint, .garden [role=status]"))
    == ["Year 0, living cane.", "Year 0, living cane."]
  point_at(tab, Point(850, 240))
  expect tab.texts(css(".hint")) == ["Year 2, dead cane."]
  point_at(tab, Point(240, 400))
  expect tab.texts(css(".hint")) == [hand.Tool.barrier.hint]
}

test "the keyboard reads marks too, even while it marks out a trench" {
  tab = open_plan(7)

  // The keyboard starts at (650, 500).
  press_all(tab, "tab right right right shift+down down")
  expect tab.texts(css(".hint")) == ["Year 0, living cane."]
  press_all(tab, "shift+down enter shift+up")
  expect tab.texts(css(".hint")) == ["Year 0, living cane. 0.5 m. Press Enter to dig."]
}

test "a tap reads a mark, and its words stay when the finger is lifted" {
  set_time_limit(5m)
  tab = open_plan(7)
  tab.resize(390, 760)
  tab.press("4")
  (x, y) = pixel_of(tab, Point(1094, -192))
  tab.finger_down(css("canvas"), x, y)
  tab.finger_up()
  expect tab.texts(css(".hint")) == ["Year 8, new shoot next door."]
}

test "the key explains each thing that the plan draws" {
  tab = open_plan(0)
  expect tab.texts(css(".key span")).join(", ").lower_ascii()
    == "new shoot, living cane, dead cane, new shoot next door, mown shoot next door, "
      + "living runner, dead runner, barrier, spade cut, peephole, where you cut a runner, chalk, "
      + "good guess (0), bad guess (0), fence, obstacle"
  tab.press("p")
  expect tab.count(css(".key")) == 0
}

fn heading_and_tallies(tab: BrowserTab) -> List<Text> { tab.texts(css("h2, .date b, .tally b")) }

test "looking back shows an earlier spring, where the player can chalk but not dig" {
  set_time_limit(5m)
  tab = open_plan(7)
  saved = tab.stored(:tab, "game")
  press_all(tab, "[ [ [ [ [")
  then: List<Text> = ["Year 3, spring", "This is the past", "30", "0"]
  expect heading_and_tallies(tab) == then and tab.texts(css(".stamp")) == ["The past"]
  expect tab.count(css(".plan .mark")) == 30 and tab.texts(mark_at(526, 133, "new_shoot")) == ["3"]

  use_tool(tab, "Spade", Point(650, 325), Point(790, 325))
  expect tab.has_text(css(".toasts"), "This is the past.")
  expect tab.texts(css(".tools small"))[1] == "6 cuts"
  tab.press("n")
  expect tab.is_disabled("Let a year pass") and heading_and_tallies(tab) == then
  expect tab.stored(:tab, "game") == saved

  use_tool(tab, "Chalk", Point(680, 560), Point(812, 550))
  press_all(tab, "[ [ [")
  expect tab.is_visible("Year 1, spring") and tab.count(css(".plan .mark")) == 12
  expect tab.is_disabled("Earlier") and is_drawn(tab, ".chalk", 746, 555)

  tab.click("Plan")
  expect heading_and_tallies(tab) == ["Year 8, spring", "88", "26"]
  tab.click("Plan")
  expect tab.is_disabled("Later") and is_drawn(tab, ".chalk", 746, 555)
}

test "each earlier spring is drawn just as it was when that turn ended" {
  set_time_limit(5m)
  tab = open_plan(1)
  var springs = List<(List<Text>, List<List<Line>>, Int)>()
  for stroke in [
    "1 up enter shift+right shift+right enter",
    "2 up enter shift+left enter",
    "3 up enter",
  ] {
    tab.focus(css("canvas"))
    press_all(tab, "shift+up {stroke}")
    springs.push(all_shown(tab))
    skip_years(tab, 1)
    tab.press("p")
  }

  for spring in reverse springs {
    tab.click("Earlier")
    expect all_shown(tab) == spring
  }

  expect springs.map(spring => spring.1.count(lines => not lines.is_empty())) == [1, 3, 3]
  press_all(tab, "]", times: 4)
  expect tab.is_visible("Year 5, spring") and tab.count(css(".date b, .stamp")) == 0
}

fn all_shown(tab: BrowserTab) -> (List<Text>, List<List<Line>>, Int) {
  (
    tab.texts(css("h2, .tally b, .mail, .plan .mark")),
    [".buried", ".cut", living].map(selector => lines_in(tab, selector)),
    tab.count(css(".plan :is(.peephole, .struck, .dead, .new_shoot)")),
  )
}

test "no tool digs in the past, and no drag outlasts a step or a return from there" {
  tab = open_plan(7)
  saved = tab.stored(:tab, "game")
  drag = "{each(1, 2)} up enter shift+right"
  press_all(
    tab,
    each(
      "tab [ 3 up enter",
      "tab [ {drag} enter",
      "tab {drag} [ ] enter",
      "tab [ {drag} ] enter",
      "tab [ {drag} p enter",
    ),
  )
  expect tab.stored(:tab, "game") == saved
}

test "opening the plan keeps a drag, and the brackets do nothing in the garden" {
  tab = open_saved(idle_game(7))
  press_all(tab, "tab 2 up enter shift+right [ p enter")
  expect tab.is_visible("Year 8, spring") and tab.texts(css(".tools small"))[1] == "5 cuts"
}

test "there's no looking back while a year passes" {
  tab = open_plan(7)
  press_all(tab, "n [")
  expect tab.is_visible("Year 8, spring")
    and tab.is_disabled("Earlier")
    and tab.is_disabled("Later")
}

test "a reload or a new game returns to the present" {
  tab = open_plan(7)
  press_all(tab, "[ [")
  if each(false, true) {
    tab.reload()
    expect heading_and_tallies(tab) == ["Year 8, spring", "88", "26"]
  } else {
    give_up_for(tab, "Start this one over")
    expect heading_and_tallies(tab) == ["Year 1, spring", "12", "0"]
  }

  expect tab.is_enabled("Let a year pass")
}

test "the soil can be cleared only in the present" {
  tab = open_plan(10)
  tab.press("[")
  expect tab.is_visible("Year 10, spring") and tab.is_disabled("Clear the soil")
  tab.press("]")
  expect tab.is_visible("Ten years on") and tab.is_enabled("Clear the soil")
}

test "on a phone the numbers at home are clear, and the whole plan shows while stepping" {
  set_time_limit(5m)
  tab = open_plan(10)
  tab.resize(390, 760)
  (sheet, buttons) =
    (tab.bounding_box(css(".plan")), tab.bounding_boxes(css(".plan-controls button")))
  expect sheet == tab.bounding_box(css("canvas")) and sheet.y == 0.0 and sheet.width == 390.0
  expect buttons.all(box => box.y > sheet.height and box.y + box.height < 760.0)

  // A line of 9 px type is at least 10 px high.
  expect tab.bounding_boxes(css(".plan .mark:has(circle) text")).all(box => box.height >= 10.0)
  rings = tab.bounding_boxes(css(".plan .mark circle"))
  expect rings.size == 121
  for k, ring in rings {
    expect rings[..k].all(other => (ring.x - other.x).hypot(ring.y - other.y) > 12.0)
  }

  for button in ["Earlier", "Earlier", "Later", "Later"] {
    tab.click(button)
    expect tab.bounding_box(css(".plan")) == sheet
    expect tab.bounding_boxes(css(".plan-controls button")) == buttons
    expect tab.bounding_box(css(".hint")).y > pixel_of(tab, Point(0, 1040)).1
  }

  expect not tab.overflows_horizontally(css("aside"))
}

// All ten cuts and peepholes are dug across the grove, and nearly all the chalk is down.
fn fullest_game() -> (game.Game, chalk.Chalk) {
  var played = idle_game(8, garden: :lawn), drawn = chalk.Chalk()
  for k in 0..10 {
    at = Point(480 + 60 * k, 380 + 50 * k)
    played.dig_trench(:cut, Line(at, Point(at.x + 150, at.y)))
    played.dig_hole(Point(at.x + 120, at.y + 40))
  }

  idle_for(edit played, 2)
  for k in 0..330 {
    from = Point(10 + k % 11 * 2, 10 + k / 11 * 15)
    drawn.draw(from, Point(from.x + 170, from.y))
  }

  (played, drawn)
}

test "the fullest plan can be chalked on and stepped through" {
  set_time_limit(5m)
  (played, drawn) = fullest_game()
  tab = open_saved(played, drawn)
  tab.press("p")
  expect tab.count(css(".plan .mark")) == played.grove.network.canes.size
  use_tool(tab, "Chalk", Point(700, 900), Point(1260, 900))
  press_all(tab, "[", times: 10)
  expect tab.is_visible("Year 1, spring") and lines_in(tab, ".chalk").size == 4000
  expect lines_in(tab, living).is_empty()
  press_all(tab, "]", times: 10)
  expect tab.count(css(".plan .peephole")) == 10 and not lines_in(tab, living).is_empty()
}

fn key_counts(tab: BrowserTab) -> List<Text> {
  tab.texts(css(".key span")).map(it => it.lower_ascii()).filter(it => it.contains("guess"))
}

// How many good, bad and plain marks are drawn. The key has to agree.
fn judged_on(tab: BrowserTab) -> (Int, Int, Int) {
  (good, bad) = (lines_in(tab, ".good-guess").size, lines_in(tab, ".bad-guess").size)
  expect key_counts(tab) == ["good guess ({good})", "bad guess ({bad})"]
  (good, bad, lines_in(tab, ".chalk").size)
}

// In year 3, these go along a runner, across it, and ahead of its tip.
const peephole = Point(1040, 375)

const strokes: List<Line> = [
  Line(Point(1012, 385), Point(1041, 375)),
  Line(Point(1030, 360), Point(1030, 390)),
  Line(Point(1056, 370), Point(1072, 366)),
]

test "chalk in a peephole is judged as it's drawn, on a phone too" {
  set_time_limit(5m)
  tab = open_plan(2)
  if each(false, true) { tab.resize(390, 760) }
  use_tool(tab, "Trowel", peephole, peephole)
  tab.press("4")
  point_at(tab, strokes[0].from)
  tab.pointer_down()
  point_at(tab, strokes[0].to)
  expect judged_on(tab) == (2, 0, 0)
  tab.pointer_up()

  for stroke in strokes[1..] { use_tool(tab, "Chalk", stroke.from, stroke.to) }
  use_tool(tab, "Chalk", Point(900, 800), Point(930, 800))
  expect judged_on(tab) == (2, 3, 2) and is_drawn(tab, ".good-guess", 1018, 383)
  expect is_drawn(tab, ".bad-guess", 1030, 367) and is_drawn(tab, ".bad-guess", 1063, 369)
  expect lines_in(tab, ".hollow") == lines_in(tab, ".bad-guess")
}

test "chalk can't feel for the stem of a joint at a peephole's rim" {
  set_time_limit(5m)
  tab = open_plan(2)
  use_tool(tab, "Trowel", Point(1087, 375), Point(1087, 375))
  use_tool(tab, "Chalk", Point(1036, 377), Point(1050, 372))
  use_tool(tab, "Chalk", Point(1038, 370), Point(1049, 380))
  expect is_drawn(tab, living, 1039, 375) and judged_on(tab) == (0, 0, 2)
}

// A test can't read the plan's pixels, so this goes by its styles.
const styles: [u8] = embed "survey.css"

fn width_of(class: Str) -> Int {
  rule = styles.cut_bytes("\n.{class} \{").1 else panic("{class} has no rule")
  value = rule.cut('}').0.cut_bytes("stroke-width: ").1 else panic("{class} has no width")
  number = value.cut(';').0.replace("calc(", "").cut_bytes("px").0
  number.utf8_lossy().to_int() else panic("{class}'s width isn't a number")
}

test "good, bad and plain chalk differ in shape" {
  expect width_of("good-guess") > width_of("bad-guess") > 2 * width_of("chalk")
  expect 8 <= width_of("hollow") <= width_of("bad-guess") - 8
}

test "a runner makes a bad guess good as it grows, and the ending agrees with the plan" {
  set_time_limit(10m)
  var played = idle_game(2), drawn = chalk.Chalk()
  played.dig_hole(peephole)
  for stroke in strokes { drawn.draw(stroke.from, stroke.to) }
  open_saved(played, drawn).close()
  tab = open_garden()

  // The rules have already grown the whole year.
  press_all(tab, "p n")
  expect judged_on(tab) == (2, 3, 0)
  wait(7s)
  expect judged_on(tab) == (3, 2, 0)
  tab.press("[")
  expect judged_on(tab) == (2, 3, 0)
  tab.press("[")
  expect judged_on(tab) == (0, 0, 5)

  tab.press("p")
  look(tab)
  for mark in drawn.marks { expect is_pale(color(tab, mark.middle())) }

  skip_years(tab, 7)
  tab.press("p")
  expect tab.is_visible("Ten years on") and judged_on(tab) == (3, 2, 0)
  (good, bad) = (lines_in(tab, ".good-guess"), lines_in(tab, ".bad-guess"))
  expect good == [0, 1, 4].map(k => drawn.marks[k]) and bad == drawn.marks[2..4]

  tab.click("Clear the soil")
  wait(4s)
  look(tab)
  expect tab.has_text(css(".goals"), "was 60% right")
  for at in [Point(1015, 377), Point(1039, 381), Point(1065, 375)] {
    expect is_green(color(tab, at))
  }

  for mark in bad { expect is_red(color(tab, mark.middle())) }
}

test "chalk beside a spade cut is judged, and beside a barrier it's plain" {
  set_time_limit(5m)
  tab = open_plan(0)
  (tool, expected) = each(("Spade", (2, 2, 0)), ("Barrier", (0, 0, 4)))
  use_tool(tab, tool, Point(730, 565), Point(830, 565))
  for y in [554, 576] { use_tool(tab, "Chalk", Point(754, y), Point(784, y)) }
  expect judged_on(tab) == expected
}

test "digging under chalk judges it at once, for nothing but the hole" {
  set_time_limit(5m)
  tab = open_plan(0)
  use_tool(tab, "Chalk", Point(754, 554), Point(784, 554))
  marks = lines_in(tab, ".chalk")
  expect judged_on(tab) == (0, 0, 2)

  use_tool(tab, "Trowel", Point(768, 552), Point(768, 552))
  expect judged_on(tab) == (2, 0, 0) and lines_in(tab, ".good-guess") == marks
  expect tab.texts(css(".tools small")) == ["14.0 m", "6 cuts", "9 holes", "free", "free"]

  use_tool(tab, "Brush", Point(754, 554), Point(784, 554))
  expect judged_on(tab) == (0, 0, 0)
}

test "an older save's chalk is judged, a dead runner counts, and the save is left as it was" {
  tab = open_with_save(old_saves.with_chalk_on_dead_runner)
  saved = tab.stored(:tab, "game")
  tab.press("p")
  expect judged_on(tab) == (2, 0, 0) and is_drawn(tab, ".lifeless .joints", 846, 235)
  expect saved is not none and tab.stored(:tab, "game") == saved
}

// Ten cuts and ten peepholes overlap in empty ground, and nearly all the chalk is on them.
fn most_judged_game() -> (game.Game, chalk.Chalk) {
  var played = game.Game(:lawn, 1), drawn = chalk.Chalk()
  for k in 0..10 {
    played.dig_trench(:cut, Line(Point(100, 100 + 40 * k), Point(250, 100 + 40 * k)))
    played.dig_hole(Point(290, 100 + 40 * k))
  }

  idle_for(edit played, 10)
  for y in 100..430 { drawn.draw(Point(100, y), Point(270, y)) }
  (played, drawn)
}

test "all the chalk can be judged at once" {
  set_time_limit(5m)
  (played, drawn) = most_judged_game()
  tab = open_saved(played, drawn)
  tab.press("p")
  expect judged_on(tab) == (0, 3960, 0)
  use_tool(tab, "Chalk", Point(700, 900), Point(1260, 900))
  expect judged_on(tab) == (0, 3960, 40)
  press_all(tab, "[", times: 10)
  expect tab.is_visible("Year 1, spring") and judged_on(tab) == (0, 3960, 40)
}

fn open_overrun_plan() -> BrowserTab {
  tab = open_saved(idle_game(10, seed: 42))
  tab.press("p")
  tab
}

test "no cane's mark can cover the title or the stamp, in a window of any shape" {
  set_time_limit(5m)
  tab = open_overrun_plan()
  for (wide, high) in [(1280, 800), (1900, 500), (1239, 800), (800, 850), (844, 390), (390, 760)] {
    tab.resize(wide, high)
    (north, south) = (pixel_of(tab, Point(0, -230 - 28)).1, pixel_of(tab, Point(0, 1000 + 28)).1)
    sheet = tab.bounding_box(css(".plan"))
    for (key, words) in [("[", "The Lily Pond, The past"), ("]", "The Lily Pond")] {
      tab.press(key)
      expect tab.texts(css(".title, .stamp")).join(", ") == words
      marks = tab.bounding_boxes(css(".plan .mark"))
      for box in tab.bounding_boxes(css(".title, .stamp")) {
        expect not marks.any(mark => mark.overlaps(box))
        expect 0.0 <= box.y and box.y + box.height <= sheet.height
        expect box.y + box.height <= north or south <= box.y
      }
    }
  }
}

test "no hint covers the title or the stamp" {
  set_time_limit(5m)
  tab = open_overrun_plan()
  (wide, high) = each((1280, 800), (844, 390), (390, 760))
  tab.resize(wide, high)
  for key in "tab 2 3 4 5 [ 4 1".split(' ') {
    tab.press(key)
    for hint in [tab.bounding_box(css(".hint")), tab.bounding_box(css("#keys"))] {
      expect not tab.bounding_boxes(css(".title, .stamp")).any(box => box.overlaps(hint))
    }
  }
}
