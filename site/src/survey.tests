import test_tabs { BrowserTab, css, open_blank_tab, open_tab, wait }
import ./helpers {
  color, idle_game, is_blue, look, open_garden, open_saved, pixel_of, point_at, press_all, use_tool,
}

with test_tabs

fn open_plan(years_passed: Int) -> BrowserTab {
  tab = open_saved(idle_game(years_passed))
  tab.press("p")
  tab
}

fn mark_at(x: Int, y: Int, state: Str) -> Text {
  css(".plan .mark.{state}[transform='translate({x} {y})']")
}

// The lines in one of the plan's paths.
fn lines_in(tab: BrowserTab, selector: Str) -> List<Line> {
  path = tab.attribute(css(".plan {selector}"), "d") else panic("{selector} has no path")
  numbers = path.replace("M", " ").replace("L", " ").words().list().filter_map(it => it.to_int())
  numbers.chunks(4).map(it => Line(Point(it[0], it[1]), Point(it[2], it[3])))
}

fn is_drawn(tab: BrowserTab, selector: Str, x: Int, y: Int) -> Bool {
  lines_in(tab, selector).any(line => line.passes_within(2, Point(x, y)))
}

const living = ".runners:not(.lifeless) .joints"

test "in year 8 the plan has a numbered mark for every cane, and no runner" {
  tab = open_saved(idle_game(7))
  expect tab.count(css(".plan")) == 0
  if each(false, true) { tab.press("p") } else { tab.click("Plan") }
  expect tab.is_checked("Plan")

  numbers = tab.texts(css(".plan .mark"))
  expect numbers.size == 114 and tab.count(css(".plan .mark rect")) == 26
  expect List.filled_by(9, year => numbers.count(it => it == "{year}"))
    == [5, 7, 11, 7, 11, 15, 19, 20, 19]
  expect numbers == numbers.sorted()
  expect tab.texts(mark_at(680, 560, "living")) == ["0"]
  expect tab.texts(mark_at(500, 488, "living")) == ["1"]
  expect tab.texts(mark_at(526, 133, "living")) == ["3"]
  expect tab.texts(mark_at(1094, -192, "new_next_door")) == ["8"]
  expect lines_in(tab, living).is_empty() and lines_in(tab, ".lifeless .joints").is_empty()
  expect tab.count(css(".plan .obstacle")) == 5 and tab.texts(css(".grid text")).has("13 m")

  tab.press("p")
  expect tab.count(css(".plan")) == 0 and not tab.is_checked("Plan")
}

test "the plan has the garden's place and scale, in a window of any shape" {
  set_time_limit(5m)
  tab = open_plan(7)
  (wide, high) = each((1280, 800), (1900, 500), (390, 760))
  tab.resize(wide, high)
  canvas = tab.bounding_box(css("canvas"))
  for (at, state) in [(Point(500, 488), "living"), (Point(1094, -192), "new_next_door")] {
    (box, (x, y)) = (tab.bounding_box(mark_at(at.x, at.y, state)), pixel_of(tab, at))
    expect (box.x + box.width / 2.0 - canvas.x - x).abs() < 1.0
    expect (box.y + box.height / 2.0 - canvas.y - y).abs() < 1.0
  }
}

test "every tool does on the plan just what it does on the garden, and is drawn there" {
  set_time_limit(5m)
  (on_plan, on_garden) = (open_plan(2), open_saved(idle_game(2)))
  for tab in [on_plan, on_garden] {
    use_tool(tab, "Barrier", Point(700, 900), Point(1005, 900))
    use_tool(tab, "Spade", Point(650, 325), Point(790, 325))
    use_tool(tab, "Trowel", Point(1040, 375), Point(1040, 375))
    use_tool(tab, "Chalk", Point(700, 800), Point(1100, 800))
    use_tool(tab, "Brush", Point(1000, 700), Point(1000, 880))
  }

  expect on_plan.stored(:tab, "game") == on_garden.stored(:tab, "game")
  expect is_drawn(on_plan, ".buried", 850, 900) and is_drawn(on_plan, ".cut", 700, 325)
  expect on_plan.count(css(".plan .peephole[cx='1040'][cy='375']")) == 1
  expect is_drawn(on_plan, ".chalk", 800, 800) and not is_drawn(on_plan, ".chalk", 1000, 800)
  expect is_drawn(on_plan, living, 720, 314) and is_drawn(on_plan, living, 1019, 383)
  expect on_plan.count(css(".plan .struck")) == 2 and on_plan.count(css(".cursor .rim")) == 1
}

test "an older save has its clues on the plan, and keeps them through a reload" {
  set_time_limit(5m)
  tab = open_blank_tab()
  dig = `{"kind":"cut","line":{"from":{"x":650,"y":325},"to":{"x":790,"y":325}},"week":104}`
  start = `{"garden":"pond","seed":1,"year":7,"holes":[],"chalk":{"marks":[]},`
  tab.store(:local, "last-played", start + `"digs":[` + dig + `]}`)
  tab.visit("/")
  for _ in 0..2 {
    tab.press("p")
    expect is_drawn(tab, living, 720, 314) and is_drawn(tab, living, 802, 333)
    expect not is_drawn(tab, ".runners:not(.lifeless) .stems", 730, 271)
    expect lines_in(tab, ".lifeless .joints").is_empty()
    tab.reload()
  }
}

test "while a year passes the plan follows the date, and then gives the garden back" {
  set_time_limit(10m)
  tab = open_garden()
  tab.press("p")
  tab.press("n")
  wait(7s)
  use_tool(tab, "Barrier", Point(750, 350), Point(950, 350))
  use_tool(tab, "Trowel", Point(820, 290), Point(820, 290))
  expect tab.texts(mark_at(846, 235, "new_shoot")) == ["2"]

  // The rules have already grown the whole year.
  tab.press("n")
  wait(3s)
  expect tab.is_visible("Year 2, autumn") and tab.count(css(".plan .mark")) == 23
  expect tab.texts(mark_at(846, 235, "living")) == ["2"]
  expect not lines_in(tab, living).is_empty() and lines_in(tab, ".lifeless .joints").is_empty()

  wait(4s)
  expect tab.is_visible("Year 3, spring") and tab.count(css(".plan .mark")) > 23
  expect tab.texts(mark_at(846, 235, "dead")) == ["2"]
  expect lines_in(tab, living).is_empty() and not lines_in(tab, ".lifeless .joints").is_empty()

  tab.press("p")
  look(tab)
  expect is_blue(color(tab, Point(930, 350)))
}

test "the last turn has a plan, and the ending has none" {
  tab = open_plan(10)
  numbers = tab.texts(css(".plan .mark"))
  expect numbers.size == 194 and numbers.count(it => it == "11") == 30
  expect tab.texts(mark_at(1150, 345, "new_shoot")) == ["11"]

  tab.click("Clear the soil")
  expect tab.count(css(".plan")) == 0
  tab.press("p")
  expect tab.count(css(".plan")) == 0 and not tab.is_visible("Plan")
}

test "pointing at a mark gives its year and state" {
  set_time_limit(5m)
  var played = idle_game(1)
  played.dig_trench(:barrier, Line(Point(750, 350), Point(950, 350)))
  for _ in 0..6 { played.pass_year() }
  tab = open_saved(played)
  point_at(tab, Point(680, 560))
  expect tab.texts(css(".hint")) == [hand.Tool.barrier.hint]

  tab.press("p")
  expect tab.texts(css(".hint, .garden [role=status]"))
    == ["Year 0, living cane.", "Year 0, living cane."]
  point_at(tab, Point(850, 240))
  expect tab.texts(css(".hint")) == ["Year 2, dead cane."]
  point_at(tab, Point(240, 400))
  expect tab.texts(css(".hint")) == [hand.Tool.barrier.hint]
}

test "the keyboard reads marks too, even while it marks out a trench" {
  tab = open_plan(7)

  // The keyboard starts at (650, 500).
  press_all(tab, "tab right right right shift+down down")
  expect tab.texts(css(".hint")) == ["Year 0, living cane."]
  press_all(tab, "shift+down enter shift+up")
  expect tab.texts(css(".hint")) == ["Year 0, living cane. 0.5 m. Press Enter to dig."]
}

test "a tap reads a mark, and its words stay when the finger is lifted" {
  set_time_limit(5m)
  tab = open_plan(7)
  tab.resize(390, 760)
  tab.press("4")
  (x, y) = pixel_of(tab, Point(1094, -192))
  tab.finger_down(css("canvas"), x, y)
  tab.finger_up()
  expect tab.texts(css(".hint")) == ["Year 8, new shoot next door."]
}

test "the key explains each thing that the plan draws" {
  tab = open_plan(0)
  expect tab.texts(css(".key span")).join(", ").lower_ascii()
    == "new shoot, living cane, dead cane, new shoot next door, mown shoot next door, "
      + "living runner, dead runner, barrier, spade cut, peephole, where you cut a runner, chalk, "
      + "fence, obstacle"
  tab.press("p")
  expect tab.count(css(".key")) == 0
}
