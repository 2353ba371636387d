import random
import test_tabs { BrowserTab, css, open_blank_tab, open_tab }
import ./helpers {
  brightness, color, is_blue, is_brown, is_green, is_pale, is_red, lily_pond, look, open_garden,
  open_saved, pixel_of, point_at, press_all, saved_diary, use_tool,
}
import ./rules/samples { idle_for, idle_game }

with test_tabs

test "a barrier is marked out, buried and paid for where it's dragged" {
  set_time_limit(10m)
  tab = open_garden()
  point_at(tab, Point(700, 900))
  tab.pointer_down()
  point_at(tab, Point(1005, 900))
  look(tab)
  expect tab.texts(css(".hint")) == ["3.0 m. Let go to dig."]
  expect is_blue(color(tab, Point(850, 900))) and is_pale(color(tab, Point(850, 909)))

  tab.pointer_up()
  look(tab)
  expect is_blue(color(tab, Point(850, 900))) and is_brown(color(tab, Point(850, 908)))
  expect is_green(color(tab, Point(1040, 900)))
  expect tab.texts(css(".tools small"))[..3] == ["10.9 m", "6 cuts", "10 holes"]
  expect tab.has_text(css(".toasts"), "You struck no living runners.")

  // A drag just beyond the fence buries it under the fence, where it still shows.
  use_tool(tab, "Barrier", Point(750, -45), Point(950, -25))
  look(tab)
  expect is_blue(color(tab, Point(850, 0)))
}

test "runners show only where they're dug up, and the spade marks those that it cuts" {
  set_time_limit(10m)
  tab = open_garden()
  var game = idle_game(0)
  end = (game.grove.network.joints.max_by(joint => joint.at().y) else panic("no joints")).at()
  hidden = (game.grove.network.joints.min_by(joint => joint.at().x) else panic("no joints")).at()
  look(tab)
  expect is_green(color(tab, end))

  use_tool(tab, "Trowel", Point(-100, 500), Point(-100, 500))
  expect tab.has_text(css(".toasts"), "You can only dig on your own side of the fence.")
  use_tool(tab, "Trowel", end, end)
  use_tool(tab, "Spade", Point(605, 520), Point(900, 520))
  cut = game.dig_trench(:cut, Line(Point(605, 520), Point(755, 520)))
  look(tab)
  expect is_pale(color(tab, end)) and brightness(color(tab, Point(end.x, end.y + 25))) < 60
  expect is_green(color(tab, hidden))
  expect cut.struck.all(point => is_red(color(tab, point)))
  expect tab.has_text(
    css(".toasts"),
    "You cut {cut.struck.size} runners, severing {cut.grams_severed} g",
  )
  expect tab.texts(css(".tools small"))[..3] == ["14.0 m", "5 cuts", "9 holes"]
}

test "chalk goes where it's drawn, and the brush takes it off" {
  set_time_limit(10m)
  tab = open_garden()
  use_tool(tab, "Chalk", Point(700, 900), Point(1100, 900))
  use_tool(tab, "Brush", Point(1000, 800), Point(1000, 980))
  look(tab)
  expect is_pale(color(tab, Point(800, 900))) and is_pale(color(tab, Point(1070, 900)))
  expect is_green(color(tab, Point(1000, 900))) and is_green(color(tab, Point(800, 920)))
}

test "nothing is dug by a drag that's given up, or while a year is passing" {
  set_time_limit(5m)
  tab = open_tab(lily_pond)
  point_at(tab, Point(700, 900))
  tab.pointer_down()
  point_at(tab, Point(1000, 900))
  tab.press("escape")
  tab.pointer_up()
  tab.press("n")
  use_tool(tab, "Barrier", Point(700, 900), Point(1000, 900))
  expect tab.texts(css(".tools small"))[0] == "14.0 m"
}

fn open_on_phone() -> BrowserTab {
  tab = open_blank_tab()
  tab.add_touch_screen()
  tab.resize(390, 760)
  tab.visit(lily_pond)
  tab
}

fn touch(tab: BrowserTab, finger: Int, at: Point) {
  (x, y) = pixel_of(tab, at)
  tab.finger_down(css("canvas"), x, y, finger: finger)
}

fn slide(tab: BrowserTab, finger: Int, to: Point) {
  (x, y) = pixel_of(tab, to)
  tab.finger_move(css("canvas"), x, y, finger: finger)
}

test "a pinch digs nothing, whichever finger is lifted first, and then one finger digs as usual" {
  set_time_limit(5m)
  tab = open_on_phone()
  (label, after) = each(
    ("Barrier", "10.9 m, 6 cuts, 10 holes"),
    ("Spade", "14.0 m, 5 cuts, 10 holes"),
    ("Trowel", "14.0 m, 6 cuts, 9 holes"),
  )

  tab.tap(css(".tools button", showing: label))
  for order in [[1, 2], [2, 1]] {
    touch(tab, 1, Point(700, 500))
    touch(tab, 2, Point(800, 600))
    slide(tab, 1, Point(500, 300))
    slide(tab, 2, Point(950, 850))
    for finger in order { tab.finger_up(finger: finger) }
    expect tab.texts(css(".tools small"))[..3] == ["14.0 m", "6 cuts", "10 holes"]
  }

  touch(tab, 1, Point(700, 900))
  slide(tab, 1, Point(1005, 900))
  tab.finger_up()
  expect tab.texts(css(".tools small"))[..3].join(", ") == after
}

fn in_soil(edit rng: random.Rng) -> Point { Point(rng.between(650, 950), rng.between(300, 900)) }

test "from a second finger until the last is lifted, nothing changes the game, with any tool" {
  set_time_limit(10m)
  tab = open_on_phone()
  tab.focus(css("canvas"))
  var rng = random.new(1)
  for round in 0..15 {
    // There's always chalk for the brush to find, and one finger can always draw it.
    unchalked = tab.stored(:tab, "game")
    tab.press("4")
    touch(tab, 1, Point(650, rng.between(300, 900)))
    slide(tab, 1, Point(950, rng.between(300, 900)))
    tab.finger_up()
    expect tab.stored(:tab, "game") != unchalked

    tab.press("{round % 5 + 1}")
    touch(tab, 1, in_soil(edit rng))
    slide(tab, 1, in_soil(edit rng))
    if rng.chance(0.3) { tab.press("escape") }
    saved = tab.stored(:tab, "game")
    touch(tab, 2, in_soil(edit rng))
    var down: List<Int> = [1, 2]
    while not down.is_empty() {
      finger = 1 + rng.below(3)
      if rng.chance(0.15) {
        press_all(tab, "{1 + rng.below(5)} up enter shift+right enter")
      } else if not down.has(finger) {
        touch(tab, finger, in_soil(edit rng))
        down.push(finger)
      } else if rng.chance(0.1) {
        tab.cancel_touch()
        down.clear()
      } else {
        // A finger may slide off the garden, and be lifted over the panel.
        slide(tab, finger, if rng.chance(0.2) { Point(650, 1500) } else { in_soil(edit rng) })
        if rng.chance(0.75) {
          tab.finger_up(finger: finger)
          down.retain(it => it != finger)
        }
      }

      expect tab.stored(:tab, "game") == saved
    }
  }
}

test "a finger that has slid off the garden still counts as being down" {
  set_time_limit(5m)
  tab = open_on_phone()
  touch(tab, 1, Point(700, 500))
  slide(tab, 1, Point(650, 1500))
  for _ in 0..2 {
    touch(tab, 2, Point(700, 900))
    slide(tab, 2, Point(1005, 900))
    tab.finger_up(finger: 2)
  }

  tab.finger_up()
  expect tab.texts(css(".tools small"))[0] == "14.0 m"
}

test "a finger that's lifted under the help isn't counted as still being down" {
  set_time_limit(5m)
  tab = open_on_phone()
  touch(tab, 1, Point(700, 500))
  touch(tab, 2, Point(800, 600))
  tab.press("?")
  for finger in [1, 2] { tab.finger_up(finger: finger) }
  tab.press("escape")

  touch(tab, 1, Point(700, 900))
  slide(tab, 1, Point(1005, 900))
  tab.finger_up()
  expect tab.texts(css(".tools small"))[0] == "10.9 m"
}

test "the hint doesn't offer to dig in the pond, or when the pointer is only resting beside it" {
  set_time_limit(5m)
  tab = open_tab(lily_pond)
  point_at(tab, Point(398, 440))
  expect tab.texts(css(".hint")) == [Tool.barrier.hint]
  point_at(tab, Point(200, 400))
  tab.pointer_down()
  point_at(tab, Point(300, 400))
  expect tab.texts(css(".hint")) == ["There's no digging through that."]
}

test "the hint says when the chalk has run out, until some is brushed off" {
  set_time_limit(5m)
  tab = open_tab(lily_pond)
  for x in 0..1200 by 20 { use_tool(tab, "Chalk", Point(x, 0), Point(x, 990)) }
  expect tab.texts(css(".hint")) == ["Your chalk has run out. Brush some off to use it again."]
  use_tool(tab, "Brush", Point(500, 0), Point(500, 200))
  tab.press("4")
  expect tab.texts(css(".hint")) == [Tool.chalk.hint]
}

test "the hint says to let go just when that would dig" {
  set_time_limit(5m)
  tab = open_tab(lily_pond)
  tab.press(each("1", "2"))

  // These drags are in and around the pond, some are too short, and they use up the tool.
  var rng = random.new(1), dug = List<Bool>()
  for _ in 0..80 {
    from = Point(rng.between(-50, 450), rng.between(400, 650))
    point_at(tab, from)
    expect not tab.has_text(css(".hint"), "Let go")
    tab.pointer_down()
    point_at(tab, Point(from.x + rng.between(-90, 90), from.y + rng.between(-40, 40)))
    (is_offered, supplies) = (tab.has_text(css(".hint"), "Let go"), tab.texts(css(".tools small")))
    tab.pointer_up()
    dug.push(tab.texts(css(".tools small")) != supplies)
    expect dug.last() == is_offered
  }

  expect dug.has(true) and not dug[70..].has(true)
}

test "a well-fed runner runs on after a cut past its last shoot, as the spade's hint allows" {
  var played = game.Game(:twins, 1)
  played.dig_trench(:cut, Line(Point(993, 259), Point(993, 299)))
  bamboo = copy played.grove.network
  expect bamboo.size_of(2) == 7 and bamboo.canes.all(cane => bamboo.joints[cane.joint].piece != 2)

  idle_for(edit played, 3)
  expect played.grove.network.size_of(2) == 13
  expect played.grove.network.stores.pieces[2].starved is none
  expect Tool.spade.hint.contains("until its starch runs out")
}

test "a barrier can be buried with the keyboard alone" {
  tab = open_tab(lily_pond)
  press_all(tab, "tab up enter shift+right shift+right right enter")
  expect tab.texts(css(".tools small"))[0] == "12.9 m"
}

test "the keyboard does just what the pointer does, with every tool" {
  set_time_limit(5m)
  (by_keys, by_pointer) = (open_tab(lily_pond), open_tab(lily_pond))
  by_keys.press("tab")

  // The keyboard starts in the middle of the garden. Each stroke goes back beside the last.
  var to = Point(650, 500)
  for k, each_tool in Tool.all {
    (before, from) = (by_pointer.stored(:tab, "game"), Point(to.x, to.y + 10))
    (arrow, east) = if k % 2 == 0 { ("shift+right", 50) } else { ("shift+left", -50) }
    to = Point(from.x + east, from.y)
    keys = if each_tool == :trowel { "down {arrow} space" } else { "down space {arrow} enter" }
    press_all(by_keys, "{k + 1} {keys}")
    use_tool(by_pointer, each_tool.label, from, to)
    expect by_keys.stored(:tab, "game") == by_pointer.stored(:tab, "game")
    expect by_keys.stored(:tab, "game") != before
  }
}

test "the keyboard's trench is given up by Escape, by leaving the garden or by passing a year" {
  tab = open_tab(lily_pond)
  press_all(tab, "tab up enter")
  expect tab.texts(css(".hint")) == ["Mark out at least 25 cm of soil with the arrows."]
  tab.press("shift+right")
  expect tab.texts(css(".hint")) == ["0.5 m. Press Enter to dig."]

  tab.press(each("escape", "tab", "n"))
  tab.press_in(css("canvas"), "enter")
  expect tab.texts(css(".tools small"))[0] == "14.0 m"
}

test "Enter digs no hole until the trowel is in sight, and then just one however long it's held" {
  tab = open_tab(lily_pond)
  press_all(tab, "tab 3 enter")
  expect tab.texts(css(".tools small"))[2] == "10 holes"
  tab.key_down("enter")
  tab.key_repeat("enter")
  expect tab.texts(css(".tools small"))[2] == "9 holes"
}

test "a press of the pointer takes over from the keyboard" {
  set_time_limit(5m)
  tab = open_tab(lily_pond)
  press_all(tab, "tab up enter")
  point_at(tab, Point(700, 900))
  tab.pointer_down()
  point_at(tab, Point(1005, 900))
  tab.pointer_up()
  expect tab.texts(css(".tools small"))[0] == "10.9 m"
}

test "a drag across the pond is previewed, measured and paid for only as far as its edge" {
  set_time_limit(10m)
  tab = open_garden()
  point_at(tab, Point(240, 95))
  tab.pointer_down()
  point_at(tab, Point(240, 700))
  look(tab)
  expect tab.texts(css(".hint")) == ["0.9 m. Let go to dig."]
  expect is_blue(color(tab, Point(240, 150))) and is_green(color(tab, Point(240, 660)))

  tab.pointer_up()
  expect tab.texts(css(".tools small"))[0] == "13.0 m"
}

test "the keyboard's trench stops at a boulder too" {
  tab = open_tab("/?garden=rockery&seed=1")
  (key, supplies) = each(("1", "9.9 m, 6 cuts"), ("2", "11.0 m, 5 cuts"))

  // This goes from (650, 430) to (900, 430), and the boulder begins at 755.
  press_all(tab, "tab {key} shift+up up up enter")
  press_all(tab, "shift+right", times: 5)
  expect tab.texts(css(".hint")) == ["1.0 m. Press Enter to dig."]
  tab.press("enter")
  expect tab.texts(css(".tools small"))[..2].join(", ") == supplies
}

test "a long drag with too little soil before a boulder says so, and costs nothing" {
  tab = open_tab("/?garden=rockery&seed=1")

  // This goes from (740, 430) to (890, 430).
  press_all(tab, "tab {each(1, 2)} shift+up up up shift+right shift+right left enter")
  press_all(tab, "shift+right", times: 3)
  expect tab.texts(css(".hint")) == ["Mark out at least 25 cm of soil with the arrows."]
  tab.press("enter")
  expect tab.has_text(css(".toasts"), "at least 25 cm of soil")
  expect tab.texts(css(".tools small"))[..2] == ["11.0 m", "6 cuts"]
}

test "a drag on the roof or next door is refused with the reason, and costs nothing" {
  set_time_limit(5m)
  tab = open_tab(lily_pond)
  (label, from, to, reason) = each(
    ("Barrier", Point(620, 1080), Point(1280, 1080), "There's no digging through that."),
    ("Spade", Point(700, 1080), Point(850, 1080), "There's no digging through that."),
    ("Barrier", Point(-180, 100), Point(-180, 900), "only dig on your own side of the fence."),
  )

  use_tool(tab, label, from, to)
  expect tab.texts(css(".tools small"))[..2] == ["14.0 m", "6 cuts"]
  expect tab.has_text(css(".toasts"), reason)
}

test "a drag over the fence pays only as far as that, and one just past it is dug under it" {
  set_time_limit(5m)
  tab = open_tab(lily_pond)
  (from, to, left) = each(
    (Point(300, 100), Point(1200, -200), "10.8 m"),
    (Point(-40, 100), Point(-40, 900), "6.0 m"),
  )

  use_tool(tab, "Barrier", from, to)
  expect tab.texts(css(".tools small"))[0] == left
}

test "on the roof, the trowel and the barrier each have their own excuse, until the years are up" {
  set_time_limit(5m)
  (years, label, to, reason) = each(
    (0, "Trowel", Point(700, 1080), "You can only dig on your own side of the fence."),
    (0, "Barrier", Point(1000, 1080), "There's no digging through that."),
    (10, "Barrier", Point(1000, 1080), "The ten years are up."),
  )

  tab = open_saved(idle_game(years))
  use_tool(tab, label, Point(700, 1080), to)
  expect tab.has_text(css(".toasts"), reason)
  expect tab.texts(css(".tools small"))[..3] == ["14.0 m", "6 cuts", "10 holes"]
}

fn lines_dug(tab: BrowserTab) -> List<Line> { saved_diary(tab).digs.map(dig => dig.line) }

test "a drag into the garden or out of it digs only the part that's inside" {
  set_time_limit(5m)
  tab = open_tab(lily_pond)
  use_tool(tab, "Spade", Point(-200, 700), Point(300, 700))
  use_tool(tab, "Spade", Point(800, 100), Point(800, -200))
  use_tool(tab, "Barrier", Point(900, 1080), Point(900, 800))
  expect tab.texts(css(".tools small"))[0] == "12.0 m"
  expect lines_dug(tab) == [
    Line(Point(0, 700), Point(150, 700)),
    Line(Point(800, 100), Point(800, 0)),
    Line(Point(900, 1000), Point(900, 800)),
  ]
}

test "the last of the barrier goes as far as it can, and then no more is buried" {
  set_time_limit(5m)
  tab = open_tab(lily_pond)
  use_tool(tab, "Barrier", Point(10, 30), Point(1290, 30))
  use_tool(tab, "Barrier", Point(700, 800), Point(1000, 800))
  expect tab.texts(css(".tools small"))[0] == "0.0 m"
  use_tool(tab, "Barrier", Point(700, 900), Point(1000, 900))
  expect tab.has_text(css(".toasts"), "You haven't enough of that left.")
  expect lines_dug(tab)[1..] == [Line(Point(700, 800), Point(820, 800))]
}

test "an arrow with Ctrl doesn't move the tool" {
  tab = open_tab(lily_pond)
  press_all(tab, "tab up enter ctrl+right ctrl+right ctrl+right ctrl+right shift+right enter")
  expect lines_dug(tab) == [Line(Point(650, 490), Point(700, 490))]
  expect tab.texts(css(".tools small"))[0] == "13.5 m"
}
