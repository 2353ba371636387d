import codec
import json
import test_tabs { BrowserTab, TestColor, css, wait }
import ./helpers {
  brightness, color, is_blue, is_green, is_red, leave_save, look, open_garden, open_saved,
  open_with_save, pass_years, use_tool,
}
import ./old_saves
import ./rules/chalk { Chalk }
import ./rules/diary { Diary }
import ./rules/game { Game }
import ./rules/gardens { neighbor_at }
import ./rules/geometry { Line, Point }
import ./rules/network { Network }
import ./rules/samples { idle_for, idle_game, idle_to_the_end }
import ./rules/verdict { escapes }

with test_tabs

// A joint of this piece that nothing else is drawn over.
fn lone_joint(network: Network, piece: Int) -> Point {
  found = network.joints.first_where(joint => {
    joint.piece == piece
      and joint.link is :joined(_)
      and not network.canes.any(cane => cane.at.is_within(15, joint.at()))
      and network.joints.count(other => other.at().is_within(18, joint.at())) == 1
  })

  (found else panic("piece {piece} has no lone joint")).at()
}

test "after ten years the soil clears, and shows the network beside the guesses" {
  set_time_limit(20m)

  // This barrier cuts off three pieces, of which the last starves.
  (barrier, good, bad) = (
    Line(Point(600, 520), Point(760, 520)),
    Line(Point(700, 560), Point(830, 555)),
    Line(Point(240, 400), Point(285, 400)),
  )
  var played = idle_game(0)
  played.dig_trench(:barrier, barrier)
  idle_for(edit played, 10)
  bamboo = played.grove.network

  tab = open_garden()
  use_tool(tab, "Chalk", good.from, good.to)
  use_tool(tab, "Chalk", bad.from, bad.to)
  use_tool(tab, "Barrier", barrier.from, barrier.to)
  pass_years(tab, 9)

  // The rules have finished the game, but the picture has a month of it still to show.
  tab.click("Let a year pass")
  wait(5600ms)
  look(tab)
  expect tab.is_visible("Year 10, spring") and tab.count(css(".goals")) == 0
  expect is_blue(color(tab, Point(240, 430))) and is_green(color(tab, Point(1100, 900)))

  // The soil stays closed for the last turn.
  wait(4s)
  look(tab)
  expect tab.is_visible("Ten years on") and tab.count(css(".goals")) == 0
  expect is_blue(color(tab, Point(240, 430))) and is_green(color(tab, Point(1100, 900)))

  tab.click("Clear the soil")
  wait(4s)
  look(tab)
  escaped = bamboo.canes.count(cane => neighbor_at(cane.at) is not none)
  expect tab.texts(css(".goals li")) == [
    "Good neighbor: missed {escaped} shoots next door. The neighbors forgive up to 5.",
    "Green thumb: won 86 canes at home, of 80 wanted.",
    "Second sight: missed Your chalk found 0% and was 70% right, which scores 0 of 30 wanted.",
  ]

  (joined, severed) = (color(tab, lone_joint(bamboo, 0)), color(tab, lone_joint(bamboo, 2)))
  starved = color(tab, lone_joint(bamboo, 3))
  expect joined.r > 200 and joined.r > joined.g > joined.b
  expect severed.g > 180 and severed.g > severed.r
  expect 150 > starved.b > starved.r > starved.g > 70
  expect is_blue(color(tab, Point(605, 520))) and is_green(color(tab, Point(770, 564)))
  expect is_red(color(tab, bad.middle())) and brightness(color(tab, Point(260, 430))) < 60
  escapee = (bamboo.canes.last_where(cane => cane.at.x < 0) else panic("none went west")).at
  expect is_red(color(tab, Point(escapee.x + 6, escapee.y)))

  // The replay goes back to before that runner had grown, or the barrier was buried.
  tab.type("Week", "-20")
  look(tab)
  expect tab.is_visible("Before you moved in")
  expect brightness(color(tab, Point(escapee.x + 6, escapee.y))) < 60
  expect brightness(color(tab, escapee)) < 60 and brightness(color(tab, Point(750, 520))) < 60
  tab.click("Replay")
  tab.click("See through the soil")
  wait(4400ms)
  expect tab.is_visible("Year 1, summer")
  tab.type("Week", "0")
  look(tab)
  expect is_green(color(tab, Point(1100, 900)))

  // Nothing of the last game shows in the next, not even for a moment.
  tab.click("See through the soil")
  wait(3s)
  tab.click("Next garden")
  look(tab)
  expect tab.is_visible("The Rockery") and is_green(color(tab, Point(950, 700)))
  expect tab.texts(css(".tools small"))[0] == "11.0 m" and tab.is_enabled("Let a year pass")
}

test "on a phone, the next game begins unasked, with the whole title showing" {
  set_time_limit(5m)
  tab = leave_save(old_saves.idle(10))
  tab.resize(390, 760)
  tab.visit("/")
  title = tab.bounding_box(css("h1"))
  tab.scroll_by(css("aside"), 0.0, 1000.0)
  expect tab.bounding_box(css("h1")).y < tab.bounding_box(css("aside")).y < title.y

  tab.click(each("Next garden", "Try it again"))
  expect tab.count(css("dialog")) == 0 and tab.is_visible("Year 1, spring")
  expect tab.bounding_box(css("h1")) == title
}

test "after the last garden's ending, the next is the first" {
  tab = open_saved(idle_game(10, garden: :lawn, seed: 7))
  tab.click("Clear the soil")
  tab.click("Next garden")
  expect tab.is_visible("The Lily Pond") and tab.is_visible("Year 1, spring")
}

test "the shoots next door read sensibly, under the limit and over it" {
  (years, place, words) = each(
    (0, ".tally dd", "0 (the limit is 5)"),
    (9, ".tally dd", "{escapes(idle_game(9).grove.network, 468)} (the limit is 5)"),
    (
      10,
      ".goals small",
      "{escapes(idle_game(10).grove.network, 520)} shoots next door. The neighbors forgive up to 5.",
    ),
  )

  tab = open_with_save(old_saves.idle(years))
  expect tab.texts(css(place)).has(words)
}

test "the legend explains each kind of ring, and the crosses" {
  tab = open_with_save(old_saves.idle(10))
  expect tab.texts(css(".legend .ring")) == ["Your cane", "Dead cane", "Shoot next door"]
  expect tab.texts(css(".legend .cross")) == ["Where you cut a runner"]
}

// The ending of this game, once the soil has cleared.
fn open_ending(take played: Game, drawn: Chalk) -> BrowserTab {
  idle_to_the_end(edit played)
  _ = leave_save(json.encode(Diary(played, drawn, true)))
  tab = open_garden()
  wait(4s)
  look(tab)
  tab
}

// A test can read pixels only from the canvas, so the legend's colors come from its styles.
const styles: [u8] = embed "../style.css"

fn swatch(class: Str) -> TestColor {
  rest = styles.cut_bytes(".{class} \{ --swatch: #").1 else panic("{class} has no swatch")
  rgb = codec.from_hex(rest[..6].utf8_lossy()) else panic("{class} has no color")
  TestColor { r: rgb[0], g: rgb[1], b: rgb[2] }
}

test "a barrier is blue and a good guess green, in the picture and in the legend" {
  set_time_limit(10m)
  var played = idle_game(0), drawn = Chalk()
  played.dig_trench(:barrier, Line(Point(600, 520), Point(760, 520)))
  drawn.draw(Point(700, 560), Point(830, 555))
  tab = open_ending(played, drawn)
  expect is_blue(color(tab, Point(605, 520))) and is_green(color(tab, Point(770, 564)))

  bars = ["joined", "severed", "starved", "barrier", "good", "bad"]
  expect bars.filter(class => is_blue(swatch(class))) == ["barrier"]
  expect is_green(swatch("good"))
  expect brightness(swatch("good")) < brightness(swatch("severed")) - 50
}

test "a bad guess shows on top of a runner, a cane, a barrier or a good guess" {
  set_time_limit(10m)
  var played = idle_game(0), drawn = Chalk()
  played.dig_trench(:barrier, Line(Point(600, 520), Point(760, 520)))
  idle_to_the_end(edit played)
  cane = played.grove.network.canes.first_where(it => it.at.is_within(20, Point(812, 550)))
  places = [Point(770, 559), (cane else panic("no cane is there")).at, Point(750, 520)]

  // The good guess is drawn last, along the runner that the first two marks cross.
  for at in places { drawn.draw(Point(at.x, at.y - 7), Point(at.x, at.y + 7)) }
  drawn.draw(Point(700, 560), Point(830, 555))
  tab = open_ending(played, drawn)
  for at in places {
    expect color(tab, at) == TestColor { ..swatch("bad"), a: 255 }
  }
}
