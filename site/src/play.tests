import random
import test_tabs { css, open_tab }
import ./helpers { use_tool }
import ./rules/aiming { aim }
import ./wording { as_meters }

with test_tabs

test "a reload keeps the puzzle and the barrier that was buried in it" {
  set_time_limit(5m)
  tab = open_tab("/")
  use_tool(tab, "Barrier", Point(700, 900), Point(1005, 900))
  tab.reload()
  expect tab.texts(css(".tools small"))[0] == "10.9 m"
  expect tab.address().starts_with("/?garden=pond&seed=")
}

test "a game that's reloaded every year goes just as the rules say, down to its scores" {
  set_time_limit(10m)
  tab = open_tab("/?garden=lawn&seed=7")
  var rng = random.new(1), played = Game(:lawn, 7), drawn = Chalk()
  while not played.is_over() {
    expect tab.texts(css(".tally b"))[0] == "{Verdict(played, drawn).canes}"
    for tool in ["Barrier", "Spade", "Trowel", "Chalk", "Brush"] {
      from = Point(rng.between(550, 850), rng.between(500, 850))
      var drag = Line(from, Point(from.x + 90, from.y + rng.between(-40, 40)))

      // Chalk finds next to nothing unless it lies along a runner.
      if tool == "Chalk" and played.grove.network.joints.last() is some(newest) {
        drag = Line(newest.stem.point_at(-3, 1), newest.at())
      }

      use_tool(tab, tool, drag.from, drag.to)
      match tool {
        "Barrier" => _ = played.dig_trench(:barrier, aim(played, :barrier, drag))
        "Spade" => _ = played.dig_trench(:cut, drag)
        "Trowel" => played.dig_hole(drag.to)
        "Chalk" => _ = drawn.draw(drag.from, drag.to)
        else => drawn.brush_off(drag)
      }
    }

    expect tab.texts(css(".tools small"))[..3] == [
      as_meters(played.barrier_left()),
      played.cuts_left().with_noun("cut", "cuts"),
      played.holes_left().with_noun("hole", "holes"),
    ]

    tab.click("Let a year pass")
    played.pass_year()
    tab.reload()
  }

  outcome = Verdict(played, drawn)
  expect tab.texts(css(".goals small")) == [
    "{outcome.escapes} shoots next door. The neighbors forgive up to 5.",
    "{outcome.canes} canes at home, of 80 wanted.",
    "Your chalk found {outcome.map.found}% and was {outcome.map.right}% right, "
      + "which scores {outcome.map.points()} of 30 wanted.",
  ]
  expect outcome.map.found > 0
}

test "a new tab takes up the last game, but not in place of another puzzle" {
  first = open_tab("/?garden=lawn&seed=7")
  first.press("n")
  first.close()
  expect open_tab("/?garden=lawn&seed=8").is_visible("Year 1, spring")
  expect open_tab("/?garden=pond").is_visible("Year 1, spring")

  again = open_tab(each("/", "/?garden=lawn&seed=7"))
  expect again.is_visible("Year 2, spring") and again.address() == "/?garden=lawn&seed=7"
}

test "two tabs keep their own games, even of one puzzle, and starting over is kept too" {
  (one, other) = (open_tab("/?garden=pond&seed=1"), open_tab("/?garden=pond&seed=1"))
  for tab in [one, one, other] {
    tab.press("n")
    tab.reload()
  }

  other.click("The Lily Pond")
  other.click("Start this one over")
  other.click("Give it up")
  one.reload()
  other.reload()
  expect one.is_visible("Year 3, spring") and other.is_visible("Year 1, spring")
}

test "a saved game that's damaged, or that breaks the rules, gives a new one" {
  (hole, heading) = each(
    (`{"x":500,"y":500}`, "Year 4, spring"),
    (`{"x":-50,"y":500}`, "Year 1, spring"),
    (`{"x":`, "Year 1, spring"),
  )

  tab = test_tabs.open_blank_tab()
  start = `{"garden":"pond","seed":1,"year":3,"digs":[],"chalk":{"marks":[]},`
  tab.store(:local, "last-played", start + `"holes":[{"week":0,"at":` + hole + `}]}`)
  tab.visit("/")
  expect tab.is_visible(heading)
}

// These figures are from the program that let a trench go through an obstacle. With a barrier that
// stopped at the pond, there would be 98 canes at home.
test "an old saved game keeps its barrier through the pond, and goes on being saved with it" {
  tab = test_tabs.open_blank_tab()
  dig = `{"kind":"barrier","line":{"from":{"x":240,"y":100},"to":{"x":240,"y":700}},"week":0}`
  start = `{"garden":"pond","seed":1,"year":8,"holes":[],"chalk":{"marks":[]},`
  tab.store(:local, "last-played", start + `"digs":[` + dig + `]}`)
  tab.visit("/")
  expect tab.texts(css("h2, .tally b")) == ["Year 9, spring", "96", "37"]
  expect tab.texts(css(".tools small"))[0] == "8.0 m"

  tab.press("n")
  tab.reload()
  expect tab.is_visible("Year 10, spring") and (tab.stored(:tab, "game") else "").contains(dig)
}

test "the game goes on when it can't be saved" {
  tab = open_tab("/")
  tab.set_storage_full(true)
  tab.press("n")
  expect tab.is_disabled("Let a year pass") and tab.screen().contains("save")
}
