import random
import test_tabs { css, open_tab }
import ./helpers { use_tool }
import ./rules/aiming { aim }
import ./wording { as_meters }

with test_tabs

test "a reload keeps the puzzle and the barrier that was buried in it" {
  set_time_limit(5m)
  tab = open_tab("/")
  use_tool(tab, "Barrier", Point(700, 900), Point(1005, 900))
  tab.reload()
  expect tab.texts(css(".tools small"))[0] == "10.9 m"
  expect tab.address().starts_with("/?garden=pond&seed=")
}

test "a game that's reloaded every year goes just as the rules say, down to its scores" {
  set_time_limit(10m)
  tab = open_tab("/?garden=lawn&seed=7")
  var rng = random.new(1), played = Game(:lawn, 7), drawn = Chalk()
  while not played.is_over() {
    expect tab.texts(css(".tally b"))[0] == "{Verdict(played, drawn).canes}"
    for tool in ["Barrier", "Spade", "Trowel", "Chalk", "Brush"] {
      from = Point(rng.between(550, 850), rng.between(500, 850))
      drag = Line(from, Point(from.x + 90, from.y + rng.between(-40, 40)))
      use_tool(tab, tool, drag.from, drag.to)
      match tool {
        "Barrier" => _ = played.dig_trench(:barrier, aim(played, :barrier, drag))
        "Spade" => _ = played.dig_trench(:cut, drag)
        "Trowel" => played.dig_hole(drag.to)
        "Chalk" => _ = drawn.draw(drag.from, drag.to)
        else => drawn.brush_off(drag)
      }
    }

    expect tab.texts(css(".tools small"))[..3] == [
      as_meters(played.barrier_left()),
      played.cuts_left().with_noun("cut", "cuts"),
      played.holes_left().with_noun("hole", "holes"),
    ]

    tab.click("Let a year pass")
    played.pass_year()
    tab.reload()
  }

  outcome = Verdict(played, drawn)
  expect tab.texts(css(".goals small")) == [
    "{outcome.escapes} shoots next door, of 5 forgiven.",
    "{outcome.canes} canes at home, of 80 wanted.",
    "Your chalk found {outcome.map.found}% and was {outcome.map.right}% right, "
      + "which scores {outcome.map.points()} of 45 wanted.",
  ]
  expect outcome.map.found > 0
}
