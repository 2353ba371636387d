import test_tabs { BrowserTab }
import ../helpers { color, look, open_garden, pass_years, point_at, use_tool }
import ../rules/geometry { Line, Point }
import ../rules/samples { idle_game }

with test_tabs

// How many of twenty points across a cane's crown are leaf green.
fn leaves_over(tab: BrowserTab, foot: Point) -> Int {
  crown = List.filled_by(20, k => color(tab, Point(foot.x - 50 + 5 * k, foot.y - 100)))
  crown.count(leaf => leaf.g > leaf.r * 2)
}

test "leaves fade under the pointer, and a starved cane turns to straw" {
  set_time_limit(10m)
  tab = open_garden()
  look(tab)
  expect leaves_over(tab, Point(620, 535)) > 2

  // The pointer's own mark is kept clear of the points that are counted.
  point_at(tab, Point(620, 470))
  look(tab)
  expect leaves_over(tab, Point(620, 535)) == 0

  pass_years(tab, 1)
  var played = idle_game(1)
  cut = Line(Point(800, 550), Point(940, 550))
  played.dig_trench(:cut, cut)
  played.pass_year()
  bamboo = played.grove.network
  dead = bamboo.canes.first_where(cane => not bamboo.is_alive(cane.joint)) else panic("none died")
  use_tool(tab, "Spade", cut.from, cut.to)
  pass_years(tab, 1)
  look(tab)
  foot = color(tab, Point(dead.at.x, dead.at.y + 3))
  expect foot.r > foot.g > foot.b > 60
}
