// The example in README.md, played by a hand that's exact and by two that are a little off.
import test_tabs { css, open_tab }
import ./helpers { lily_pond, point_at, skip_years, use_tool }
import ./plan_helpers { lines_in }
import ./rules/geometry { Point }

with test_tabs

test "the example in README.md goes just as shown" {
  set_time_limit(5m)
  off = each(0, -5, 5)
  tab = open_tab(lily_pond)
  expect tab.texts(css("h2, .tally dd"))
    == ["Year 1, spring", "12 of 80 wanted", "0 (the limit is 5)"]
  tab.click("Plan")

  point_at(tab, Point(620 + off, 130 - off))
  tab.pointer_down()
  point_at(tab, Point(1130 + off, 150 + off))
  expect tab.texts(css(".hint")) == ["3.0 m. Let go to dig."]
  tab.pointer_up()
  expect tab.has_text(css(".toasts"), "You struck no living runners.")

  use_tool(tab, "Spade", Point(700 + off, 700 - off), Point(900 + off, 700 + off))
  expect tab.has_text(css(".toasts"), "You cut 1 runner, severing 49 g of starch.")

  cane = Point(812 + off, 550 + off)
  use_tool(tab, "Trowel", cane, cane)
  expect tab.texts(css(".tools small"))[..3] == ["10.9 m", "5 cuts", "9 holes"]

  use_tool(tab, "Chalk", Point(680 + off, 560 - off), cane)
  expect not lines_in(tab, ".good-guess").is_empty() and not lines_in(tab, ".chalk").is_empty()
  expect lines_in(tab, ".bad-guess").is_empty()

  skip_years(tab, 1)
  expect tab.texts(css("h2, .tally dd"))
    == ["Year 2, spring", "23 of 80 wanted", "0 (the limit is 5)"]

  skip_years(tab, 9)
  tab.click("Clear the soil")
  expect tab.texts(css(".goals b"))
    == ["Good neighbor: missed", "Green thumb: won", "Second sight: missed"]
}
