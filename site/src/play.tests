import test_tabs { css, open_tab }
import ./helpers { use_tool }

with test_tabs

test "a reload keeps the puzzle and the barrier that was buried in it" {
  set_time_limit(5m)
  tab = open_tab("/")
  use_tool(tab, "Barrier", Point(700, 900), Point(1005, 900))
  tab.reload()
  expect tab.texts(css(".tools small"))[0] == "10.9 m"
  expect tab.address().starts_with("/?garden=pond&seed=")
}
