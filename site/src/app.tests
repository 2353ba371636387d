import test_tabs { open_tab, wait }
import ./helpers { color, is_brown, is_green, is_pale, is_red, look, open_garden }
import ./rules/geometry { Point }

with test_tabs

test "the lawn lies between the neighbors' gardens and the house" {
  tab = open_garden()
  look(tab)
  expect is_green(color(tab, Point(950, 850)))
  expect is_brown(color(tab, Point(-40, 500)))
  expect is_pale(color(tab, Point(1400, 520)))
  expect is_red(color(tab, Point(650, 1035)))
}

test "a browser with no GPU is told so" {
  tab = open_tab("/")
  expect tab.is_visible("This page needs WebGPU.")
}
