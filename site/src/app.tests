import test_tabs { open_tab, wait }
import ./helpers {
  brightness, color, is_blue, is_brown, is_gray, is_green, is_pale, is_red, look, open_garden,
}
import ./rules/geometry { Point }

with test_tabs

test "the lawn lies between the neighbors' gardens and the house" {
  set_time_limit(3m)
  tab = open_garden()
  look(tab)
  expect is_green(color(tab, Point(950, 850)))
  expect is_brown(color(tab, Point(-40, 500)))
  expect is_pale(color(tab, Point(1400, 520)))
  expect is_red(color(tab, Point(650, 1035)))
}

test "the obstacles and the fence stand where the rules have them, and cast shadows" {
  set_time_limit(3m)
  tab = open_garden()
  look(tab)
  expect is_blue(color(tab, Point(240, 400))) and is_green(color(tab, Point(240, 630)))
  expect is_blue(color(tab, Point(1010, 250))) and is_green(color(tab, Point(985, 250)))
  expect is_gray(color(tab, Point(620, 130)))
  expect is_pale(color(tab, Point(560, 850)))
  post = color(tab, Point(900, 0))
  expect post.r > post.g > post.b
  expect brightness(color(tab, Point(1150, 280))) < brightness(color(tab, Point(1150, 330))) - 20
}

test "a browser with no GPU is told so" {
  tab = open_tab("/")
  expect tab.is_visible("This page needs WebGPU.")
}
