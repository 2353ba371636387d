import test_tabs { wait }
import ../helpers { brightness, color, is_red, look, open_garden }
import ../rules/geometry { Point }

test "koi swim in the pond, and a cat walks along the fence" with test_tabs {
  set_time_limit(10m)
  tab = open_garden()
  look(tab)
  fish = swim(obstacles.shapes_in(:pond)[0], 0, 0.4) * 100
  expect is_red(color(tab, Point(fish.x.to_int_clamped(), fish.y.to_int_clamped())))
  expect brightness(color(tab, Point(235, 0))) < 80

  wait(4s)
  look(tab)
  expect brightness(color(tab, Point(235, 0))) > 120 and brightness(color(tab, Point(370, 0))) < 80
}
