import ./geometry { Line, Point }

// A mother cane, and a runner of ten joints that's cut off from it. The runner has no starch, and
// one cane, at its far end, which came up in week 45.
fn severed_runner(x: Int) -> Network {
  var bamboo = Network([])
  _ = bamboo.plant(Point(x, 0), 10 * network.joint_cost + 2 * network.cane_cost, 0)
  bamboo.sprout(0, 1)
  for id in 0..10 { _ = bamboo.extend(id, Point(x, 20 * id + 20), 10) }
  bamboo.sprout(10, 45)
  bamboo.cut_along(Line(Point(x - 50, 10), Point(x + 50, 10)), 52)
  bamboo
}

test "a severed runner with no starch can't live on this year's shoot" {
  var bamboo = severed_runner(100)
  expect spare_starch(bamboo, 87) == [0, -46]
  overwinter(edit bamboo, 87)
  expect bamboo.death_of(10) == 87 and bamboo.is_alive(0)
}

test "a severed runner lives off an older cane, and the mother keeps all of her own" {
  var bamboo = severed_runner(100)
  overwinter(edit bamboo, 139)
  expect bamboo.is_alive(10)
  expect bamboo.stores.pieces.map(store => store.grams) == [1145, 16]
}

test "a cane that a neighbor has mown feeds nothing" {
  var bamboo = severed_runner(-100)
  overwinter(edit bamboo, 139)
  expect not bamboo.is_alive(10)
}
