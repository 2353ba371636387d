test "the fence itself is the player's, and the far corners are the northern neighbor's" {
  expect neighbor_at(Point(0, 0)) is none and neighbor_at(Point(width, 500)) is none
  expect neighbor_at(Point(-1, 500)) == :west
  expect neighbor_at(Point(width + 1, 500)) == :east
  expect neighbor_at(Point(-50, -1)) == :north
}

test "each obstacle is walled all the way round" {
  garden = Garden.all[each(0..Garden.all.size)]
  walls = garden.walls()
  for obstacle in garden.obstacles() {
    for k in 0..50 {
      angle = tau * F64(k) / 50.0
      way_in = Line(obstacle.point(angle.cos() * 1.5, angle.sin() * 1.5), obstacle.center)
      expect walls.any(wall => wall.touches(way_in))
    }
  }
}

test "the house stops runners, and the fence doesn't" {
  walls = Garden.lawn.walls()
  expect walls.any(wall => wall.touches(Line(Point(700, 990), Point(700, 1010))))
  expect not walls.any(wall => wall.touches(Line(Point(700, 10), Point(700, -10))))
}
