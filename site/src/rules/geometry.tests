const wall = Line(Point(0, 0), Point(100, 0))

test "lines touch where they cross, meet or overlap" {
  expect wall.touches(Line(Point(50, -10), Point(60, 10)))
  expect wall.touches(Line(Point(50, -10), Point(50, 0)))
  expect wall.touches(Line(Point(90, -10), Point(110, 10)))
  expect wall.touches(Line(Point(90, 0), Point(150, 0)))
  expect wall.touches(Line(Point(30, 0), Point(30, 0)))
}

test "lines that miss by a centimeter don't touch" {
  expect not wall.touches(Line(Point(50, -10), Point(50, -1)))
  expect not wall.touches(Line(Point(91, -10), Point(111, 10)))
  expect not wall.touches(Line(Point(101, 0), Point(150, 0)))
  expect not wall.touches(Line(Point(0, 1), Point(100, 1)))
}

test "the nearest point is never past an end" {
  expect wall.nearest_to(Point(30, 40)) == Point(30, 0)
  expect wall.nearest_to(Point(-30, 40)) == Point(0, 0)
  expect wall.passes_within(50, Point(130, 40))
  expect not wall.passes_within(49, Point(130, 40))
}

expect Line(Point(10, 10), Point(40, 50)).length() == 50
expect Line(Point(7, 7), Point(7, 7)).nearest_to(Point(0, 0)) == Point(7, 7)
