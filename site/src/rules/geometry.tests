const wall = Line(Point(0, 0), Point(100, 0))

test "lines touch where they cross, meet or overlap" {
  expect wall.touches(Line(Point(50, -10), Point(60, 10)))
  expect wall.touches(Line(Point(50, -10), Point(50, 0)))
  expect wall.touches(Line(Point(90, -10), Point(110, 10)))
  expect wall.touches(Line(Point(90, 0), Point(150, 0)))
  expect wall.touches(Line(Point(30, 0), Point(30, 0)))
}

test "lines that miss by a centimeter don't touch" {
  expect not wall.touches(Line(Point(50, -10), Point(50, -1)))
  expect not wall.touches(Line(Point(91, -10), Point(111, 10)))
  expect not wall.touches(Line(Point(101, 0), Point(150, 0)))
  expect not wall.touches(Line(Point(0, 1), Point(100, 1)))
}

test "the nearest point is never past an end" {
  expect wall.nearest_to(Point(30, 40)) == Point(30, 0)
  expect wall.nearest_to(Point(-30, 40)) == Point(0, 0)
  expect wall.passes_within(50, Point(130, 40))
  expect not wall.passes_within(49, Point(130, 40))
}

expect Line(Point(10, 10), Point(40, 50)).length() == 50
expect Line(Point(7, 7), Point(7, 7)).nearest_to(Point(0, 0)) == Point(7, 7)

test "a length is the true one rounded down, for any line that fits in a garden" {
  for east in 0..=1300 {
    for south in 0..=1000 {
      length = Line(Point(east, 0), Point(0, south)).length()
      expect length * length <= east * east + south * south < (length + 1) * (length + 1)
    }
  }
}

// The points that part a line into n equal steps, scaled up by n so that they're whole.
fn steps_along(line: Line, n: Int) -> List<(Int, Int)> {
  (from, to) = (line.from, line.to)
  List.filled_by(n + 1, i => (from.x * (n - i) + to.x * i, from.y * (n - i) + to.y * i))
}

// The proof says that no meeting is missed, and this that none is made up. In so small a square,
// lines can only meet at some fraction of their length with a denominator of 8 or less.
test "any two lines in a small square touch just when they share a point" {
  points = List.filled_by(9, k => Point(k % 3 - 1, k / 3 - 1))
  lines = points.flat_map(from => points.map(to => Line(from, to)))
  for a in lines {
    for b in lines {
      do_meet = [5, 6, 7, 8].any(n => steps_along(a, n).any(at => steps_along(b, n).has(at)))
      expect a.touches(b) == do_meet
    }
  }
}
