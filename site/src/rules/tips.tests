// The joints that a tip leaves as it sets out from the origin, with no wobble.
fn trail(aim: Heading, walls: [Line]) -> List<Point> {
  var tip = Tip { joint: 0, aim, heading: aim, joints_left: 20 }, at = Point(0, 0)
  var points = List<Point>()
  while tip.joints_left > 0 {
    heading = tip.steer(at, walls) else break
    at = stride_from(at, heading).to
    points.push(at)
    tip.move_to(0, heading, 0)
  }

  points
}

test "in open ground a tip runs straight" {
  expect trail(0, []).last() == Point(440, 0)
  expect trail(-16, []).last() == Point(0, -440)
}

test "a tip slides along a wall, in the direction that it was leaning" {
  lean = each(-4, 4)
  points = trail(lean, [Line(Point(100, -900), Point(100, 900))])
  expect points.size == 20
  expect points[6..].all(point => 80 <= point.x < 90)
  expect points[19].y * lean > 1200
}

test "a tip comes round the end of a short wall" {
  points = trail(2, [Line(Point(100, -60), Point(100, 60))])
  expect points[19].x > 300 and points[19].y > 60
}

test "a tip gets stuck in a sharp corner" {
  corner = [Line(Point(0, -60), Point(200, 0)), Line(Point(0, 60), Point(200, 0))]
  expect 5 < trail(0, corner).size < 10
}

test "a stem's heading is the one that it was grown on" {
  heading = each(-31..=32)
  expect heading_of(stride_from(Point(5, 5), heading)) == heading
}
