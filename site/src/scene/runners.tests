import ../rules/geometry { Line, Point }

test "a stem is drawn from when it grows until it's cut, so never across a barrier" {
  var bamboo = Network([])
  _ = bamboo.extend(bamboo.plant(Point(0, 0), 10, 0), Point(100, 0), 4)
  bamboo.bury(Line(Point(50, -50), Point(50, 50)), 52)
  is_drawn = [4, 5, 7, 51, 52].map(week => {
    drawn = dabs_of(bamboo, Weather(0, F32(week), 0.01, 1))
    drawn.any(dab => dab.distance_to(in_meters(Point(50, 0))) < 0)
  })

  expect is_drawn == [false, false, true, true, false]
}
