type Wild = Int where -13_000 <= it <= 13_000

test "any drag gives a trench that's in the garden and within reach" (
  kind: TrenchKind,
  ends: (Wild, Wild, Wild, Wild),
) {
  played = Game(:rockery, 1)
  line = aim(played, kind, Line(Point(ends.0, ends.1), Point(ends.2, ends.3)))
  expect line == Line(keep_inside(line.from), keep_inside(line.to))
  expect line.length() <= played.reach_of(kind)
}

test "a long drag makes the longest cut, from where it began" {
  drag = Line(Point(500, 500), Point(900, 500))
  expect aim(Game(:pond, 1), :cut, drag) == Line(Point(500, 500), Point(650, 500))
}

test "a barrier that stops just short of the pond is joined to it" {
  played = Game(:pond, 1)
  drag = Line(Point(600, 400), Point(398, each(340..460)))
  expect not played.grove.network.walls.any(wall => wall.touches(drag))
  line = aim(played, :barrier, drag)
  expect played.grove.network.walls.any(wall => wall.touches(line))
}

test "a barrier goes on from the end of the last one" {
  var played = Game(:pond, 1)
  played.dig_trench(:barrier, Line(Point(500, 300), Point(700, 300)))
  expect aim(played, :barrier, Line(Point(712, 309), Point(900, 350))).from == Point(700, 300)
}

test "a barrier that sets off at a glancing angle from a boulder is joined to it" {
  played = Game(:pond, 1)
  drag = Line(Point(1202, 628), Point(1233, 985))
  boulder = played.grove.network.walls.filter(wall => wall.passes_within(24, drag.from))
  expect boulder.any(side => side.touches(aim(played, :barrier, drag)))
}
