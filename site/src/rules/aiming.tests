import random
import ./gardens { Garden }

type Wild = Int where -13_000 <= it <= 13_000

test "any drag gives a trench that's in the garden and within reach" (
  kind: TrenchKind,
  ends: (Wild, Wild, Wild, Wild),
) {
  played = Game(:rockery, 1)
  line = aim(played, kind, Line(Point(ends.0, ends.1), Point(ends.2, ends.3)))
  expect line == Line(keep_inside(line.from), keep_inside(line.to))
  expect line.length() <= played.reach_of(kind)
}

test "a long drag makes the longest cut, from where it began" {
  drag = Line(Point(500, 500), Point(900, 500))
  expect aim(Game(:pond, 1), :cut, drag) == Line(Point(500, 500), Point(650, 500))
}

test "a barrier that stops just short of the pond is joined to it" {
  played = Game(:pond, 1)
  drag = Line(Point(600, 400), Point(398, each(340..460)))
  expect not played.grove.network.walls.any(wall => wall.touches(drag))
  line = aim(played, :barrier, drag)
  expect played.grove.network.walls.any(wall => wall.touches(line))
}

test "a barrier goes on from the end of the last one" {
  var played = Game(:pond, 1)
  played.dig_trench(:barrier, Line(Point(500, 300), Point(700, 300)))
  expect aim(played, :barrier, Line(Point(712, 309), Point(900, 350))).from == Point(700, 300)
}

test "a barrier that sets off at a glancing angle from a boulder is joined to it" {
  played = Game(:pond, 1)
  drag = Line(Point(1202, 628), Point(1233, 985))
  boulder = played.grove.network.walls.filter(wall => wall.passes_within(24, drag.from))
  expect boulder.any(side => side.touches(aim(played, :barrier, drag)))
}

fn anywhere(edit rng: random.Rng) -> Point { Point(rng.below(1301), rng.below(1001)) }

fn somewhere_near(wall: Line, edit rng: random.Rng) -> Point {
  on_wall = wall.nearest_to(anywhere(edit rng))
  keep_inside(Point(on_wall.x + rng.between(-30, 30), on_wall.y + rng.between(-30, 30)))
}

// An end with no wall within 24 cm stays where it was put, and any other is joined to such a wall.
fn is_well_placed(line: Line, end: Point, put: Point, walls: [Line]) -> Bool {
  near = walls.filter(wall => wall.passes_within(24, put))
  if near.is_empty() { end == put } else { near.any(wall => wall.touches(line)) }
}

test "a barrier leaves no gap at a wall near either end, at any angle, while it lasts" (seed: u32) {
  var rng = random.new(seed)
  var played = Game(Garden.all[rng.below(Garden.all.size)], 1)
  played.dig_trench(:barrier, Line(Point(rng.below(600), 500), Point(700, rng.below(1001))))
  walls = played.grove.network.walls
  for _ in 0..50 {
    ends = [walls[walls.size - 1], walls[rng.below(walls.size)]].map(
      wall => somewhere_near(wall, edit rng)
    )

    for drag in [Line(ends[0], ends[1]), Line(ends[1], ends[0])] {
      line = aim(played, :barrier, drag)
      has_run_out = line.length() >= played.barrier_left() - 2
      expect is_well_placed(line, line.from, drag.from, walls)
      expect is_well_placed(line, line.to, drag.to, walls) or has_run_out

      // Joining the ends costs little more than the two gaps.
      expect line.length() <= min(drag.length() + 2 * 26, played.barrier_left())
      expect line == Line(keep_inside(line.from), keep_inside(line.to))
    }
  }
}

test "a barrier stops at the pond, and only what's dug is paid for" {
  var played = Game(:pond, 1)
  line = aim(played, :barrier, Line(Point(240, 100), Point(240, 700)))
  played.dig_trench(:barrier, line)
  expect line == Line(Point(240, 100), Point(240, 190)) and played.barrier_left() == 1400 - 90
}

test "a barrier from inside a boulder to inside the shed runs from edge to edge" {
  var played = Game(:pond, 1)
  line = aim(played, :barrier, Line(Point(620, 130), Point(1130, 130)))
  played.dig_trench(:barrier, line)
  expect line == Line(Point(695, 130), Point(1000, 130)) and played.barrier_left() == 1400 - 305
}

test "the spade cuts up to a boulder, unless that leaves it under 25 cm" {
  var played = Game(:rockery, 1)
  from = Point(each(720, 730, 731, 740), 430)
  line = aim(played, :cut, Line(from, Point(865, 430)))
  if from.x <= 730 {
    expect played.dig_trench(:cut, line).line == Line(from, Point(755, 430))
  } else {
    expect played.dig_trench(:cut, line) fails game.Refusal.too_short
    expect played.cuts_left() == 6
  }
}

test "the spade's 1.5 m is counted from where it comes out of the pond" {
  drag = Line(Point(240, 400), Point(900, 400))
  expect aim(Game(:pond, 1), :cut, drag) == Line(Point(390, 400), Point(540, 400))
}
