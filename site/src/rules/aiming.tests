import random
import ./gardens { Garden, Obstacle }
import ./samples { idle_to_the_end }
import ./slow_models { distance }

// What the player is told on letting go, if nothing is dug.
fn refusal_of(played: Game, kind: TrenchKind, drag: Line) -> Refusal? {
  played.check_trench(kind, aim(played, kind, drag).trench()) catch refusal { return refusal }
  none
}

type Wild = Int where -13_000 <= it <= 13_000

test "any drag gives a trench that's in the garden and within reach, or else just a point" (
  kind: TrenchKind,
  ends: (Wild, Wild, Wild, Wild),
) {
  played = Game(:rockery, 1)
  line = aim(played, kind, Line(Point(ends.0, ends.1), Point(ends.2, ends.3))).outline()
  expect line.from == line.to or line == Line(keep_inside(line.from), keep_inside(line.to))
  expect line.length() <= played.reach_of(kind)
}

test "a long drag makes the longest cut, from where it began" {
  drag = Line(Point(500, 500), Point(900, 500))
  expect aim(Game(:pond, 1), :cut, drag).trench() == Line(Point(500, 500), Point(650, 500))
}

test "a barrier that stops just short of the pond is joined to it" {
  played = Game(:pond, 1)
  drag = Line(Point(600, 400), Point(398, each(340..460)))
  expect not played.grove.network.walls.any(wall => wall.touches(drag))
  line = aim(played, :barrier, drag).trench()
  expect played.grove.network.walls.any(wall => wall.touches(line))
}

test "a barrier goes on from the end of the last one" {
  var played = Game(:pond, 1)
  played.dig_trench(:barrier, Line(Point(500, 300), Point(700, 300)))
  expect aim(played, :barrier, Line(Point(712, 309), Point(900, 350))).trench().from
    == Point(700, 300)
}

test "a barrier that sets off at a glancing angle from a boulder is joined to it" {
  played = Game(:pond, 1)
  drag = Line(Point(1202, 628), Point(1233, 985))
  boulder = played.grove.network.walls.filter(wall => wall.passes_within(24, drag.from))
  expect boulder.any(side => side.touches(aim(played, :barrier, drag).trench()))
}

test "a barrier from the house to beside the pond follows its drag, and ends on the pond's edge" {
  var played = Game(:lawn, 1)
  drag = Line(Point(470, 1000), Point(1180, 290))
  line = played.dig_trench(:barrier, aim(played, :barrier, drag).trench()).line
  expect line.from.is_within(30, drag.from) and drag.passes_within(30, line.to)
  expect stops_at_edge(line, line.to, :lawn) and line.to.is_within(130, Point(1040, 260))
}

test "a barrier from beside a boulder follows its drag to the shed" {
  var played = Game(:pond, 1)
  drag = Line(Point(1050, 641), Point(1275, 101))
  line = played.dig_trench(:barrier, aim(played, :barrier, drag).trench()).line
  expect drag.passes_within(30, line.from) and stops_at_edge(line, line.from, :pond)
  expect line.to.y == 260 and line.to.is_within(3, Point(1209, 260))
}

test "a barrier from beside an earlier one joins it there, and not at its other end" {
  var played = Game(:lawn, 1)
  earlier = aim(played, :barrier, Line(Point(604, 608), Point(775, 745))).trench()
  played.dig_trench(:barrier, earlier)
  drag = Line(Point(588, 599), Point(1162, 329))
  line = played.dig_trench(:barrier, aim(played, :barrier, drag).trench()).line
  expect line.from.is_within(30, drag.from) and line.touches(earlier)
}

test "a barrier doesn't jump along an earlier one that runs beside its drag" {
  var played = Game(:lawn, 1)
  played.dig_trench(:barrier, Line(Point(1148, 318), Point(936, 450)))
  drag = Line(Point(1140, 336), Point(600, 569))
  expect aim(played, :barrier, drag).trench() == drag
}

test "a drag that's all in the soil beside a pond is buried" {
  (garden, drag) = each(
    (Garden.lawn, Line(Point(1024, 149), Point(932, 186))),
    (Garden.pond, Line(Point(164, 584), Point(89, 502))),
  )

  var played = Game(garden, 1)
  line = played.dig_trench(:barrier, aim(played, :barrier, drag).trench()).line
  expect line.from.is_within(30, drag.from) and drag.passes_within(30, line.to)
}

test "a barrier stops where its drag leaves the garden" {
  var played = Game(:pond, 1)
  line = aim(played, :barrier, Line(Point(300, 100), Point(1200, -200))).trench()
  played.dig_trench(:barrier, line)
  expect line == Line(Point(300, 100), Point(600, 0)) and played.barrier_left() == 1400 - 316
}

test "an end up to 50 cm past a fence is pulled back to it, and no other" {
  (near, far, under) = each(
    (Line(Point(-40, 100), Point(-50, 900)), Point(-51, 900), Line(Point(0, 100), Point(0, 900))),
    (Line(Point(100, -1), Point(900, -50)), Point(900, -51), Line(Point(100, 0), Point(900, 0))),
    (
      Line(Point(1340, 100), Point(1350, 900)),
      Point(1351, 900),
      Line(Point(1300, 100), Point(1300, 900)),
    ),
  )

  played = Game(:pond, 1)
  expect aim(played, :barrier, near).trench() == under
  expect refusal_of(played, :barrier, Line(near.from, far)) is not none
}

test "a drag along a fence may overshoot onto the house and past the corner" {
  line = aim(Game(:pond, 1), :barrier, Line(Point(-30, 1080), Point(-20, -200))).trench()
  expect line == Line(Point(0, 1000), Point(0, 0))
}

test "a drag with no soil gives no trench, and its reason goes by where the tool is" {
  (from, at, reason) = each(
    (Point(700, 1080), Point(1000, 1080), Refusal.hard_ground),
    (Point(-180, 900), Point(-180, 1080), Refusal.hard_ground),
    (Point(200, 400), Point(300, 400), Refusal.hard_ground),
    (Point(-180, 1080), Point(-180, 900), Refusal.not_your_garden),
    (Point(-180, 500), Point(0, 500), Refusal.too_short),
  )

  var played = Game(:pond, 1)
  expect aim(played, :cut, Line(from, at)) == :nowhere(at, reason)

  for _ in 0..6 {
    played.dig_trench(:cut, Line(Point(100, 20), Point(200, 20)))
  }

  expect refusal_of(played, :cut, Line(from, at))
    == if reason == :too_short { Refusal.none_left } else { reason }

  idle_to_the_end(edit played)
  expect refusal_of(played, :cut, Line(from, at)) == Refusal.game_over
}

fn anywhere(edit rng: random.Rng) -> Point { Point(rng.below(1301), rng.below(1001)) }

fn somewhere_near(wall: Line, edit rng: random.Rng) -> Point {
  on_wall = wall.nearest_to(anywhere(edit rng))
  keep_inside(Point(on_wall.x + rng.between(-30, 30), on_wall.y + rng.between(-30, 30)))
}

// An end with no wall within 24 cm stays where it was put, and any other is joined to such a wall.
fn is_well_placed(line: Line, end: Point, put: Point, walls: [Line]) -> Bool {
  near = walls.filter(wall => wall.passes_within(24, put))
  if near.is_empty() { end == put } else { near.any(wall => wall.touches(line)) }
}

fn jump(end: Point, walls: [Line]) -> Point {
  near = walls.map(wall => wall.nearest_to(end)).filter(point => point.is_within(24, end))
  near.min_by(point => point.distance_squared(end)) else end
}

fn is_cut_short(line: Line, garden: Garden) -> Bool {
  (first, last) = first_soil(line, garden) else return true
  (1.0 - last.part + first.part) * true_length(line) > 2.0
}

fn stops_at_edge(line: Line, end: Point, garden: Garden) -> Bool {
  garden.obstacles().map(obstacle => walls_round(obstacle, garden)).any(walls => {
    walls.any(wall => wall.passes_within(4, end)) and walls.any(wall => wall.touches(line))
  })
}

test "a barrier leaves no gap at a wall near either end, at any angle, while it lasts" (seed: u32) {
  var rng = random.new(seed)
  var played = Game(Garden.all[rng.below(Garden.all.size)], 1)
  earlier = Line(Point(rng.below(600), 500), Point(700, rng.below(1001)))
  played.dig_trench(:barrier, earlier, is_new: false)
  (garden, walls) = (played.garden, played.grove.network.walls)
  for _ in 0..50 {
    ends = [walls[walls.size - 1], walls[rng.below(walls.size)]].map(
      wall => somewhere_near(wall, edit rng)
    )

    for drag in [Line(ends[0], ends[1]), Line(ends[1], ends[0])] {
      line = aim(played, :barrier, drag).outline()

      // Joining the ends costs little more than the two gaps.
      expect line.length() <= min(drag.length() + 2 * 26, played.barrier_left())
      expect line == Line(keep_inside(line.from), keep_inside(line.to))

      (first, last) = first_soil(drag, garden) else continue
      has_run_out = line.length() >= played.barrier_left() - 2
      is_obstructed = not (first.walls + last.walls).is_empty()
        or is_cut_short(Line(jump(drag.from, walls), jump(drag.to, walls)), garden)

      for (limit, end, put) in [(first, line.from, drag.from), (last, line.to, drag.to)] {
        if end == line.to and has_run_out { continue }
        if not limit.walls.is_empty() {
          expect stops_at_edge(line, end, garden)
        } else if not is_well_placed(line, end, put, walls) {
          expect is_obstructed and (stops_at_edge(line, end, garden) or end == put)
        }
      }
    }
  }
}

test "a barrier stops at the pond, and only what's dug is paid for" {
  var played = Game(:pond, 1)
  line = aim(played, :barrier, Line(Point(240, 100), Point(240, 700))).trench()
  played.dig_trench(:barrier, line)
  expect line == Line(Point(240, 100), Point(240, 190)) and played.barrier_left() == 1400 - 90
}

test "a barrier from inside a boulder to inside the shed runs from edge to edge" {
  var played = Game(:pond, 1)
  line = aim(played, :barrier, Line(Point(620, 130), Point(1130, 130))).trench()
  played.dig_trench(:barrier, line)
  expect line == Line(Point(695, 130), Point(1000, 130)) and played.barrier_left() == 1400 - 305
}

test "the spade cuts up to a boulder, unless that leaves it under 25 cm" {
  var played = Game(:rockery, 1)
  from = Point(each(720, 730, 731, 740), 430)
  line = aim(played, :cut, Line(from, Point(865, 430))).trench()
  if from.x <= 730 {
    expect played.dig_trench(:cut, line).line == Line(from, Point(755, 430))
  } else {
    expect played.dig_trench(:cut, line) fails game.Refusal.too_short
    expect played.cuts_left() == 6
  }
}

test "the spade's 1.5 m is counted from where it comes out of the pond" {
  drag = Line(Point(240, 400), Point(900, 400))
  expect aim(Game(:pond, 1), :cut, drag).trench() == Line(Point(390, 400), Point(540, 400))
}

test "a barrier that's moved round a boulder to join it still runs as far as it can" {
  played = Game(:rockery, 1)
  line = aim(played, :barrier, Line(Point(1164, 543), Point(0, 524))).trench()
  expect stops_at_edge(line, line.from, :rockery) and line.length() >= 1098
}

test "no runner gets out of a ring of barriers dragged from obstacle to obstacle" (seed: u32) {
  var rng = random.new(seed), played = Game(:pond, seed)
  posts = [
    (240, 860), (240, 560), (330, 300), (600, 130), (1100, 170), (1130, 640), (1130, 1040),
  ].map(((x, y)) => Point(x + rng.between(-15, 15), y + rng.between(-15, 15)))

  for k in [0, 2, 3, 4, 5] {
    drag = if rng.chance(0.5) { Line(posts[k], posts[k + 1]) } else { Line(posts[k + 1], posts[k]) }
    played.dig_trench(:barrier, aim(played, :barrier, drag).trench())
  }

  idle_to_the_end(edit played)
  expect played.grove.network.joints.all(joint => 220 < joint.at().x < 1150 and joint.at().y > 110)
}

// What follows is a slow model of the soil along a line, in which places needn't be whole.
fn true_length(line: Line) -> F64 { F64(line.from.distance_squared(line.to)).sqrt() }

fn place_along(line: Line, part: F64) -> (F64, F64) {
  (from, to) = (line.from, line.to)
  (F64(from.x) + F64(to.x - from.x) * part, F64(from.y) + F64(to.y - from.y) * part)
}

fn is_beside(end: Point, place: (F64, F64)) -> Bool {
  (F64(end.x) - place.0).hypot(F64(end.y) - place.1) <= 3.0
}

fn is_in(obstacle: Obstacle, x: F64, y: F64) -> Bool {
  east = (x - F64(obstacle.center.x)).abs() / F64(obstacle.half_width)
  south = (y - F64(obstacle.center.y)).abs() / F64(obstacle.half_depth)
  if obstacle.kind is :pond | :boulder { east.hypot(south) < 1.0 } else { max(east, south) < 1.0 }
}

// A place is more than 3 cm in if the whole of a ring of that radius is.
fn goes_deep(line: Line, obstacle: Obstacle) -> Bool {
  steps = line.length() / 2 + 1
  List.filled_by(steps + 1, k => place_along(line, F64(k) / F64(steps))).any(((x, y)) => {
    is_in(obstacle, x, y) and List.filled_by(63, k => F64(k) / 10.0).all(angle => {
      is_in(obstacle, x + 3.01 * angle.cos(), y + 3.01 * angle.sin())
    })
  })
}

fn walls_round(obstacle: Obstacle, garden: Garden) -> List<Line> {
  garden.walls().filter(wall => {
    (wall.from.x - obstacle.center.x).abs() <= obstacle.half_width
      and (wall.from.y - obstacle.center.y).abs() <= obstacle.half_depth
  })
}

fn right_of(wall: Line, place: (F64, F64)) -> F64 {
  F64(wall.to.x - wall.from.x) * (place.1 - F64(wall.from.y))
    - F64(wall.to.y - wall.from.y) * (place.0 - F64(wall.from.x))
}

// An end of a stretch is some part of the way along a drag, at an obstacle that has these walls.
data Limit { part: F64, walls: List<Line> = [] }

// A pond or a boulder bulges a little past its walls, and a drag may start in that rim.
fn holds(obstacle: Obstacle, end: Point) -> Bool { is_in(obstacle, F64(end.x), F64(end.y)) }

// If a place is outside the garden, this has the walls between them. A fence isn't a wall.
fn walls_beyond(place: (F64, F64), garden: Garden) -> List<Line>? {
  if place.1 > 1000.0 { return garden.walls()[..1] }
  if 0.0 <= place.0 <= 1300.0 and place.1 >= 0.0 { none } else { some([]) }
}

// This parts the drag where it's in line with a wall or a fence, and looks at the middle of each
// part.
fn first_soil(drag: Line, garden: Garden) -> (Limit, Limit)? {
  if garden.obstacles().any(it => holds(it, drag.from) and holds(it, drag.to)) { return none }
  outlines = garden.obstacles().map(obstacle => (obstacle, walls_round(obstacle, garden)))
  var parts: List<F64> = [0.0, 1.0]
  for wall in garden.walls() + gardens.fences {
    (a, b) = (right_of(wall, place_along(drag, 0.0)), right_of(wall, place_along(drag, 1.0)))
    if a * b < 0.0 { parts.push(a / (a - b)) }
  }

  parts.sort_with((a, b) => a < b)
  var start: Limit? = none
  var left: List<Line> = []
  for k in 1..parts.size {
    // A patio's south side is in line with the house, and there's no soil between them.
    if parts[k - 1] == parts[k] { continue }
    middle = place_along(drag, (parts[k - 1] + parts[k]) / 2.0)
    inside = outlines.first_where(it => it.1.all(wall => right_of(wall, middle) > 1e-7))
    if walls_beyond(middle, garden) is some(walls) {
      if start is some(first) { return (first, Limit { part: parts[k - 1], walls }) }
      left = walls
    } else if inside is some((obstacle, walls)) {
      if start is some(first) and not holds(obstacle, drag.from) {
        return (first, Limit { part: parts[k - 1], walls })
      }

      (start, left) = (none, walls)
    } else if start is none {
      start = Limit { part: parts[k - 1], walls: left }
    }
  }

  (try start, Limit { part: 1.0 })
}

// Most of these begin or end at an obstacle's edge, and many only graze it.
fn drag_in(garden: Garden, edit rng: random.Rng) -> Line {
  walls = garden.walls()
  first = rng.below(walls.size)
  second = if rng.chance(0.4) { (first + rng.below(3)) % walls.size } else { rng.below(walls.size) }
  ends = [walls[first], walls[second]].map(wall => if rng.chance(0.3) {
    anywhere(edit rng)
  } else {
    somewhere_near(wall, edit rng)
  })

  Line(ends[0], ends[1])
}

// Each end is in the garden, or near its boundary on either side, or far outside.
fn drag_anywhere(garden: Garden, edit rng: random.Rng) -> Line {
  inside = drag_in(garden, edit rng)
  ends = [inside.from, inside.to].map(end => {
    past = [rng.between(-20, 70), rng.between(0, 400)][rng.below(2)]
    x = [end.x, end.x, -past, 1300 + past][rng.below(4)]
    Point(x, [end.y, end.y, -rng.between(-20, 90), 1000 + past][rng.below(4)])
  })

  Line(ends[0], ends[1])
}

fn pulled_to_fence(end: Point) -> Point {
  x = if -50 <= end.x <= 1350 { end.x.clamp(0, 1300) } else { end.x }
  Point(x, if end.y >= -50 { max(end.y, 0) } else { end.y })
}

test "no drag gives a trench that's more than 3 cm into an obstacle" (seed: u32, kind: TrenchKind) {
  var rng = random.new(seed)
  played = Game(Garden.all[rng.below(Garden.all.size)], 1)
  for _ in 0..30 {
    line = aim(played, kind, drag_in(played.garden, edit rng)).outline()
    played.check_trench(kind, line) catch _ { continue }
    expect not played.garden.obstacles().any(obstacle => goes_deep(line, obstacle))
  }
}

test "a drag digs its first stretch of soil, and meets the edges" (seed: u32, kind: TrenchKind) {
  var rng = random.new(seed)
  played = Game(Garden.all[rng.below(Garden.all.size)], 1)
  for k in 0..100 {
    raw = if k < 50 {
      drag_in(played.garden, edit rng)
    } else {
      drag_anywhere(played.garden, edit rng)
    }

    line = aim(played, kind, raw).outline()
    drag = Line(pulled_to_fence(raw.from), pulled_to_fence(raw.to))
    (first, last) = first_soil(drag, played.garden) else {
      expect refusal_of(played, kind, raw) is not none
      continue
    }

    // An end of a barrier that's in the soil may jump to a wall, as another test checks.
    may_jump = [first, last].any(limit => {
      end = drag.point_along(limit.part)
      limit.walls.is_empty() and played.garden.walls().any(wall => wall.passes_within(24, end))
    })

    if kind == :barrier and may_jump { continue }
    soil = (last.part - first.part) * true_length(drag)
    if soil < 22.0 { expect refusal_of(played, kind, raw) is not none }
    if soil < 28.0 { continue }

    expect refusal_of(played, kind, raw) is none
    for (limit, end) in [(first, line.from), (last, line.to)] {
      if end == line.to and soil > F64(played.reach_of(kind) - 3) {
        expect line.length() >= played.reach_of(kind) - 6
      } else {
        expect is_beside(end, place_along(drag, limit.part))
        expect limit.walls.is_empty() or limit.walls.any(wall => wall.touches(line))
      }
    }
  }
}

// This has a few short barriers, which are walls to jump to.
fn game_with_barriers(edit rng: random.Rng) -> Game {
  var played = Game(Garden.all[rng.below(Garden.all.size)], 1)
  for _ in 0..3 {
    line = shorten(drag_in(played.garden, edit rng), 250)
    _ = played.dig_trench(:barrier, line) catch _ { continue }
  }

  played
}

test "whatever walls are near, a barrier follows its drag and isn't refused for a jump" (
  seed: u32,
) {
  var rng = random.new(seed)
  played = game_with_barriers(edit rng)
  walls = played.grove.network.walls
  for _ in 0..100 {
    near = drag_in(played.garden, edit rng)
    barrier = somewhere_near(walls[walls.size - 1], edit rng)
    drag = [near, Line(barrier, near.to), Line(near.from, barrier)][rng.below(3)]
    (first, last) = first_soil(drag, played.garden) else continue
    if (last.part - first.part) * true_length(drag) < 28.0 { continue }

    line = aim(played, :barrier, drag).trench()
    expect played.check_trench(:barrier, line) succeeds
    expect [line.from, line.to].all(end => distance(drag, end) <= 30.0)
  }
}

test "a press with no drag buries nothing, however near a wall" (seed: u32) {
  var rng = random.new(seed)
  played = game_with_barriers(edit rng)
  for wall in played.grove.network.walls {
    at = somewhere_near(wall, edit rng)
    expect refusal_of(played, :barrier, Line(at, at)) is not none
  }
}
