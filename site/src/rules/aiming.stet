// Turns a drag of the pointer into the trench that it would dig.
import ./bands { Band }
import ./game { Game, TrenchKind }
import ./gardens { Garden, Obstacle, keep_inside, passage_through_garden }
import ./geometry { Line, Point }

// The end of a barrier jumps this many centimeters to meet a wall.
const snap_reach = 24

// An end this many centimeters past a fence is pulled back, so that it's easy to dig along one.
const fence_reach = 50

// No part of a trench is more than this many centimeters from its drag.
const farthest_stray = 30

// An end of a trench should be near `at`. If it has `walls`, it has to meet one of them, and may
// land `leeway` centimeters each way from the nearest point of them to do so.
data End { at: Point, walls: List<Line> = [], leeway: Int = 1 }

// A big pond's edge is nearly 3 cm into it already, so few points past that are shallow enough.
fn at_edge(obstacle: Obstacle, at: Point) -> End { End { at, walls: obstacle.sides(), leeway: 2 } }

// An end up to 50 cm past the line of a fence is pulled straight back to it. None leaves the house.
spec fn as_pulled(end: Point) -> Point {
  Point {
    x: if -50 <= end.x < 0 { 0 } else if 1300 < end.x <= 1350 { 1300 } else { end.x },
    y: if -50 <= end.y < 0 { 0 } else { end.y },
  }
}

fn pull_back(end: Point) -> Point {
  claim result == as_pulled(end)

  inside = keep_inside(end)
  Point(
    if (inside.x - end.x).abs() <= fence_reach { inside.x } else { end.x },
    if 0 < inside.y - end.y <= fence_reach { inside.y } else { end.y },
  )
}

// A drag that crosses none of the player's soil gives just the place where the tool is, which the
// rules refuse.
pub fn aim(game: Game, kind: TrenchKind, drag: Line) -> Line {
  // A trench is straight, so no part of it is farther from the drag than an end is.
  spec nearby = Band { line: Line(as_pulled(drag.from), as_pulled(drag.to)), reach: 30 }
  claim result.from == result.to or (nearby.includes(result.from) and nearby.includes(result.to))

  line = Line(pull_back(drag.from), pull_back(drag.to))
  if first_stretch(End { at: line.from }, End { at: line.to }, game.garden) is some((from, to)) {
    walls: List<Line> = if kind == :barrier { game.grove.network.walls } else { [] }
    bounds = Band { line, reach: farthest_stray }

    // An end stays where it is if its jump leaves no trench, or is what gets the trench refused.
    firsts = [from.joined_to(walls.filter(wall => not to.walls.has(wall))), from]
    lasts = [to.joined_to(walls.filter(wall => not from.walls.has(wall))), to]
    for first in firsts {
      for last in lasts {
        trench = lay(game, kind, first, last, bounds) else continue
        if is_allowed(game, kind, trench) { return trench }
        if not is_allowed(game, kind, lay(game, kind, from, to, bounds)) { return trench }
      }
    }
  }

  Line(line.to, line.to)
}

fn is_allowed(game: Game, kind: TrenchKind, trench: Line?) -> Bool {
  game.check_trench(kind, trench else return false) catch _ { return false }
  true
}

// The ends of the first stretch of the player's soil on the way from one end to the other.
fn first_stretch(from: End, to: End, garden: Garden) -> (End, End)? {
  line = Line(from.at, to.at)
  (enters, leaves) = try passage_through_garden(line)
  passages = garden.obstacles().filter_map(obstacle => (obstacle, try obstacle.passage_of(line)))
  var first = End { ..from, at: line.point_along(enters) }
  for (obstacle, (goes_in, comes_out)) in passages.sorted_by(((_, passage)) => passage.0) {
    sides = obstacle.sides()
    starts_here =
      goes_in == enters or obstacle.covers(from.at) or from.walls.any(it => sides.has(it))
    if not starts_here { return (first, at_edge(obstacle, line.point_along(goes_in))) }
    if comes_out == leaves { return none }
    first = at_edge(obstacle, line.point_along(comes_out))
  }

  (first, End { ..to, at: line.point_along(leaves) })
}

// An end that's in the soil jumps to the nearest wall, if that's within reach.
fn End.joined_to(self, walls: [Line]) -> End {
  if not @walls.is_empty() { return self }
  near = walls.filter(wall => wall.passes_within(snap_reach, @at))
  nearest = near.min_by(wall => wall.nearest_to(@at).distance_squared(@at)) else return self
  End { at: @at, walls: [nearest] }
}

// The trench between two ends, or none if there's no room for one within the bounds.
fn lay(game: Game, kind: TrenchKind, first: End, last: End, bounds: Band) -> Line? {
  claim if result is some(trench) { bounds.includes(trench.from) and bounds.includes(trench.to) }

  (garden, reach) = (game.garden, game.reach_of(kind))
  if clear_line(first, last, garden, reach, bounds) is some(trench) { return trench }

  // A jump has swung the trench into an obstacle, so it's cut short there, as a drag would be.
  swung = try lines_between(first, last).first()
  (from, to) =
    try first_stretch(End { ..first, at: swung.from }, End { ..last, at: swung.to }, garden)
  trench = try clear_line(from, to, garden, reach, bounds)
  if is_allowed(game, kind, trench) { trench } else { none }
}

// If the tool can't reach from one end to the other, the trench is joined where it begins.
fn clear_line(first: End, last: End, garden: Garden, reach: Int, bounds: Band) -> Line? {
  claim if result is some(trench) { bounds.includes(trench.from) and bounds.includes(trench.to) }

  lines_between(first, last)
    .map(choice => shorten(choice, reach))
    .filter(choice => bounds.covers(choice.from) and bounds.covers(choice.to))
    .first_where(choice => first.is_met_by(choice) and not garden.obstructs(choice))
}

// Runners find any gap. Moving one end can swing the other off its wall, so the two are chosen
// together. The best choice comes first.
fn lines_between(first: End, last: End) -> List<Line> {
  choices = first.landings(last.at)
    .flat_map(from => last.landings(from).map(to => Line(from, to)))
    .filter(choice => first.is_met_by(choice) and last.is_met_by(choice))
    .sorted_by(it => it.from.distance_squared(first.at) + it.to.distance_squared(last.at))

  // A wall's corner may be meters along the drag, so it's used only if nothing nearer meets it.
  near = choices.filter(it => first.is_near(it.from) and last.is_near(it.to))
  if near.is_empty() { choices } else { near }
}

fn shorten(line: Line, reach: Int) -> Line {
  if line.length() > reach { Line(line.from, line.point_at(reach, line.length())) } else { line }
}

fn End.is_near(self, landing: Point) -> Bool { landing.is_within(farthest_stray, @at) }

fn End.is_met_by(self, line: Line) -> Bool {
  @walls.is_empty() or @walls.any(wall => wall.touches(line))
}

// Where an end might go to meet its wall. Rounding can leave the nearest point just short, so the
// points around it are tried too. At a glancing angle they can all miss, and the corner is needed.
fn End.landings(self, other_end: Point) -> List<Point> {
  wall = @walls.min_by(it => it.nearest_to(@at).distance_squared(@at)) else return [@at]
  (nearest, across) = (wall.nearest_to(@at), 2 * @leeway + 1)
  around = List.filled_by(across * across, k => {
    Point(nearest.x + k % across - @leeway, nearest.y + k / across - @leeway)
  })

  (around + [wall.nearest_to(other_end)]).map(keep_inside)
}
