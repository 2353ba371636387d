// The ends of a trench, and where they go to meet a wall.
import ./gardens { Garden, Obstacle, keep_inside, passage_through_garden }
import ./geometry { Line, Point }

// The end of a barrier jumps this many centimeters to meet a wall.
const snap_reach = 24

// No part of a trench is more than this many centimeters from its drag.
pub const farthest_stray = 30

// An end of a trench should be near `at`. If it has `walls`, it has to meet one of them, and may
// land `leeway` centimeters each way from the nearest point of them to do so.
pub data End { at: Point, walls: List<Line> = [], leeway: Int = 1 }

// A big pond's edge is nearly 3 cm into it already, so few points past that are shallow enough.
fn at_edge(obstacle: Obstacle, at: Point) -> End { End { at, walls: obstacle.sides(), leeway: 2 } }

// The ends of the first stretch of the player's soil on the way from one end to the other.
pub fn first_stretch(from: End, to: End, garden: Garden) -> (End, End)? {
  line = Line(from.at, to.at)
  (enters, leaves) = try passage_through_garden(line)
  passages = garden.obstacles().filter_map(obstacle => (obstacle, try obstacle.passage_of(line)))
  var first = End { ..from, at: line.point_along(enters) }
  for (obstacle, (goes_in, comes_out)) in passages.sorted_by(((_, passage)) => passage.0) {
    sides = obstacle.sides()
    starts_here =
      goes_in == enters or obstacle.covers(from.at) or from.walls.any(it => sides.has(it))
    if not starts_here { return (first, at_edge(obstacle, line.point_along(goes_in))) }
    if comes_out == leaves { return none }
    first = at_edge(obstacle, line.point_along(comes_out))
  }

  (first, End { ..to, at: line.point_along(leaves) })
}

// An end that's in the soil jumps to the nearest wall, if that's within reach.
pub fn End.joined_to(self, walls: [Line]) -> End {
  if not @walls.is_empty() { return self }
  near = walls.filter(wall => wall.passes_within(snap_reach, @at))
  nearest = near.min_by(wall => wall.nearest_to(@at).distance_squared(@at)) else return self
  End { at: @at, walls: [nearest] }
}

// Runners find any gap. Moving one end can swing the other off its wall, so the two are chosen
// together. The best choice comes first.
pub fn lines_between(first: End, last: End) -> List<Line> {
  choices = first.landings(last.at)
    .flat_map(from => last.landings(from).map(to => Line(from, to)))
    .filter(choice => first.is_met_by(choice) and last.is_met_by(choice))
    .sorted_by(it => it.from.distance_squared(first.at) + it.to.distance_squared(last.at))

  // A wall's corner may be meters along the drag, so it's used only if nothing nearer meets it.
  near = choices.filter(it => first.is_near(it.from) and last.is_near(it.to))
  if near.is_empty() { choices } else { near }
}

fn End.is_near(self, landing: Point) -> Bool { landing.is_within(farthest_stray, @at) }

pub fn End.is_met_by(self, line: Line) -> Bool {
  @walls.is_empty() or @walls.any(wall => wall.touches(line))
}

// Where an end might go to meet its wall. Rounding can leave the nearest point just short, so the
// points around it are tried too. At a glancing angle they can all miss, and the corner is needed.
fn End.landings(self, other_end: Point) -> List<Point> {
  wall = @walls.min_by(it => it.nearest_to(@at).distance_squared(@at)) else return [@at]
  (nearest, across) = (wall.nearest_to(@at), 2 * @leeway + 1)
  around = List.filled_by(across * across, k => {
    Point(nearest.x + k % across - @leeway, nearest.y + k / across - @leeway)
  })

  (around + [wall.nearest_to(other_end)]).map(keep_inside)
}
