// Turns a drag of the pointer into a trench that the rules will accept.
import ./game { Game, TrenchKind }
import ./gardens { keep_inside }
import ./geometry { Line, Point }

// The end of a barrier jumps this many centimeters to meet a wall.
const snap_reach = 24

pub fn aim(game: Game, kind: TrenchKind, drag: Line) -> Line {
  (line, reach) = (Line(keep_inside(drag.from), keep_inside(drag.to)), game.reach_of(kind))
  match kind {
    :barrier => join_to_walls(line, game.grove.network.walls, reach)
    :cut => shorten(line, reach)
  }
}

fn shorten(line: Line, reach: Int) -> Line {
  if line.length() > reach { Line(line.from, line.point_at(reach, line.length())) } else { line }
}

// Runners find any gap. Moving one end can swing the other off its wall, so the two are chosen
// together. If there's too little barrier to join both, it's joined where it begins.
fn join_to_walls(line: Line, walls: [Line], reach: Int) -> Line {
  (first, last) = (wall_near(line.from, walls), wall_near(line.to, walls))
  choices = landings(line.from, line.to, first)
    .flat_map(from => landings(line.to, from, last).map(to => Line(from, to)))
    .filter(choice => meets(choice, first) and meets(choice, last))
    .sorted_by(it => it.from.distance_squared(line.from) + it.to.distance_squared(line.to))

  choices.map(choice => shorten(choice, reach)).first_where(choice => meets(choice, first))
    else shorten(line, reach)
}

fn wall_near(end: Point, walls: [Line]) -> Line? {
  near = walls.filter(wall => wall.passes_within(snap_reach, end))
  near.min_by(wall => wall.nearest_to(end).distance_squared(end))
}

fn meets(line: Line, wall: Line?) -> Bool { wall?.touches(line) else true }

// Where an end might go to meet its wall. Rounding can leave the nearest point just short, so the
// points around it are tried too. At a glancing angle they can all miss, and the corner is needed.
fn landings(end: Point, other_end: Point, nearby: Line?) -> List<Point> {
  wall = nearby else return [end]
  nearest = wall.nearest_to(end)
  around = List.filled_by(9, k => Point(nearest.x + k % 3 - 1, nearest.y + k / 3 - 1))
  (around + [wall.nearest_to(other_end)]).map(keep_inside)
}
