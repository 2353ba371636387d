// Turns a drag of the pointer into a trench that the rules will accept.
import ./game { Game, TrenchKind }
import ./gardens { keep_inside }
import ./geometry { Line, Point }

// The end of a barrier jumps this many centimeters to meet a wall.
const snap_reach = 24

pub fn aim(game: Game, kind: TrenchKind, drag: Line) -> Line {
  var line = Line(keep_inside(drag.from), keep_inside(drag.to))
  if kind == :barrier {
    line.from = snap(line.from, line.to, game.grove.network.walls)
    line.to = snap(line.to, line.from, game.grove.network.walls)
  }

  reach = game.reach_of(kind)
  if line.length() > reach { line.to = line.point_at(reach, line.length()) }
  line
}

// Runners find any gap. Rounding can leave the nearest point just short of the wall, so this tries
// the points around it too.
fn snap(end: Point, other_end: Point, walls: [Line]) -> Point {
  wall = walls.min_by(it => it.nearest_to(end).distance_squared(end)) else return end
  if not wall.passes_within(snap_reach, end) { return end }

  nearest = wall.nearest_to(end)
  for east in [0, -1, 1] {
    for south in [0, -1, 1] {
      snapped = keep_inside(Point(nearest.x + east, nearest.y + south))
      if wall.touches(Line(other_end, snapped)) { return snapped }
    }
  }

  end
}
