// Turns a drag of the pointer into the trench that it would dig.
//
// The drag is pulled back to the fences, and cut down to its first stretch of soil. Then these are
// tried in order, and the first that gives a trench is used:
//
// 1. Both ends of a barrier jump to any wall that's near, then only the first, then only the last,
//    and then neither (`best_trench`).
// 2. For each of those, the trench runs from end to end (`lay_whole`), or else stops at an obstacle
//    that's in the way (`lay_cut_short`).
// 3. Either way, the ends meet their walls close by, or else at a wall's corner (`lines_between`).
//    The line that moves them least comes first, and it stops short if the tool can't reach.
import ./bands { Band }
import ./ends { End, farthest_stray, first_stretch, lines_between }
import ./game { Game, Refusal, TrenchKind, shortest_trench }
import ./gardens { depth, keep_inside, neighbor_at }
import ./geometry { Line, Point }

// An end this many centimeters past a fence is pulled back, so that it's easy to dig along one.
const fence_reach = 50

// The rules may still refuse a trench. If there's none to dig, the tool is only shown at a point.
pub type Aim = along(trench: Line) | nowhere(at: Point, reason: Refusal)

// Fails with the reason if there's none.
pub fn Aim.trench(self) -> Line {
  match self {
    :along(trench) => trench
    :nowhere(_, reason) => fail reason
  }
}

// What's drawn until the player lets go.
pub fn Aim.outline(self) -> Line {
  match self {
    :along(trench) => trench
    :nowhere(at, _) => Line(at, at)
  }
}

// An end up to 50 cm past the line of a fence is pulled straight back to it. None leaves the house.
spec fn as_pulled(end: Point) -> Point {
  Point {
    x: if -50 <= end.x < 0 { 0 } else if 1300 < end.x <= 1350 { 1300 } else { end.x },
    y: if -50 <= end.y < 0 { 0 } else { end.y },
  }
}

fn pull_back(end: Point) -> Point {
  claim result == as_pulled(end)

  inside = keep_inside(end)
  Point(
    if (inside.x - end.x).abs() <= fence_reach { inside.x } else { end.x },
    if 0 < inside.y - end.y <= fence_reach { inside.y } else { end.y },
  )
}

pub fn aim(game: Game, kind: TrenchKind, drag: Line) -> Aim {
  // A trench is straight, so no part of it is farther from the drag than an end is.
  spec nearby = Band { line: Line(as_pulled(drag.from), as_pulled(drag.to)), reach: 30 }
  claim if result is :along(trench) { nearby.includes(trench.from) and nearby.includes(trench.to) }

  line = Line(pull_back(drag.from), pull_back(drag.to))
  match best_trench(game, kind, Band { line, reach: farthest_stray }) {
    some(trench) => :along(trench)
    none => :nowhere(line.to, reason_for_none(game, kind, line.to))
  }
}

// This goes by where the tool is. The house stops a trench as an obstacle does.
fn reason_for_none(game: Game, kind: TrenchKind, at: Point) -> Refusal {
  if game.is_over() { return :game_over }
  if at.y > depth or game.garden.obstacles().any(it => it.covers(at)) { return :hard_ground }
  if neighbor_at(at) is not none { return :not_your_garden }
  if game.reach_of(kind) < shortest_trench { :none_left } else { :too_short }
}

spec fn keeps_to(bounds: Band, trench: Line?) -> Bool {
  if trench is some(line) { bounds.includes(line.from) and bounds.includes(line.to) } else { true }
}

// `bounds` is the ground that's near enough to the drag.
fn best_trench(game: Game, kind: TrenchKind, bounds: Band) -> Line? {
  claim keeps_to(bounds, result)

  (from, to) =
    try first_stretch(End { at: bounds.line.from }, End { at: bounds.line.to }, game.garden)
  walls: List<Line> = if kind == :barrier { game.grove.network.walls } else { [] }
  jumped_from = from.joined_to(walls.filter(wall => not to.walls.has(wall)))
  jumped_to = to.joined_to(walls.filter(wall => not from.walls.has(wall)))
  for (first, last) in [
    (jumped_from, jumped_to),
    (jumped_from, to),
    (from, jumped_to),
    (from, to),
  ] {
    trench = lay(game, kind, first, last, bounds) else continue

    // A drag that's refused even without its jumps keeps them, so a mere press buries nothing.
    is_spoiled_by_jump = not is_allowed(game, kind, trench)
      and is_allowed(game, kind, lay(game, kind, from, to, bounds))
    if not is_spoiled_by_jump { return trench }
  }

  none
}

fn is_allowed(game: Game, kind: TrenchKind, trench: Line?) -> Bool {
  game.check_trench(kind, trench else return false) catch _ { return false }
  true
}

// The trench between two ends, or none if there's no room for one within the bounds.
fn lay(game: Game, kind: TrenchKind, first: End, last: End, bounds: Band) -> Line? {
  claim keeps_to(bounds, result)

  lay_whole(game, kind, first, last, bounds) else lay_cut_short(game, kind, first, last, bounds)
}

// If the tool can't reach from one end to the other, the trench is joined where it begins.
fn lay_whole(game: Game, kind: TrenchKind, first: End, last: End, bounds: Band) -> Line? {
  claim keeps_to(bounds, result)

  reach = game.reach_of(kind)
  for line in lines_between(first, last) {
    trench = shorten(line, reach)
    if not (bounds.covers(trench.from) and bounds.covers(trench.to)) { continue }
    if first.is_met_by(trench) and not game.garden.obstructs(trench) { return trench }
  }

  none
}

// A jump has swung the trench into an obstacle, so it's cut short there, as a drag would be.
fn lay_cut_short(game: Game, kind: TrenchKind, first: End, last: End, bounds: Band) -> Line? {
  claim keeps_to(bounds, result)

  swung = try lines_between(first, last).first()
  (from, to) =
    try first_stretch(End { ..first, at: swung.from }, End { ..last, at: swung.to }, game.garden)
  trench = lay_whole(game, kind, from, to, bounds)
  if is_allowed(game, kind, trench) { trench } else { none }
}

fn shorten(line: Line, reach: Int) -> Line {
  if line.length() > reach { Line(line.from, line.point_at(reach, line.length())) } else { line }
}
