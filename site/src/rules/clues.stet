// What the player had dug by a given week, and the joints that it had shown.
import ./bands { Band }
import ./calendar { Week }
import ./coverage { is_among }
import ./game { Game, Hole, Trench, hole_radius }
import ./geometry { Line, Point }
import ./joints { Joint }
import ./sights { Runner, Sight }

// With fewer centimeters of a stem than this, the plan doesn't show which way it runs.
const shortest_trace = 3

// It's the ground within 48 cm of a peephole, or 30 cm of a spade cut, that was dug by this week.
pub spec fn was_opened(opening: Band, game: Game, week: Week) -> Bool {
  (any hole in game.holes {
    hole.week <= week and opening == Band { line: Line(hole.at, hole.at), reach: 48 }
  })
    or any trench in game.trenches {
      trench.kind == :cut
        and trench.week <= week
        and opening == Band { line: trench.line, reach: 30 }
    }
}

spec fn hole_covers(at: Point, point: Point) -> Bool {
  Band { line: Line(at, at), reach: 48 }.includes(point)
}

spec fn cut_covers(trench: Trench, point: Point) -> Bool {
  trench.kind == :cut and Band { line: trench.line, reach: 30 }.includes(point)
}

pub spec fn was_dug(point: Point, game: Game, week: Week) -> Bool {
  (any hole in game.holes { hole.week <= week and hole_covers(hole.at, point) })
    or any trench in game.trenches { trench.week <= week and cut_covers(trench, point) }
}

// The joint had arrived in a peephole by this week, or was already there when a cut was dug.
pub spec fn was_seen(joint: Joint, game: Game, week: Week) -> Bool {
  (any hole in game.holes {
    hole.week <= week and joint.grown + 3 <= week and hole_covers(hole.at, joint.at())
  })
    or any trench in game.trenches {
      joint.grown + 3 <= trench.week <= week and cut_covers(trench, joint.at())
    }
}

// The plan draws at least 3 cm of the joint's stem, or else it was planted and has none.
pub spec fn is_traced(id: Int, joint: Joint, drawn: [Runner]) -> Bool {
  joint.link == :planted or drawn.filter(it => it.joint == id).sum(it => it.line.length()) >= 3
}

spec fn is_shown(joint: Joint, sights: [Sight]) -> Bool {
  any sight in sights {
    joint.grown + 3 <= sight.week and sight.opening.includes(joint.at())
  }
}

// A peephole stays open, so its sight is later than any cut's, whichever was dug first.
pub fn sights_by(game: Game, week: Week) -> List<Sight> {
  claim every sight in result { was_opened(sight.opening, game, week) }
  claim every point: Point {
    is_among(point, result.map(sight => sight.opening)) == was_dug(point, game, week)
  }

  claim every joint: Joint { is_shown(joint, result) == was_seen(joint, game, week) }

  sights_in_cuts(game, week) + sights_in_holes(game, week)
}

fn sights_in_cuts(game: Game, week: Week) -> List<Sight> {
  claim every sight in result {
    any trench in game.trenches { trench.week <= week and trench.sight == sight }
  }

  claim every trench in game.trenches {
    if trench.week <= week and trench.sight is some(sight) { result.has(sight) }
  }

  game.trenches.filter(trench => trench.week <= week).filter_map(trench => trench.sight)
}

spec fn is_sight_of(hole: Hole, sight: Sight, week: Week) -> Bool {
  sight.opening == Band { line: Line(hole.at, hole.at), reach: 48 } and sight.week == week
}

fn sights_in_holes(game: Game, week: Week) -> List<Sight> {
  claim every sight in result {
    any hole in game.holes { hole.week <= week and is_sight_of(hole, sight, week) }
  }

  claim every hole in game.holes {
    hole.week > week or any sight in result { is_sight_of(hole, sight, week) }
  }

  game.holes.filter(hole => hole.week <= week).map(hole => {
    Sight(game.grove.network, Band { line: Line(hole.at, hole.at), reach: hole_radius }, week)
  })
}

// What the digging has shown of a joint. A dot has too little stem to tell which way that runs.
pub type Seen = planted(at: Point) | traced(stem: Line) | dot(at: Point)

pub spec fn as_seen(id: Int, joint: Joint, drawn: [Runner]) -> Seen {
  if joint.link == :planted { return :planted(joint.at()) }
  if is_traced(id, joint, drawn) { :traced(joint.stem) } else { :dot(joint.at()) }
}

// `drawn` has the runners that were pieced together from these sights.
pub fn seen_in(joints: [Joint], sights: [Sight], drawn: [Runner]) -> List<Seen> {
  claim every it in result {
    any id, joint in joints { is_shown(joint, sights) and it == as_seen(id, joint, drawn) }
  }

  claim every id, joint in joints {
    not is_shown(joint, sights) or result.has(as_seen(id, joint, drawn))
  }

  var seen = List<Seen>()
  for id, joint in joints {
    if not sights.any(sight => sight.shows(joint)) { continue }
    length = drawn.filter(it => it.joint == id).sum(it => it.line.length())
    seen.push(
      if joint.link == :planted {
        :planted(joint.at())
      } else if length >= shortest_trace {
        :traced(joint.stem)
      } else {
        :dot(joint.at())
      }
    )
  }

  seen
}
