// All that the plan shows of a game at one date. The drawing is given nothing else of the bamboo.
import ./calendar { Week }
import ./game { Game, hole_radius }
import ./geometry { Line, Point }
import ./marks { Mark, marks_in }
import ./sights { Opening, Runner, Sight, piece_together }

pub data Plan {
  marks: List<Mark>,
  runners: List<Runner>,
  barriers: List<Line>,
  cuts: List<Line>,
  holes: List<Point>,
  crosses: List<Point>,
}

pub fn Plan.new(game: Game, week: Week) -> Plan {
  trenches = game.trenches.filter(trench => trench.week <= week)
  holes = game.holes.filter(hole => hole.week <= week).map(hole => hole.at)

  // A peephole stays open, so its sight is later than any cut's, whichever was dug first.
  sights = trenches.filter_map(trench => trench.sight) + holes.map(at => {
    Sight(game.grove.network, Opening { line: Line(at, at), reach: hole_radius }, week)
  })

  Plan {
    marks: marks_in(game.grove.network, week),
    runners: piece_together(sights),
    barriers: trenches.filter(trench => trench.kind == :barrier).map(trench => trench.line),
    cuts: trenches.filter(trench => trench.kind == :cut).map(trench => trench.line),
    holes,
    crosses: trenches.flat_map(trench => trench.struck),
  }
}
