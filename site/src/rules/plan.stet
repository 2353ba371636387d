// All that the plan shows of a game at one date. The drawing is given nothing else of the bamboo,
// apart from how judging.stet rates the chalk.
import ./bands { Band }
import ./calendar { Week }
import ./game { Game, hole_radius }
import ./geometry { Line, Point }
import ./marks { Mark, marks_in }
import ./sights { Runner, Sight, piece_together }

pub data Plan {
  marks: List<Mark>,
  runners: List<Runner>,
  barriers: List<Line>,
  cuts: List<Line>,
  holes: List<Point>,
  crosses: List<Point>,
}

// It's the ground within 48 cm of a peephole, or 30 cm of a spade cut, that was dug by this week.
spec fn was_opened(opening: Band, game: Game, week: Week) -> Bool {
  (any hole in game.holes {
    hole.week <= week and opening == Band { line: Line(hole.at, hole.at), reach: 48 }
  })
    or any trench in game.trenches {
      trench.kind == :cut
        and trench.week <= week
        and opening == Band { line: trench.line, reach: 30 }
    }
}

// A peephole stays open, so its sight is later than any cut's, whichever was dug first.
fn sights_by(game: Game, week: Week) -> List<Sight> {
  claim every sight in result { was_opened(sight.opening, game, week) }

  var sights = List<Sight>()
  for trench in game.trenches {
    if trench.week <= week and trench.sight is some(sight) { sights.push(sight) }
  }

  for hole in game.holes {
    opening = Band { line: Line(hole.at, hole.at), reach: hole_radius }
    if hole.week <= week { sights.push(Sight(game.grove.network, opening, week)) }
  }

  sights
}

pub fn Plan.new(game: Game, week: Week) -> Plan {
  claim every runner in result.runners {
    any opening: Band {
      was_opened(opening, game, week)
        and opening.includes(runner.line.from)
        and opening.includes(runner.line.to)
    }
  }

  claim result.marks == marks_in(game.grove.network, week)

  trenches = game.trenches.filter(trench => trench.week <= week)
  Plan {
    marks: marks_in(game.grove.network, week),
    runners: piece_together(sights_by(game, week)),
    barriers: trenches.filter(trench => trench.kind == :barrier).map(trench => trench.line),
    cuts: trenches.filter(trench => trench.kind == :cut).map(trench => trench.line),
    holes: game.holes.filter(hole => hole.week <= week).map(hole => hole.at),
    crosses: trenches.flat_map(trench => trench.struck),
  }
}
