// All that the plan shows of a game at one date. Neither the drawing nor the judging of chalk is
// given anything else of the bamboo.
import ./bands { Band }
import ./calendar { Week }
import ./cane_marks { CaneMark, marks_in }
import ./clues { Seen, as_seen, seen_in, sights_by, was_dug, was_opened, was_seen }
import ./coverage { is_among }
import ./game { Game }
import ./geometry { Line, Point }
import ./sights { Runner, piece_together }

pub data Plan {
  cane_marks: List<CaneMark>,
  runners: List<Runner>,
  barriers: List<Line>,
  cuts: List<Line>,
  holes: List<Point>,
  crosses: List<Point>,
  openings: List<Band>,
  seen: List<Seen>,
}

// It has just the ground that had been dug by this week, and just the joints that had been seen.
pub spec fn Plan.has_clues_of(self, game: Game, week: Week) -> Bool {
  (every point: Point { is_among(point, @openings) == was_dug(point, game, week) })
    and (every it in @seen {
      any id, joint in game.grove.network.joints {
        was_seen(joint, game, week) and it == as_seen(id, joint, @runners)
      }
    })
    and every id, joint in game.grove.network.joints {
      not was_seen(joint, game, week) or @seen.has(as_seen(id, joint, @runners))
    }
}

pub fn Plan.new(game: Game, week: Week) -> Plan {
  claim every runner in result.runners {
    any opening: Band {
      was_opened(opening, game, week)
        and opening.includes(runner.line.from)
        and opening.includes(runner.line.to)
    }
  }

  claim result.cane_marks == marks_in(game.grove.network, week)
  claim result.has_clues_of(game, week)

  sights = sights_by(game, week)
  runners = piece_together(sights)
  trenches = game.trenches.filter(trench => trench.week <= week)
  Plan {
    cane_marks: marks_in(game.grove.network, week),
    runners,
    barriers: trenches.filter(trench => trench.kind == :barrier).map(trench => trench.line),
    cuts: trenches.filter(trench => trench.kind == :cut).map(trench => trench.line),
    holes: game.holes.filter(hole => hole.week <= week).map(hole => hole.at),
    crosses: trenches.flat_map(trench => trench.struck),
    // Chalk is judged a little sooner with the peepholes first.
    openings: sights.map(sight => sight.opening).reversed(),
    seen: seen_in(game.grove.network.joints, sights, runners),
  }
}
