// How the plan judges the chalk. Chalk is free, so if this went by a joint that the digging hasn't
// shown, the player could feel for hidden runners with it.
import ./calendar { Week, weeks_to_grow }
import ./chalk { Chalk, finds, near_enough }
import ./game { Game, cut_radius, hole_radius }
import ./geometry { Line, Point }
import ./joints { Joint }
import ./sights { Opening }

pub type Judgment = plain | good | bad

pub data Judged { mark: Line, judgment: Judgment }

// Some dug ground, and the week that the plan shows it in.
data Look { opening: Opening, week: Week }

fn looks_by(game: Game, week: Week) -> List<Look> {
  holes = game.holes.filter(hole => hole.week <= week)
  cuts = game.trenches.filter(trench => trench.kind == :cut and trench.week <= week)
  holes.map(hole => Look {
    opening: Opening { line: Line(hole.at, hole.at), reach: hole_radius },
    week,
  })
    + cuts.map(cut => Look {
      opening: Opening { line: cut.line, reach: cut_radius },
      week: cut.week,
    })
}

fn Look.shows(self, joint: Joint) -> Bool {
  joint.grown + weeks_to_grow <= @week and @opening.covers(joint.at())
}

fn is_dug(point: Point, looks: [Look]) -> Bool { looks.any(look => look.opening.covers(point)) }

// An opening is convex, so if it covers both ends of a row then it covers all that's between.
fn is_row_dug(west: Int, east: Int, y: Int, looks: [Look]) -> Bool {
  if looks.any(it => it.opening.covers(Point(west, y)) and it.opening.covers(Point(east, y))) {
    return true
  }

  half = west + (east - west) / 2
  west < east and is_row_dug(west, half, y, looks) and is_row_dug(half + 1, east, y, looks)
}

// Whether every place where a mark could find a joint has been dug. Those are at whole centimeters.
fn is_dug_all_round(middle: Point, looks: [Look]) -> Bool {
  // This only saves work.
  near = looks.filter(
    it => Opening { ..it.opening, reach: it.opening.reach + near_enough }.covers(middle)
  )
  for y in middle.y - near_enough..=middle.y + near_enough {
    var span = near_enough
    while not Point(middle.x + span, y).is_within(near_enough, middle) { span -= 1 }
    if not is_row_dug(middle.x - span, middle.x + span, y, near) { return false }
  }

  true
}

fn judgment_of(mark: Line, seen: [Joint], looks: [Look]) -> Judgment {
  middle = mark.middle()
  if not is_dug(middle, looks) { return :plain }
  if seen.any(joint => finds(mark, middle, joint)) { return :good }
  if is_dug_all_round(middle, looks) { :bad } else { :plain }
}

pub fn judge(chalk: Chalk, game: Game, week: Week) -> List<Judged> {
  looks = looks_by(game, week)
  seen = game.grove.network.joints.filter(joint => looks.any(look => look.shows(joint)))
  chalk.marks.map(mark => Judged { mark, judgment: judgment_of(mark, seen, looks) })
}
