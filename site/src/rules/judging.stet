// How the plan judges the chalk. Chalk is free, so if this went by a joint that the digging hasn't
// shown, the player could feel for hidden runners with it.
import ./accounts { only_adds }
import ./bands { Band }
import ./calendar { Week, weeks_to_grow }
import ./chalk { Chalk, finds, near_enough, should_find }
import ./coverage { covers_disc, is_among }
import ./game { Game, Trench, cut_radius, hole_radius }
import ./geometry { Line, Point }
import ./joints { Joint }
import ./network { Network }
import ./sights { Runner }

// With fewer centimeters of a stem than this, the plan doesn't show which way it runs.
const shortest_trace = 3

pub type Judgment = plain | good | bad

pub data Judged { mark: Line, judgment: Judgment }

spec fn hole_covers(at: Point, point: Point) -> Bool {
  Band { line: Line(at, at), reach: 48 }.includes(point)
}

spec fn cut_covers(trench: Trench, point: Point) -> Bool {
  trench.kind == :cut and Band { line: trench.line, reach: 30 }.includes(point)
}

spec fn was_dug(point: Point, game: Game, week: Week) -> Bool {
  (any hole in game.holes { hole.week <= week and hole_covers(hole.at, point) })
    or any trench in game.trenches { trench.week <= week and cut_covers(trench, point) }
}

// The joint had arrived in a peephole by this week, or was already there when a cut was dug.
spec fn was_seen(joint: Joint, game: Game, week: Week) -> Bool {
  (any hole in game.holes {
    hole.week <= week and joint.grown + 3 <= week and hole_covers(hole.at, joint.at())
  })
    or any trench in game.trenches {
      joint.grown + 3 <= trench.week <= week and cut_covers(trench, joint.at())
    }
}

// The plan draws at least 3 cm of the joint's stem, or else it was planted and has none.
spec fn is_traced(id: Int, joint: Joint, drawn: [Runner]) -> Bool {
  joint.link == :planted or drawn.filter(it => it.joint == id).sum(it => it.line.length()) >= 3
}

// The hidden joints have no part in this, and nor has the direction of a hidden stem.
spec fn is_fair(judgment: Judgment, mark: Line, game: Game, week: Week, drawn: [Runner]) -> Bool {
  is_found = any id, joint in game.grove.network.joints {
    was_seen(joint, game, week) and is_traced(id, joint, drawn) and should_find(mark, joint)
  }

  is_in_doubt = any id, joint in game.grove.network.joints {
    was_seen(joint, game, week)
      and not is_traced(id, joint, drawn)
      and joint.at().is_within(18, mark.middle())
  }

  is_all_dug = every point: Point {
    if point.is_within(18, mark.middle()) { was_dug(point, game, week) }
  }

  (judgment == :good) == (was_dug(mark.middle(), game, week) and is_found)
    and (judgment == :bad) == (is_all_dug and not is_found and not is_in_doubt)
}

// Some dug ground, and the week that the plan shows it in.
data Look { opening: Band, week: Week }

spec fn is_shown(joint: Joint, looks: [Look]) -> Bool {
  any look in looks {
    joint.grown + 3 <= look.week and look.opening.includes(joint.at())
  }
}

fn looks_by(game: Game, week: Week) -> List<Look> {
  claim every point: Point {
    is_among(point, result.map(look => look.opening)) == was_dug(point, game, week)
  }

  claim every joint: Joint { is_shown(joint, result) == was_seen(joint, game, week) }

  holes = game.holes.filter(hole => hole.week <= week)
  cuts = game.trenches.filter(trench => trench.kind == :cut and trench.week <= week)
  holes.map(hole => Look {
    opening: Band { line: Line(hole.at, hole.at), reach: hole_radius },
    week,
  }) + cuts.map(cut => Look { opening: Band { line: cut.line, reach: cut_radius }, week: cut.week })
}

fn Look.shows(self, joint: Joint) -> Bool {
  joint.grown + weeks_to_grow <= @week and @opening.covers(joint.at())
}

// A joint that the digging has shown. One that isn't traced is only a dot on the plan.
data Seen { joint: Joint, is_traced: Bool }

fn seen_in(joints: [Joint], looks: [Look], drawn: [Runner]) -> List<Seen> {
  claim every it in result {
    any id, joint in joints {
      is_shown(joint, looks) and it == Seen { joint, is_traced: is_traced(id, joint, drawn) }
    }
  }

  claim every id, joint in joints {
    not is_shown(joint, looks) or result.has(Seen { joint, is_traced: is_traced(id, joint, drawn) })
  }

  var seen = List<Seen>()
  for id, joint in joints {
    if not looks.any(look => look.shows(joint)) { continue }
    length = drawn.filter(it => it.joint == id).sum(it => it.line.length())
    seen.push(Seen { joint, is_traced: joint.link == :planted or length >= shortest_trace })
  }

  seen
}

fn judgment_of(mark: Line, seen: [Seen], dug: [Band]) -> Judgment {
  spec is_found = any it in seen { it.is_traced and should_find(mark, it.joint) }
  spec is_in_doubt = any it in seen {
    not it.is_traced and it.joint.at().is_within(18, mark.middle())
  }

  claim (result == :good) == (is_among(mark.middle(), dug) and is_found)
  claim (result == :bad)
    == (not is_found and not is_in_doubt and every point: Point {
      if point.is_within(18, mark.middle()) { is_among(point, dug) }
    })

  middle = mark.middle()
  if not dug.any(opening => opening.covers(middle)) { return :plain }
  if seen.any(it => it.is_traced and finds(mark, middle, it.joint)) { return :good }
  if seen.any(it => not it.is_traced and it.joint.at().is_within(near_enough, middle)) {
    return :plain
  }

  if covers_disc(dug, middle, near_enough) { :bad } else { :plain }
}

// `drawn` has the runners that the plan draws for this week.
pub fn judge(chalk: Chalk, game: Game, week: Week, drawn: [Runner]) -> List<Judged> {
  claim result.size == chalk.marks.size
  claim every k, mark in chalk.marks {
    result[k].mark == mark and is_fair(result[k].judgment, mark, game, week, drawn)
  }

  // The plan never praises a mark that the score would count against the player.
  claim every k, guess in chalk.guesses(game.grove.network) {
    result[k].judgment != :good or guess.is_right
  }

  looks = looks_by(game, week)
  seen = seen_in(game.grove.network.joints, looks, drawn)
  dug = looks.map(look => look.opening)
  chalk.marks.map(mark => Judged { mark, judgment: judgment_of(mark, seen, dug) })
}

// Turning a mark where it lies changes nothing, unless the plan draws the stem of a joint there.
pub proof fn turning_a_mark_tells_nothing(
  one: Judged,
  turned: Judged,
  game: Game,
  week: Week,
  drawn: [Runner],
) {
  require is_fair(one.judgment, one.mark, game, week, drawn)
  require is_fair(turned.judgment, turned.mark, game, week, drawn)
  require turned.mark.middle() == one.mark.middle()
  require every id, joint in game.grove.network.joints {
    not (joint.at().is_within(18, one.mark.middle()) and is_traced(id, joint, drawn))
  }

  claim turned.judgment == one.judgment and one.judgment != :good
}

// Only a trench or a year changes the bamboo, and neither can spoil a good guess.
pub proof fn a_good_guess_stays_good(
  mark: Line,
  before: Network,
  after: Network,
  line: Line,
  week: Week,
) {
  require after.is_cut_from(before, line, week) or only_adds(before, after)
  require any joint in before.joints { should_find(mark, joint) }
  claim any joint in after.joints { should_find(mark, joint) }
}
