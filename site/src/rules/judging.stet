// How the plan judges the chalk. Chalk is free, so if this went by a joint that the digging hasn't
// shown, the player could feel for hidden runners with it.
import ./accounts { only_adds }
import ./calendar { Week }
import ./chalk { Chalk, are_aligned, near_enough, should_find }
import ./clues { Seen, as_seen, is_traced, was_dug, was_seen }
import ./coverage { covers_disc, is_among }
import ./game { Game }
import ./geometry { Line, Point }
import ./network { Network }
import ./plan { Plan }
import ./sights { Runner }

pub type Judgment = plain | good | bad

pub data Judged { mark: Line, judgment: Judgment }

// The hidden joints have no part in this, and nor has the direction of a hidden stem.
spec fn is_fair(judgment: Judgment, mark: Line, game: Game, week: Week, drawn: [Runner]) -> Bool {
  is_found = any id, joint in game.grove.network.joints {
    was_seen(joint, game, week) and is_traced(id, joint, drawn) and should_find(mark, joint)
  }

  is_in_doubt = any id, joint in game.grove.network.joints {
    was_seen(joint, game, week)
      and not is_traced(id, joint, drawn)
      and joint.at().is_within(18, mark.middle())
  }

  is_all_dug = every point: Point {
    if point.is_within(18, mark.middle()) { was_dug(point, game, week) }
  }

  (judgment == :good) == (was_dug(mark.middle(), game, week) and is_found)
    and (judgment == :bad) == (is_all_dug and not is_found and not is_in_doubt)
}

spec fn is_found_by(mark: Line, joint: Seen) -> Bool {
  match joint {
    :planted(at) => at.is_within(18, mark.middle())
    :traced(stem) => stem.to.is_within(18, mark.middle()) and are_aligned(mark, stem, 3, 4)
    :dot(_) => false
  }
}

// The rule of `is_fair`, in terms of what a plan has.
spec fn follows_plan(judgment: Judgment, mark: Line, plan: Plan) -> Bool {
  is_found = any it in plan.seen { is_found_by(mark, it) }
  is_in_doubt = any it in plan.seen { it is :dot(at) and at.is_within(18, mark.middle()) }
  is_all_dug = every point: Point {
    if point.is_within(18, mark.middle()) { is_among(point, plan.openings) }
  }

  (judgment == :good) == (is_among(mark.middle(), plan.openings) and is_found)
    and (judgment == :bad) == (is_all_dug and not is_found and not is_in_doubt)
}

fn finds_seen(mark: Line, middle: Point, joint: Seen) -> Bool {
  proved require middle == mark.middle()
  claim result == is_found_by(mark, joint)

  match joint {
    :planted(at) => at.is_within(near_enough, middle)
    :traced(stem) => stem.to.is_within(near_enough, middle) and mark.lies_along(stem)
    :dot(_) => false
  }
}

fn judgment_of(mark: Line, plan: Plan) -> Judgment {
  claim follows_plan(result, mark, plan)

  middle = mark.middle()
  if not plan.openings.any(opening => opening.covers(middle)) { return :plain }
  if plan.seen.any(it => finds_seen(mark, middle, it)) { return :good }
  if plan.seen.any(it => it is :dot(at) and at.is_within(near_enough, middle)) { return :plain }
  if covers_disc(plan.openings, middle, near_enough) { :bad } else { :plain }
}

pub fn judge(chalk: Chalk, plan: Plan) -> List<Judged> {
  claim result.size == chalk.marks.size
  claim every k, mark in chalk.marks {
    result[k].mark == mark and follows_plan(result[k].judgment, mark, plan)
  }

  chalk.marks.map(mark => Judged { mark, judgment: judgment_of(mark, plan) })
}

pub proof fn the_plan_judges_by_the_digging(chalk: Chalk, game: Game, week: Week) {
  claim if Plan(game, week) returns plan and judge(chalk, plan) returns judged {
    every k, mark in chalk.marks { is_fair(judged[k].judgment, mark, game, week, plan.runners) }
  }

  // The plan never praises a mark that the score would count against the player.
  claim if Plan(game, week) returns plan and judge(chalk, plan) returns judged {
    every k, guess in chalk.guesses(game.grove.network) {
      judged[k].judgment != :good or guess.is_good
    }
  }

  if Plan(game, week) returns plan and judge(chalk, plan) returns judged {
    prove every k, mark in chalk.marks {
      is_fair(judged[k].judgment, mark, game, week, plan.runners)
    } by {
      following_the_plan_is_fair(judged[k].judgment, mark, plan, game, week)
    }
  }
}

proof fn following_the_plan_is_fair(
  judgment: Judgment,
  mark: Line,
  plan: Plan,
  game: Game,
  week: Week,
) {
  require plan.has_clues_of(game, week) and follows_plan(judgment, mark, plan)
  claim is_fair(judgment, mark, game, week, plan.runners)

  // What the digging has shown of a joint is enough to tell whether a mark finds it.
  prove every id, joint in game.grove.network.joints {
    is_found_by(mark, as_seen(id, joint, plan.runners))
      == (is_traced(id, joint, plan.runners) and should_find(mark, joint))
  }
}

// Turning a mark where it lies changes nothing, unless the plan draws the stem of a joint there.
pub proof fn turning_a_mark_tells_nothing(
  one: Judged,
  turned: Judged,
  game: Game,
  week: Week,
  drawn: [Runner],
) {
  require is_fair(one.judgment, one.mark, game, week, drawn)
  require is_fair(turned.judgment, turned.mark, game, week, drawn)
  require turned.mark.middle() == one.mark.middle()
  require every id, joint in game.grove.network.joints {
    not (joint.at().is_within(18, one.mark.middle()) and is_traced(id, joint, drawn))
  }

  claim turned.judgment == one.judgment and one.judgment != :good
}

// Only a trench or a year changes the bamboo, and neither can spoil a good guess.
pub proof fn a_good_guess_stays_good(
  mark: Line,
  before: Network,
  after: Network,
  line: Line,
  week: Week,
) {
  require after.is_cut_from(before, line, week) or only_adds(before, after)
  require any joint in before.joints { should_find(mark, joint) }
  claim any joint in after.joints { should_find(mark, joint) }
}
