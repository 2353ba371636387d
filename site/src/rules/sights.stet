// What digging shows of the runners, and how the plan pieces it together.
import ./bands { Band }
import ./calendar { Week, weeks_to_grow }
import ./geometry { Line, Point }
import ./joints { Joint, JointId }
import ./network { Network }

// A length of stem, or else a joint, whose line has no length. It doesn't say if it's been severed.
// `joint` is the one that it is, or leads to.
pub data Runner { joint: JointId, line: Line, is_joint: Bool, is_dead: Bool }

// What an opening showed at one time. A runner that crosses its rim is kept whole, so the runners
// can only be had from `piece_together`.
pub type Sight { pub readonly opening: Band, pub readonly week: Week, runners: List<Runner> }

pub fn Sight.new(network: Network, opening: Band, week: Week) -> Sight {
  claim result.opening == opening and result.week == week

  var runners = List<Runner>()
  for id, joint in network.joints {
    // This only saves work, as most joints are nowhere near.
    is_near = Band { ..opening, reach: opening.reach + joint.stem.length() + 2 }.covers(joint.at())
    if week <= joint.grown or not is_near { continue }

    tip = joint.stem.point_at(min(week - joint.grown, weeks_to_grow), weeks_to_grow)
    is_dead = network.has_starved_by(id, week)
    is_cut = joint.link is :cut(_, date) and date <= week
    if joint.link != :planted and not is_cut {
      runners.push(Runner { joint: id, line: Line(joint.stem.from, tip), is_joint: false, is_dead })
    }

    runners.push(Runner { joint: id, line: Line(tip, tip), is_joint: true, is_dead })
  }

  Sight { opening, week, runners }
}

// Whether the joint had arrived in the opening by then.
pub fn Sight.shows(self, joint: Joint) -> Bool {
  joint.grown + weeks_to_grow <= @week and @opening.covers(joint.at())
}

// Both of the line's ends are in this opening, and neither is in a later one.
pub spec fn shows_in(line: Line, opening: Band, later: [Sight]) -> Bool {
  opening.includes(line.from) and opening.includes(line.to) and every sight in later {
    not sight.opening.includes(line.from) and not sight.opening.includes(line.to)
  }
}

// The sights come in the order that they were had, and each hides the earlier ones where it lies.
pub fn piece_together(sights: [Sight]) -> List<Runner> {
  claim every runner in result {
    any k, sight in sights { shows_in(runner.line, sight.opening, sights[k + 1..]) }
  }

  var shown = List<Runner>()
  for k, sight in sights { shown.append(sight.runners_showing(sights[k + 1..])) }

  shown
}

fn Sight.runners_showing(self, later: [Sight]) -> List<Runner> {
  claim every runner in result { shows_in(runner.line, @opening, later) }

  var shown = List<Runner>()
  for runner in @runners {
    parts = parts_showing(runner.line, @opening, later)
    shown.append(parts.map(line => Runner { ..runner, line }))
  }

  shown
}

// This follows the line a centimeter at a time.
fn parts_showing(line: Line, opening: Band, later: [Sight]) -> List<Line> {
  claim every part in result { shows_in(part, opening, later) }

  steps = line.length() + 1
  var parts = List<Line>(), was_showing = false
  for step in 0..=steps {
    at = line.point_along(F64(step) / F64(steps))
    is_showing = opening.covers(at) and not later.any(sight => sight.opening.covers(at))
    if is_showing and was_showing {
      parts[parts.size - 1].to = at
    } else if is_showing {
      parts.push(Line(at, at))
    }

    was_showing = is_showing
  }

  parts
}
