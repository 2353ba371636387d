import random
import ./calendar { start_of }
import ./game { TrenchKind }
import ./gardens { Garden }
import ./network { Network }
import ./samples { idle_for, idle_game, idle_to_the_end, line_near }
import ./slow_models { Clue, clue_of_cut, clues_of_holes, distance }

fn today(game: Game) -> Plan { Plan(game, game.now()) }

fn shown_at(plan: Plan, x: Int, y: Int) -> Str {
  near = plan.runners.filter(runner => runner.line.passes_within(2, Point(x, y)))
  if near.is_empty() { return "none" }
  if near.all(it => it.is_dead) {
    "dead"
  } else if near.any(it => it.is_dead) {
    "both"
  } else {
    "living"
  }
}

const first_cut = Line(Point(650, 325), Point(790, 325))

test "with nothing dug, no runner is drawn" {
  expect today(idle_game(each(0, 7, 10))).runners.is_empty()
}

test "a cut's runners are kept as they were, although they starve" {
  var game = idle_game(2)
  game.dig_trench(:cut, first_cut)
  seen = today(game)
  expect shown_at(seen, 720, 314) == "living" and shown_at(seen, 802, 333) == "living"
  expect shown_at(seen, 730, 271) == "none"

  idle_for(edit game, 5)
  id = game.grove.network.joints.find_where(it => it.at() == Point(720, 314)) else panic("no joint")
  expect game.grove.network.has_starved_by(id, start_of(4))
  expect today(game).runners == seen.runners and today(game).cuts == [first_cut]
  expect Plan(game, start_of(1)).runners.is_empty() and Plan(game, start_of(1)).cuts.is_empty()
}

test "runners that grow through a cut never show, even while it's still open" {
  var game = idle_game(2)
  expect game.dig_trench(:cut, Line(Point(1060, 300), Point(1060, 440))).struck.is_empty()
  idle_to_the_end(edit game)
  places = game.grove.network.joints.map(joint => joint.at())
  expect places.has(Point(1082, 365)) and places.has(Point(1077, 292))
  for week in start_of(2)..=start_of(10) {
    plan = Plan(game, week)
    expect plan.runners.any(runner => runner.is_joint and runner.line.to == Point(1039, 375))
    expect shown_at(plan, 1082, 365) == "none" and shown_at(plan, 1077, 292) == "none"
  }
}

test "a peephole shows its runners as they are at the date shown" {
  var game = idle_game(2)
  game.dig_hole(Point(1040, 375))
  seen = today(game)
  expect shown_at(seen, 1019, 383) == "living" and shown_at(seen, 1039, 375) == "living"
  expect shown_at(seen, 1082, 365) == "none"

  game.pass_year()
  expect shown_at(today(game), 1082, 365) == "living" and shown_at(today(game), 1103, 359) == "none"
  expect Plan(game, start_of(2)) == seen
}

test "a barrier leaves a cross, and uncovers nothing" {
  var game = idle_game(1)
  barrier = Line(Point(750, 350), Point(950, 350))
  game.dig_trench(:barrier, barrier)
  plan = today(game)
  expect plan.barriers == [barrier] and plan.cuts.is_empty() and plan.runners.is_empty()
  expect plan.crosses.any(cross => cross.is_within(3, Point(798, 350)))
}

test "where clues overlap the later sight wins, and a peephole's is always the later" {
  var game = idle_game(2)
  later = each("hole first", "hole", "cut")
  if later == "hole first" { game.dig_hole(Point(700, 300)) }
  game.dig_trench(:cut, first_cut)
  idle_for(edit game, 2)
  if later == "hole" { game.dig_hole(Point(700, 300)) }
  if later == "cut" {
    game.dig_trench(:cut, Line(Point(650, 300), Point(710, 300)))
  }

  expect shown_at(today(game), 720, 314) == "dead" and shown_at(today(game), 802, 333) == "living"
  expect shown_at(Plan(game, start_of(2)), 720, 314) == "living"
}

// What follows is a slow model, from README.md's words.
fn runners_of(network: Network) -> List<Runner> {
  var all = List<Runner>()
  for id, joint in network.joints {
    is_dead = not network.is_alive(id)
    all.push(Runner { joint: id, line: Line(joint.at(), joint.at()), is_joint: true, is_dead })
    if joint.link is :joined(_) {
      all.push(Runner { joint: id, line: joint.stem, is_joint: false, is_dead })
    }
  }

  all
}

// The plan has whole centimeters, so a point of a stem may be a little off the true line.
fn has_like(runners: [Runner], like: Runner, at: Point) -> Bool {
  runners.any(it => {
    it == Runner { ..like, line: it.line } and distance(it.line, at) < 1.5
  })
}

fn expect_model(plan: Plan, clues: [Clue]) {
  truths = clues.map(clue => runners_of(clue.network))
  for runner in plan.runners {
    for at in [runner.line.from, runner.line.to] {
      k = clues.find_last_where(it => it.has(at)) else panic("a runner shows under closed ground")
      expect has_like(truths[k], runner, at)
    }
  }

  for k, clue in clues {
    for runner in truths[k] {
      for quarter in 0..=4 {
        at = runner.line.point_along(F64(quarter) / 4.0)
        if distance(clue.line, at) > clue.reach - 1.5 { continue }
        if clues[k + 1..].any(later => distance(later.line, at) < later.reach + 1.5) { continue }
        expect has_like(plan.runners, runner, at)
      }
    }
  }
}

// The digging is crowded round one young runner, so that clues overlap and pieces starve.
fn dig_at_random(edit game: Game, edit cuts: List<Clue>, edit rng: random.Rng) {
  line = line_near(game.grove.network.joints[50].at(), edit rng)
  if rng.chance(0.25) { return game.dig_hole(line.from) }
  kind: TrenchKind = if rng.chance(0.6) { :cut } else { :barrier }
  game.dig_trench(kind, line)
  if kind == :cut { cuts.push(clue_of_cut(line, game)) }
}

test "each spring's runners match a slow model, and nothing later changes an earlier plan" (
  seed: u32,
) {
  set_time_limit(5m)
  var rng = random.new(seed), game = Game(Garden.all[seed % 4], seed)
  var cuts = List<Clue>(), shown = List<(Int, Plan)>()
  for year in 0..6 {
    for _ in 0..rng.below(4) {
      dig_at_random(edit game, edit cuts, edit rng) catch _ { continue }
    }

    expect_model(today(game), cuts + clues_of_holes(game))
    shown.push((game.now(), today(game)))
    game.pass_year()
    week = start_of(year) + rng.below(52)
    shown.push((week, Plan(game, week)))
  }

  for (week, plan) in shown { expect Plan(game, week) == plan }
}
