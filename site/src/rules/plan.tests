import random
import ./calendar { start_of }
import ./game { TrenchKind }
import ./gardens { Garden }
import ./network { Network }

fn pass_until(edit game: Game, year: Int) {
  while game.year < year - 1 { game.pass_year() }
}

fn in_year(year: Int) -> Game {
  var game = Game(:pond, 1)
  pass_until(edit game, year)
  game
}

fn today(game: Game) -> Plan { Plan(game, game.now()) }

fn shown_at(plan: Plan, x: Int, y: Int) -> Str {
  near = plan.runners.filter(runner => runner.line.passes_within(2, Point(x, y)))
  if near.is_empty() { return "none" }
  if near.all(it => it.is_dead) {
    "dead"
  } else if near.any(it => it.is_dead) {
    "both"
  } else {
    "living"
  }
}

const first_cut = Line(Point(650, 325), Point(790, 325))

test "with nothing dug, no runner is drawn" {
  expect today(in_year(each(1, 8, 11))).runners.is_empty()
}

test "a cut's runners are kept as they were, although they starve" {
  var game = in_year(3)
  game.dig_trench(:cut, first_cut)
  seen = today(game)
  expect shown_at(seen, 720, 314) == "living" and shown_at(seen, 802, 333) == "living"
  expect shown_at(seen, 730, 271) == "none"

  pass_until(edit game, 8)
  id = game.grove.network.joints.find_where(it => it.at() == Point(720, 314)) else panic("no joint")
  expect game.grove.network.has_starved_by(id, start_of(4))
  expect today(game).runners == seen.runners and today(game).cuts == [first_cut]
  expect Plan(game, start_of(1)).runners.is_empty() and Plan(game, start_of(1)).cuts.is_empty()
}

test "runners that grow through a cut never show, even while it's still open" {
  var game = in_year(3)
  expect game.dig_trench(:cut, Line(Point(1060, 300), Point(1060, 440))).struck.is_empty()
  pass_until(edit game, 11)
  places = game.grove.network.joints.map(joint => joint.at())
  expect places.has(Point(1082, 365)) and places.has(Point(1077, 292))
  for week in start_of(2)..=start_of(10) {
    plan = Plan(game, week)
    expect plan.runners.any(runner => runner.is_joint and runner.line.to == Point(1039, 375))
    expect shown_at(plan, 1082, 365) == "none" and shown_at(plan, 1077, 292) == "none"
  }
}

test "a peephole shows its runners as they are at the date shown" {
  var game = in_year(3)
  game.dig_hole(Point(1040, 375))
  seen = today(game)
  expect shown_at(seen, 1019, 383) == "living" and shown_at(seen, 1039, 375) == "living"
  expect shown_at(seen, 1082, 365) == "none"

  game.pass_year()
  expect shown_at(today(game), 1082, 365) == "living" and shown_at(today(game), 1103, 359) == "none"
  expect Plan(game, start_of(2)) == seen
}

test "a barrier leaves a cross, and uncovers nothing" {
  var game = in_year(2)
  barrier = Line(Point(750, 350), Point(950, 350))
  game.dig_trench(:barrier, barrier)
  plan = today(game)
  expect plan.barriers == [barrier] and plan.cuts.is_empty() and plan.runners.is_empty()
  expect plan.crosses.any(cross => cross.is_within(3, Point(798, 350)))
}

test "where clues overlap the later sight wins, and a peephole's is always the later" {
  var game = in_year(3)
  later = each("hole first", "hole", "cut")
  if later == "hole first" { game.dig_hole(Point(700, 300)) }
  game.dig_trench(:cut, first_cut)
  pass_until(edit game, 5)
  if later == "hole" { game.dig_hole(Point(700, 300)) }
  if later == "cut" {
    game.dig_trench(:cut, Line(Point(650, 300), Point(710, 300)))
  }

  expect shown_at(today(game), 720, 314) == "dead" and shown_at(today(game), 802, 333) == "living"
  expect shown_at(Plan(game, start_of(2)), 720, 314) == "living"
}

// A slow model, from README.md's words. It keeps the whole network as each clue found it.
data Look { line: Line, reach: F64, network: Network }

fn distance(line: Line, at: Point) -> F64 {
  (east, south) = (F64(line.to.x - line.from.x), F64(line.to.y - line.from.y))
  (x, y) = (F64(at.x - line.from.x), F64(at.y - line.from.y))
  along = ((x * east + y * south) / max(east * east + south * south, 1.0)).clamp(0.0, 1.0)
  (x - along * east).hypot(y - along * south)
}

fn runners_of(network: Network) -> List<Runner> {
  var all = List<Runner>()
  for id, joint in network.joints {
    is_dead = not network.is_alive(id)
    all.push(Runner { joint: id, line: Line(joint.at(), joint.at()), is_joint: true, is_dead })
    if joint.link is :joined(_) {
      all.push(Runner { joint: id, line: joint.stem, is_joint: false, is_dead })
    }
  }

  all
}

// The plan has whole centimeters, so a point of a stem may be a little off the true line.
fn has_like(runners: [Runner], like: Runner, at: Point) -> Bool {
  runners.any(it => {
    it == Runner { ..like, line: it.line } and distance(it.line, at) < 1.5
  })
}

fn expect_model(plan: Plan, looks: [Look]) {
  truths = looks.map(look => runners_of(look.network))
  for runner in plan.runners {
    for at in [runner.line.from, runner.line.to] {
      k = looks.find_last_where(it => distance(it.line, at) <= it.reach + 1e-9)
        else panic("a runner shows under closed ground")
      expect has_like(truths[k], runner, at)
    }
  }

  for k, look in looks {
    for runner in truths[k] {
      for quarter in 0..=4 {
        at = runner.line.point_along(F64(quarter) / 4.0)
        if distance(look.line, at) > look.reach - 1.5 { continue }
        if looks[k + 1..].any(later => distance(later.line, at) < later.reach + 1.5) { continue }
        expect has_like(plan.runners, runner, at)
      }
    }
  }
}

// The digging is crowded round one young runner, so that clues overlap and pieces starve.
fn dig_at_random(edit game: Game, edit cuts: List<Look>, edit rng: random.Rng) {
  near = game.grove.network.joints[50].at()
  from = Point(near.x + rng.between(-70, 70), near.y + rng.between(-70, 70))
  line = Line(from, Point(from.x + rng.between(-90, 90), from.y + rng.between(-90, 90)))
  if rng.chance(0.25) { return game.dig_hole(from) }
  kind: TrenchKind = if rng.chance(0.6) { :cut } else { :barrier }
  game.dig_trench(kind, line)
  if kind == :cut {
    cuts.push(Look { line, reach: 30.0, network: game.grove.network })
  }
}

test "each spring's runners match a slow model, and nothing later changes an earlier plan" (
  seed: u32,
) {
  set_time_limit(5m)
  var rng = random.new(seed), game = Game(Garden.all[seed % 4], seed)
  var cuts = List<Look>(), shown = List<(Int, Plan)>()
  for year in 0..6 {
    for _ in 0..rng.below(4) {
      dig_at_random(edit game, edit cuts, edit rng) catch _ { continue }
    }

    expect_model(
      today(game),
      cuts + game.holes.map(hole => {
        Look { line: Line(hole.at, hole.at), reach: 48.0, network: game.grove.network }
      }),
    )

    shown.push((game.now(), today(game)))
    game.pass_year()
    week = start_of(year) + rng.below(52)
    shown.push((week, Plan(game, week)))
  }

  for (week, plan) in shown { expect Plan(game, week) == plan }
}
