import random
import ./calendar { start_of }
import ./game { TrenchKind }
import ./gardens { Garden }
import ./samples { idle_game, line_near }
import ./slow_models { Clue, clue_of_cut, clues_of_holes }

fn chalked(strokes: [(Int, Int, Int, Int)]) -> Chalk {
  var chalk = Chalk()
  for (a, b, c, d) in strokes { chalk.draw(Point(a, b), Point(c, d)) }
  chalk
}

fn on_plan(chalk: Chalk, game: Game, week: Week) -> List<Judged> { judge(chalk, Plan(game, week)) }

fn shown_in(week: Week, chalk: Chalk, game: Game) -> Text {
  on_plan(chalk, game, week).map(it => it.judgment.name).join(" ")
}

fn shown(chalk: Chalk, game: Game) -> Text { shown_in(game.now(), chalk, game) }

fn truth(chalk: Chalk, game: Game) -> List<Bool> {
  chalk.guesses(game.grove.network).map(guess => guess.is_good)
}

// In year 3 a runner ends at (1039, 375). That summer it grows on, to (1060, 369) in week 111.
const along = (1012, 385, 1041, 375)
const across = (1030, 360, 1030, 390)
const ahead = (1056, 370, 1072, 366)

test "a peephole judges its marks by the date shown, and a runner can make a bad one good" {
  var game = idle_game(2)
  chalk = chalked([along, across, ahead])
  game.dig_hole(Point(1040, 375))
  expect shown(chalk, game) == "good good bad bad bad"

  game.pass_year()
  expect shown(chalk, game) == "good good bad bad good"
  expect shown_in(111, chalk, game) == "good good bad bad good"
  expect shown_in(110, chalk, game) == "good good bad bad bad"
  expect shown_in(start_of(1), chalk, game) == "plain plain plain plain plain"
}

test "a spade cut judges the marks beside it, and a barrier doesn't" {
  var game = idle_game(0)
  (kind, expected) =
    each((TrenchKind.cut, "good good bad bad"), (TrenchKind.barrier, "plain plain plain plain"))
  expect game.dig_trench(kind, Line(Point(730, 565), Point(830, 565))).struck.is_empty()
  expect shown(chalked([(754, 554, 784, 554), (754, 576, 784, 576)]), game) == expected
}

test "a dead runner counts as a living one does" {
  var game = idle_game(1)
  game.dig_trench(:barrier, Line(Point(750, 350), Point(950, 350)))
  game.pass_year()
  game.dig_hole(Point(846, 235))
  id = game.grove.network.joints.find_where(it => it.at() == Point(846, 235)) else panic("no joint")
  expect not game.grove.network.is_alive(id)
  expect shown(chalked([(839, 248, 854, 222)]), game) == "good good"
}

test "chalk is plain round a joint that shows only as a dot, whichever way it lies" {
  var game = idle_game(2)
  game.dig_hole(Point(1087, 375))
  chalk = chalked([(1036, 377, 1050, 372), (1038, 370, 1049, 380)])
  expect truth(chalk, game) == [true, false] and shown(chalk, game) == "plain plain"
}

test "chalk is plain round a joint whose stem a trench has taken, though all that ground is dug" {
  var game = idle_game(2)
  kind = each(TrenchKind.cut, TrenchKind.barrier)
  expect game.dig_trench(kind, Line(Point(1030, 330), Point(1030, 420))).struck.size == 1
  if kind == :barrier { game.dig_hole(Point(1040, 375)) }
  chalk = chalked([(1034, 377, 1048, 372), (1041, 368, 1041, 382)])
  expect truth(chalk, game) == [true, false] and shown(chalk, game) == "plain plain"
}

test "a joint makes a mark good once the plan draws 3 cm of its stem" {
  var game = idle_game(2)
  (x, length, expected) = each((1084, 2, "plain"), (1083, 3, "good"))
  game.dig_hole(Point(x, 375))
  expect Plan(game, game.now()).runners.sum(it => it.line.length()) == length
  expect shown(chalked([(1036, 377, 1050, 372)]), game) == expected
}

test "a planted joint has no stem, and still makes a mark good whichever way it lies" {
  var game = idle_game(0)
  game.dig_hole(Point(680, 560))
  chalk = chalked([(673, 560, 687, 560), (680, 553, 680, 567)])
  expect shown(chalk, game) == "good good"
}

test "a mark is judged only if its middle is in dug ground, even beside a joint that shows" {
  var game = idle_game(2)
  game.dig_hole(Point(1000, 375))
  chalk = chalked([(1041, 375, 1055, 375), (1042, 375, 1056, 375)])
  expect truth(chalk, game) == [true, true] and shown(chalk, game) == "good plain"
}

test "a mark at the rim stays plain, whether or not a hidden joint is in its reach" {
  var game = idle_game(2)
  game.dig_hole(Point(1090, 375))
  chalk = chalked([(1043, 375, 1057, 375), (1123, 375, 1137, 375)])
  expect truth(chalk, game) == [true, false] and shown(chalk, game) == "plain plain"

  game.dig_hole(Point(1040, 375))
  expect shown(chalk, game) == "good plain"
}

test "a mark is bad once all the ground in its reach is dug, by one opening or by two" {
  var game = idle_game(0)
  game.dig_hole(Point(900, 850))
  chalk = chalked([(923, 850, 937, 850), (924, 850, 938, 850), (933, 850, 947, 850)])
  expect shown(chalk, game) == "bad plain plain"

  game.dig_hole(Point(980, 850))
  expect shown(chalk, game) == "bad bad bad"
}

test "a runner that grows through an old cut isn't given away, until it's dug up" {
  var game = idle_game(2)
  (chalk, cut) = (chalked([ahead]), Line(Point(1060, 300), Point(1060, 440)))
  game.dig_trench(:cut, cut)
  game.pass_year()
  for week in start_of(2)..=start_of(3) { expect shown_in(week, chalk, game) == "bad" }
  expect truth(chalk, game) == [true]

  beside = Line(Point(1070, 300), Point(1070, 440))
  if each(false, true) { game.dig_hole(Point(1060, 370)) } else { game.dig_trench(:cut, beside) }
  expect shown(chalk, game) == "good" and shown_in(start_of(2), chalk, game) == "bad"

  // A cut in the old place takes out the runner's stem, and leaves only a dot.
  game.dig_trench(:cut, cut)
  expect shown(chalk, game) == "plain"
}

// A slow model, from README.md's words. It goes by no dates.
fn model(mark: Line, clues: [Clue], drawn: [Runner]) -> Judgment {
  middle = mark.middle()
  if not clues.any(clue => clue.has(middle)) { return :plain }
  var is_near_a_dot = false
  for clue in clues {
    for id, joint in clue.network.joints {
      if not (joint.at().is_within(18, middle) and clue.has(joint.at())) { continue }
      if joint.link == :planted { return :good }
      var length = 0.0
      for it in drawn {
        if it.joint == id {
          length += F64(it.line.from.distance_squared(it.line.to)).sqrt()
        }
      }

      if length < 3.0 { is_near_a_dot = true } else if mark.lies_along(joint.stem) { return :good }
    }
  }

  if is_near_a_dot { return :plain }
  for k in 0..41 * 41 {
    at = Point(middle.x - 20 + k % 41, middle.y - 20 + k / 41)
    if at.is_within(18, middle) and not clues.any(clue => clue.has(at)) { return :plain }
  }

  :bad
}

test "random games match a slow model, never change an earlier plan, and keep their good marks" (
  seed: u32,
) {
  set_time_limit(5m)
  var rng = random.new(seed), game = Game(Garden.all[seed % 4], seed), chalk = Chalk()
  var cuts = List<Clue>(), plans = List<(Week, List<Judged>)>()

  // All of it is crowded round one young runner, so that openings overlap and runners grow in.
  near = game.grove.network.joints[50].at()
  for _ in 0..12 {
    stroke = line_near(near, edit rng)
    chalk.draw(stroke.from, stroke.to)
  }

  for year in 0..5 {
    for _ in 0..rng.below(3) {
      line = line_near(near, edit rng)
      match rng.below(3) {
        0 => game.dig_hole(line.from) catch _ { continue }
        1 => _ = game.dig_trench(:barrier, line) catch _ { continue }
        else => {
          _ = game.dig_trench(:cut, line) catch _ { continue }
          cuts.push(clue_of_cut(line, game))
        }
      }
    }

    clues = cuts + clues_of_holes(game)
    drawn = Plan(game, game.now()).runners
    today = on_plan(chalk, game, game.now())
    expect today == chalk.marks.map(mark => Judged { mark, judgment: model(mark, clues, drawn) })
    plans.push((game.now(), today))
    game.pass_year()
    week = start_of(year) + rng.below(52)
    plans.push((week, on_plan(chalk, game, week)))
  }

  at_last = truth(chalk, game)
  for (week, plan) in plans {
    expect on_plan(chalk, game, week) == plan
    for k, it in plan { expect it.judgment != :good or at_last[k] }
  }
}

// This goes only by what a player sees: the lines on the plan, and the chalk.
test "a star of chalk is all of one kind, unless the plan draws a stem that could reach it" (
  seed: u32,
) {
  set_time_limit(5m)
  var rng = random.new(seed), game = Game(Garden.all[seed % 4], seed)
  for _ in 0..4 {
    // Each clue has a joint near its rim, or takes out a stem.
    at = game.grove.network.joints[rng.below(game.grove.network.joints.size)].at()
    line = line_near(at, edit rng)
    {
      if rng.chance(0.5) {
        game.dig_hole(
          Line(at, line.from).point_at(rng.between(44, 49), Line(at, line.from).length())
        )
      } else {
        game.dig_trench(if rng.chance(0.7) { :cut } else { :barrier }, Line(at, line.from))
      }
    } catch _ {
      continue
    }

    if rng.chance(0.3) { game.pass_year() }
  }

  today = Plan(game, game.now())
  drawn = today.runners
  for dot in drawn.filter(it => it.is_joint) {
    at = Point(dot.line.to.x + rng.between(-9, 9), dot.line.to.y + rng.between(-9, 9))

    // A stem is under 24 cm long, and a mark reaches 18.
    near = drawn.filter(it => it.line.from.is_within(18 + 24, at))
    if near.sum(it => it.line.length()) >= 3 { continue }
    star = chalked([(14, 0), (10, 10), (0, 14), (-10, 10)].map(((east, south)) => {
      (at.x - east / 2, at.y - south / 2, at.x + east / 2, at.y + south / 2)
    }))

    kinds = judge(star, today).map(it => it.judgment)
    expect kinds.all(kind => kind == kinds[0])
  }
}
