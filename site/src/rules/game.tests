import random
import ./samples { idle_for, idle_game }

fn across(y: Int, from: Int, to: Int) -> Line { Line(Point(from, y), Point(to, y)) }

test "barrier can be used to the last centimeter, and no further" {
  var game = Game(:pond, 1)
  game.dig_trench(:barrier, across(20, 0, 1000))
  left = Garden.pond.barrier - 1000
  expect game.barrier_left() == left and game.cuts_left() == Garden.pond.cuts
  expect game.dig_trench(:barrier, across(30, 0, left + 1)) fails Refusal.none_left
  game.dig_trench(:barrier, across(30, 0, left))
  expect game.barrier_left() == 0
}

test "cuts and holes run out" {
  var game = Game(:pond, 1)
  expect game.dig_trench(:cut, across(20, 0, 151)) fails Refusal.none_left
  for _ in 0..Garden.pond.cuts { game.dig_trench(:cut, across(20, 0, 150)) }
  expect game.dig_trench(:cut, across(20, 0, 50)) fails Refusal.none_left
  for _ in 0..10 { game.dig_hole(Point(500, 500)) }
  expect game.dig_hole(Point(500, 500)) fails Refusal.none_left
}

test "there's no digging next door, in the pond, by a slip of the hand or after ten years" {
  var game = Game(:pond, 1)
  expect game.dig_trench(:barrier, across(20, -1, 100)) fails Refusal.not_your_garden
  expect game.dig_hole(Point(240, 400)) fails Refusal.hard_ground
  expect game.dig_trench(:cut, across(20, 0, 24)) fails Refusal.too_short
  idle_for(edit game, 11)
  expect game.year == 10
  expect game.dig_hole(Point(500, 500)) fails Refusal.game_over
}

test "a new trench may go 3 cm into an obstacle and no farther, however it was aimed" {
  var game = Game(:pond, 1)
  kind = each(TrenchKind.cut, TrenchKind.barrier)
  (y, edge) = each((400, 90), (150, 1000))
  expect game.dig_trench(kind, across(y, edge - 50, edge + 4)) fails Refusal.hard_ground
  expect game.dig_trench(kind, across(640, 1060, 1200)) fails Refusal.hard_ground
  expect game.dig_trench(kind, across(y, edge - 50, edge + 3)) succeeds
}

test "a trench reports the runners that it cut, and the starch that the mother lost" {
  var game = Game(:pond, 1)
  before = game.grove.network.stores.pieces[0].grams
  trench = game.dig_trench(:cut, across(520, 605, 755))
  expect trench.struck.size
    == game.grove.network.joints.count(joint => joint.link is :cut(_, 0))
    > 1
  expect trench.struck.all(point => point.y == 520)
  expect trench.grams_severed == before - game.grove.network.stores.pieces[0].grams > 0
}

test "digging up runners to look at them makes no difference to them" {
  var watched = Game(:pond, 1), unwatched = Game(:pond, 1)
  for year in 0..10 {
    watched.dig_hole(watched.grove.network.joints[year * 8].at())
    watched.pass_year()
    unwatched.pass_year()
  }

  expect watched.grove.network == unwatched.grove.network
}

// This line is among young joints, which still have buds to grow back from.
test "runners grow back through a spade cut, but not through a barrier in the same place" {
  kind = each(TrenchKind.cut, TrenchKind.barrier)
  var game = Game(:pond, 1)
  line = across(440, 605, 755)
  expect not game.dig_trench(kind, line).struck.is_empty()
  expect not game.grove.network.joints.any(joint => joint.crosses(line))
  idle_for(edit game, 10)
  expect game.grove.network.joints.any(joint => joint.crosses(line)) == (kind == :cut)
}

test "a spade cut in the runners' way, before they get there, makes no difference to them" {
  var dug = Game(:pond, 1)
  line = across(250, 605, 755)
  expect dug.dig_trench(:cut, line).struck.is_empty()
  idle_for(edit dug, 10)

  idle = idle_game(10)
  expect idle.grove.network.joints.any(joint => joint.crosses(line))
  expect dug.grove.network == idle.grove.network
}

test "digging is dated by the spring that it's done in, and so are the stems that it cuts" {
  (year, week) = each((0, 0), (1, 52), (9, 468))
  var game = idle_game(year)
  game.dig_trench(each(TrenchKind.cut, TrenchKind.barrier), across(520, 605, 755))
  game.dig_hole(Point(500, 500))
  game.pass_year()

  expect game.trenches.map(trench => trench.week) == [week]
  expect game.holes == [Hole { at: Point(500, 500), week }]
  cut = game.grove.network.joints.filter(joint => joint.link is :cut(_, _))
  expect not cut.is_empty() and cut.all(joint => joint.link is :cut(_, date) and date == week)
}

test "the gardens allow what README.md says" {
  expect Garden.all.map(garden => Game(garden, 1).barrier_left()) == [1400, 1100, 1400, 1200]
  expect Garden.all.map(garden => Game(garden, 1).cuts_left()) == [6, 6, 8, 10]
  expect Garden.all.map(garden => garden.canes_wanted) == [80, 90, 90, 80]
}

test "a trench that goes right through a joint has cut one runner, and not two" {
  var game = Game(:pond, 1)
  expect game.grove.network.joints.any(joint => joint.at() == Point(780, 750))
  expect game.dig_trench(:cut, across(each(749, 750, 751), 740, 820)).struck.size == 1
}

// A slow model. Stems that meet at a joint on the line are all cut in one place.
fn places_cut(game: Game, line: Line) -> Int {
  bamboo = game.grove.network
  stems = List
    .filled_by(bamboo.joints.size, id => id)
    .filter(id => bamboo.joints[id].crosses(line) and bamboo.is_alive(id))

  var places: Int = stems.size
  for id, joint in bamboo.joints {
    meeting = stems.count(stem => stem == id or bamboo.joints[stem].link == :joined(id))
    if meeting > 1 and line.touches(Line(joint.at(), joint.at())) { places -= meeting - 1 }
  }

  places
}

test "a trench reports each runner once, across it, along it, or at a joint or a fork" (seed: u32) {
  var rng = random.new(seed), game = Game(:pond, seed)
  for _ in 0..6 {
    stem = game.grove.network.joints[1 + rng.below(game.grove.network.joints.size - 1)].stem
    at = if rng.chance(0.7) { stem.from } else { stem.middle() }
    way = if rng.chance(0.3) {
      stem
    } else {
      Line(at, Point(at.x + rng.between(-20, 20), at.y + 9))
    }

    line = Line(way.point_at(-rng.below(3), 1), way.point_at(3, 1))
    expected = places_cut(game, line)
    trench = game.dig_trench(
      if rng.chance(0.5) { :cut } else { :barrier },
      line,
    ) catch :hard_ground {
      continue
    }

    expect trench.struck.size == expected
  }
}
