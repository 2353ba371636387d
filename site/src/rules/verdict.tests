import ./aiming { aim }
import ./gardens { Garden }
import ./geometry { Line, Point }
import ./samples { idle_game, idle_to_the_end }

fn gap(a: Int, b: Int, c: Int, d: Int) -> Line { Line(Point(a, b), Point(c, d)) }

// The gaps between obstacles that would have to be closed to ring the grove.
fn gaps_in(garden: Garden) -> List<Line> {
  match garden {
    :pond => [
      gap(240, 830, 240, 600), gap(350, 280, 560, 150), gap(685, 135, 1010, 140),
      gap(1130, 250, 1130, 570), gap(1130, 710, 1130, 1000),
    ]
    :rockery => [
      gap(170, 1000, 170, 805), gap(175, 635, 185, 405), gap(245, 295, 415, 165),
      gap(570, 130, 805, 140), gap(935, 180, 1100, 345), gap(1140, 515, 1140, 830),
    ]
    :twins => [
      gap(160, 1000, 160, 260), gap(230, 260, 350, 265), gap(760, 230, 1150, 230),
      gap(1150, 230, 1060, 830),
    ]
    :lawn => [gap(300, 770, 400, 300), gap(400, 300, 930, 270), gap(1100, 335, 1120, 1000)]
  }
}

// This gardener sees only the canes. It guards each stretch of a gap once a new shoot comes near,
// with barrier while that lasts, and then with the spade.
fn play_carefully(garden: Garden, seed: u32) -> Game {
  var played = Game(garden, seed), closed = List<Line>()
  stretches = gaps_in(garden).flat_map(line => {
    parts = line.length() / 145 + 1
    List.filled_by(parts, k => Line(line.point_at(k, parts), line.point_at(k + 1, parts)))
  })

  while not played.is_over() {
    shoots = played.grove.network.canes.filter(cane => cane.sprouted > played.now() - 52)
    for stretch in stretches {
      if closed.has(stretch) { continue }
      if played.barrier_left() >= stretch.length() {
        if shoots.any(cane => stretch.passes_within(170, cane.at)) {
          played.dig_trench(:barrier, aim(played, :barrier, stretch).trench())
          closed.push(stretch)
        }
      } else if played.cuts_left() > 0 and shoots.any(cane => stretch.passes_within(40, cane.at)) {
        played.dig_trench(:cut, aim(played, :cut, stretch).trench())
      }
    }

    played.pass_year()
  }

  played
}

test "each garden can be won by watching the canes, and is lost by doing nothing" {
  (garden, seed) = each((Garden.pond, 1), (Garden.rockery, 8), (Garden.twins, 6), (Garden.lawn, 4))
  careful = Verdict(play_carefully(garden, u32(seed)), Chalk())
  expect careful.kept_peace() and careful.grew_grove() and not careful.drew_map()
  expect not after_idling(Game(garden, u32(seed))).kept_peace()
}

fn after_idling(take played: Game) -> Verdict {
  idle_to_the_end(edit played)
  Verdict(played, Chalk())
}

test "a tight ring keeps the peace, but leaves no room for a grove" {
  var played = Game(:pond, 1)
  corners = [Point(505, 385), Point(855, 385), Point(855, 735), Point(505, 735)]
  for k, corner in corners {
    played.dig_trench(:barrier, Line(corner, corners[(k + 1) % 4]))
  }

  verdict = after_idling(played)
  expect verdict.kept_peace() and not verdict.grew_grove()
}

test "a cane counts from the week it comes up until the week it dies, and for one garden only" {
  var network = Network([])
  for x in [50, -50, -90, 1350] { network.sprout(network.plant(Point(x, 50), 30, 0), 45) }
  network.settle(0, 0, 1, 87)
  expect [44, 45, 86, 87].map(week => canes_at_home(network, week)) == [0, 1, 1, 0]
  expect [44, 45].map(week => escapes(network, week)) == [0, 3]
  expect Neighbor.all.map(who => shoots_next_door(network, who, 45).size) == [2, 0, 1]
}

test "each goal is met at its figure exactly" {
  met = Verdict { escapes: 5, canes: 80, canes_wanted: 80, map: MapScore { found: 50, right: 60 } }
  missed = Verdict { ..met, escapes: 6, canes: 79, map: MapScore { found: 50, right: 59 } }
  expect met.kept_peace() and met.grew_grove() and met.drew_map()
  expect not (missed.kept_peace() or missed.grew_grove() or missed.drew_map())
}

test "a scribble over the whole garden isn't a good map, however long one cane is rubbed" {
  var chalk = Chalk()
  for y in 0..1000 by 32 { chalk.draw(Point(0, y), Point(1300, y)) }
  for _ in 0..1000 { chalk.draw(Point(680, 560), Point(694, 560)) }
  expect Verdict(play_carefully(:pond, 1), chalk).map.points() < map_points_wanted
}

test "a cross on every cane misses Second sight, and tracing the stems wins it" {
  var played = idle_game(9), crosses = Chalk(), tracing = Chalk()
  for cane in played.grove.network.canes {
    Point { x, y } = cane.at
    crosses.draw(Point(x - 21, y), Point(x + 21, y))
    crosses.draw(Point(x, y - 21), Point(x, y + 21))
  }

  for joint in played.grove.network.joints { tracing.draw(joint.stem.from, joint.stem.to) }
  played.pass_year()

  (crossed, traced) = (Verdict(played, crosses), Verdict(played, tracing))
  expect crossed.map == MapScore { found: 40, right: 49 }
  expect crossed.map.points() == 19 and not crossed.drew_map()
  expect traced.map.points() == 87 and traced.drew_map()
}
