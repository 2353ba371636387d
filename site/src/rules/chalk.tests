// Twenty joints run east from the origin, 20 cm apart.
fn straight_runner() -> Network {
  var network = Network([])
  _ = network.plant(Point(0, 0), 1000, 0)
  for id in 0..19 { _ = network.extend(id, Point(20 * id + 20, 0), 1) }
  network
}

test "a slow hand draws the same line as a quick one" {
  var slow = Chalk(), quick = Chalk(), at = Point(0, 0)
  for x in 0..=100 { at = slow.draw(at, Point(x, 0)) }
  expect quick.draw(Point(0, 0), Point(100, 0)) == at == Point(98, 0)
  expect slow == quick and quick.marks.size == 7
}

test "the brush takes off only what it passes over" {
  var chalk = Chalk()
  chalk.draw(Point(0, 0), Point(140, 0))
  chalk.brush_off(Line(Point(70, -300), Point(70, 300)))
  expect chalk.marks.map(mark => mark.from.x) == [0, 14, 112, 126]
}

test "a map is marked for what it found and for what it got wrong" {
  var chalk = Chalk()
  expect chalk.score(straight_runner()) == MapScore { found: 0, right: 0 }
  chalk.draw(Point(0, 10), Point(182, 10))
  expect chalk.score(straight_runner()) == MapScore { found: 50, right: 100 }

  // Beside those ten joints, this chalks thirteen patches of empty ground.
  chalk.draw(Point(0, 30), Point(182, 30))
  expect chalk.score(straight_runner()) == MapScore { found: 50, right: 43 }
  expect chalk.score(straight_runner()).points() == 21
}

type Along = Int where 0 <= it <= 400
type Beside = Int where -40 <= it <= 40

test "only finding more runner raises a score, and going over a line again changes nothing" (
  strokes: [(Along, Beside, Along, Beside); 6],
) {
  var chalk = Chalk()
  for (a, b, c, d) in strokes {
    before = chalk.score(straight_runner())
    chalk.draw(Point(a, b), Point(c, d))
    after = chalk.score(straight_runner())
    expect after.found > before.found or after.points() <= before.points()

    chalk.draw(Point(a, b), Point(c, d))
    expect chalk.score(straight_runner()) == after
  }
}

test "a stroke that strays off the picture isn't marked down for what can't be seen" {
  var to_edge = Chalk(), beyond = Chalk()
  to_edge.draw(Point(378, 0), Point(-230, 0))
  beyond.draw(Point(378, 0), Point(-900, 0))
  expect beyond.score(straight_runner()) == to_edge.score(straight_runner())
}

fn score_of(from: Point, to: Point) -> MapScore {
  var chalk = Chalk()
  chalk.draw(from, to)
  chalk.score(straight_runner())
}

test "a stroke along a runner finds it whichever way it's drawn, and one across it doesn't" {
  expect score_of(Point(0, 10), Point(182, 10)) == MapScore { found: 50, right: 100 }
  expect score_of(Point(182, 10), Point(0, 10)) == MapScore { found: 50, right: 100 }
  expect score_of(Point(200, -14), Point(200, 14)) == MapScore { found: 0, right: 0 }
}

test "a mark that's 25 degrees off finds its joint, and one that's 34 degrees off doesn't" {
  expect score_of(Point(194, -3), Point(207, 3)) == MapScore { found: 5, right: 100 }
  expect score_of(Point(194, -4), Point(206, 4)) == MapScore { found: 0, right: 0 }
}

test "a planted joint is found from any direction" {
  expect score_of(Point(0, -14), Point(0, 14)) == MapScore { found: 5, right: 100 }
}

test "a joint is found along the stem that leads to it, even a cut one, and not the next" {
  var network = Network([]), east = Chalk(), south = Chalk()
  _ = network.plant(Point(0, 0), 1000, 0)
  _ = network.extend(0, Point(22, 0), 1)
  _ = network.extend(1, Point(22, 22), 2)
  if each(false, true) { network.cut_along(Line(Point(10, -20), Point(10, 20)), 3) }
  east.draw(Point(15, 0), Point(29, 0))
  south.draw(Point(22, -7), Point(22, 7))
  expect east.score(network) == MapScore { found: 33, right: 100 }
  expect south.score(network) == MapScore { found: 0, right: 0 }
}
