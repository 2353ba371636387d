// A straight band of ground with round ends, which is the shape of a peephole, of a spade cut and
// of the ground near a drag.
import ./geometry { Coordinate, Line, Point }

// The ground that's within `reach` of a line.
pub data Band { line: Line, reach: Int } where reach > 0

// How far a point is beside the line, and how far past its nearer end, both times the line's
// length. A peephole's line has no length or direction, so there they're just how far east and
// south it is.
spec fn offsets(line: Line, point: Point) -> (Int, Int) {
  (east, south) = (line.to.x - line.from.x, line.to.y - line.from.y)
  (x, y) = (point.x - line.from.x, point.y - line.from.y)
  if line.from == line.to { return (x, y.abs()) }
  (east * y - south * x, excess(progress(line, point), east * east + south * south))
}

spec fn progress(line: Line, point: Point) -> Int {
  (point.x - line.from.x) * (line.to.x - line.from.x)
    + (point.y - line.from.y) * (line.to.y - line.from.y)
}

spec fn excess(part: Int, whole: Int) -> Int { max(0, max(-part, part - whole)) }

spec fn Band.bound(self) -> Int {
  @reach * @reach * max(@line.from.distance_squared(@line.to), 1)
}

pub spec fn Band.includes(self, point: Point) -> Bool {
  (beside, past) = offsets(@line, point)
  beside * beside + past * past <= @bound()
}

// Unlike `Line.passes_within`, this doesn't round.
pub fn Band.covers(self, point: Point) -> Bool {
  claim result == @includes(point)

  (from, to) = (@line.from, @line.to)
  proof is_round_at_its_ends(self, point)
  along = (point.x - from.x) * (to.x - from.x) + (point.y - from.y) * (to.y - from.y)
  if along <= 0 { return from.is_within(@reach, point) }
  if along >= from.distance_squared(to) { return to.is_within(@reach, point) }
  across = @line.side_of(point)
  prove offsets(@line, point) == (across, 0)
  across * across <= @reach * @reach * from.distance_squared(to)
}

proof fn is_round_at_its_ends(band: Band, point: Point) {
  spec line = band.line
  spec whole = line.from.distance_squared(line.to)
  spec square = band.reach * band.reach
  claim (whole > 0) == (line.from != line.to)
  claim if progress(line, point) <= 0 {
    band.includes(point) == (line.from.distance_squared(point) <= square)
  }

  claim if progress(line, point) >= whole {
    band.includes(point) == (line.to.distance_squared(point) <= square)
  }

  if whole > 0 {
    // Pythagoras holds along the line and across it, as it does east and south.
    (beside, past) = offsets(line, point)
    (ahead, behind) = (progress(line, point), progress(line, point) - whole)
    if ahead <= 0 {
      prove past == -ahead
      scales(beside, past, line.from.distance_squared(point), square, whole, band.bound())
    } else if behind >= 0 {
      prove past == behind
      scales(beside, past, line.to.distance_squared(point), square, whole, band.bound())
    }
  }
}

proof fn scales(x: Int, y: Int, a: Int, b: Int, factor: Int, bound: Int) {
  require factor > 0 and x * x + y * y == a * factor and bound == b * factor
  claim (x * x + y * y <= bound) == (a <= b)
}

// A band is convex, so it's enough to try the row's two ends.
pub fn Band.covers_row(self, west: Coordinate, east: Coordinate, y: Coordinate) -> Bool {
  claim every point: Point {
    if result and point.y == y and west <= point.x <= east { @includes(point) }
  }

  (first, last) = (Point(west, y), Point(east, y))
  prove every point: Point {
    if point.y == y and west <= point.x <= east and @includes(first) and @includes(last) {
      @includes(point)
    }
  } by {
    if point.y == y and west < point.x < east and @includes(first) and @includes(last) {
      includes_between(self, first, point, last)
    }
  }

  @covers(first) and @covers(last)
}

proof fn includes_between(band: Band, first: Point, point: Point, last: Point) {
  require first.y == point.y == last.y and first.x < point.x < last.x
  require band.includes(first) and band.includes(last)
  claim band.includes(point)

  // The point is a weighted mean of the other two, so its offsets are no more than the mean of
  // theirs.
  (u, v) = (last.x - point.x, point.x - first.x)
  (a, b) = offsets(band.line, first)
  (c, d) = offsets(band.line, last)
  (x, y) = offsets(band.line, point)
  line = band.line
  if line.from != line.to {
    excess_is_convex(
      progress(line, first),
      progress(line, last),
      progress(line, point),
      u,
      v,
      line.from.distance_squared(line.to),
    )
  }

  disc_is_convex(a, b, c, d, x, y, u, v, band.bound())
}

proof fn excess_is_convex(a: Int, b: Int, x: Int, u: Int, v: Int, whole: Int) {
  require u > 0 and v > 0 and x * (u + v) == a * u + b * v
  claim 0 <= excess(x, whole) * (u + v) <= excess(a, whole) * u + excess(b, whole) * v
}

proof fn square_grows(small: Int, large: Int) {
  require 0 <= small <= large
  claim small * small <= large * large
}

// (x, y) is no farther out than a weighted mean of (a, b) and (c, d).
proof fn disc_is_convex(
  a: Int,
  b: Int,
  c: Int,
  d: Int,
  x: Int,
  y: Int,
  u: Int,
  v: Int,
  bound: Int,
) {
  require u > 0 and v > 0 and a * a + b * b <= bound and c * c + d * d <= bound
  require x * (u + v) == a * u + c * v and 0 <= y * (u + v) <= b * u + d * v
  claim x * x + y * y <= bound

  (n, p, q) = (u + v, a * u + c * v, b * u + d * v)
  prove u * v * (a * c + b * d) <= u * v * bound
  prove u * u * (a * a + b * b) <= u * u * bound
  prove v * v * (c * c + d * d) <= v * v * bound
  square_grows(y * n, q)
  prove (x * n) * (x * n) == p * p
}

// Whether the band may have any ground within `distance` of a point.
pub fn Band.is_near(self, distance: Int, center: Point) -> Bool {
  require distance > 0
  claim result
    or every point: Point { not (point.is_within(distance, center) and @includes(point)) }

  wider = Band { ..self, reach: @reach + distance }
  prove every point: Point {
    if point.is_within(distance, center) and @includes(point) { wider.includes(center) }
  } by {
    if point.is_within(distance, center) and @includes(point) {
      widens(self, wider, point, center, distance)
    }
  }

  wider.covers(center)
}

proof fn widens(band: Band, wider: Band, point: Point, center: Point, distance: Int) {
  require distance > 0 and wider.line == band.line and wider.reach == band.reach + distance
  require band.includes(point) and point.distance_squared(center) <= distance * distance
  claim wider.includes(center)

  // Going from the point to the center moves the offsets no farther than it moves on the ground.
  line = band.line
  whole = max(line.from.distance_squared(line.to), 1)
  (a, b) = offsets(line, point)
  (x, y) = offsets(line, center)
  (east, south) = (center.x - point.x, center.y - point.y)
  step = if line.from == line.to { south } else { progress(line, center) - progress(line, point) }
  if line.from != line.to {
    pythagoras(line.to.x - line.from.x, line.to.y - line.from.y, east, south, x - a, step, whole)
  }

  is_no_longer(x - a, y - b, step, east * east + south * south, distance * distance, whole)
  lengths_add(a, b, x, y, band.reach, distance, wider.reach, whole)
}

proof fn pythagoras(p: Int, q: Int, x: Int, y: Int, across: Int, along: Int, whole: Int) {
  require across == p * y - q * x and along == p * x + q * y and whole == p * p + q * q
  claim across * across + along * along == (x * x + y * y) * whole
}

proof fn is_no_longer(x: Int, y: Int, step: Int, a: Int, b: Int, factor: Int) {
  require y.abs() <= step.abs() and x * x + step * step == a * factor and a <= b and factor > 0
  claim x * x + y * y <= b * factor
}

// The triangle inequality, with each length squared and multiplied by `factor`.
proof fn lengths_add(a: Int, b: Int, x: Int, y: Int, r: Int, s: Int, sum: Int, factor: Int) {
  require r > 0 and s > 0 and sum == r + s and a * a + b * b <= r * r * factor
  require (x - a) * (x - a) + (y - b) * (y - b) <= s * s * factor
  claim x * x + y * y <= sum * sum * factor

  (c, d) = (x - a, y - b)
  prove (s * a - r * c) * (s * a - r * c) + (s * b - r * d) * (s * b - r * d) >= 0
  prove s * s * (a * a + b * b) <= s * s * (r * r * factor)
  prove a * c + b * d <= r * s * factor
}
