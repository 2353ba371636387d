// Points and straight lines on the ground, in whole centimeters. x runs east and y runs south.
import json { Json }

// A kilometer each way is far more than a garden needs, and no product below can overflow.
pub const farthest = 100_000
pub type Coordinate = Int where -farthest <= it <= farthest

pub data Point is Json { x: Coordinate, y: Coordinate }
pub data Line is Json { from: Point, to: Point }

pub fn Point.new(x: Coordinate, y: Coordinate) -> Point { Point { x, y } }
pub fn Line.new(from: Point, to: Point) -> Line { Line { from, to } }

pub fn Point.distance_squared(self, other: Point) -> Int {
  (@x - other.x) * (@x - other.x) + (@y - other.y) * (@y - other.y)
}

pub fn Point.is_within(self, reach: Int, other: Point) -> Bool {
  @distance_squared(other) <= reach * reach
}

// The length is rounded down.
pub fn Line.length(self) -> Size {
  F64(@from.distance_squared(@to)).sqrt().to_int_clamped(0, 1 << 32)
}

// The point that's `part` out of `whole` of the way along, which may be past either end.
pub fn Line.point_at(self, part: Int, whole: Int) -> Point {
  if whole == 0 { return @from }
  Point(@from.x + (@to.x - @from.x) * part / whole, @from.y + (@to.y - @from.y) * part / whole)
}

// The whole point that's nearest to being this fraction of the way along.
pub fn Line.point_along(self, fraction: F64) -> Point {
  Point(
    @from.x + (F64(@to.x - @from.x) * fraction).round().to_int_clamped(),
    @from.y + (F64(@to.y - @from.y) * fraction).round().to_int_clamped(),
  )
}

pub fn Line.middle(self) -> Point { @point_at(1, 2) }

pub fn Line.nearest_to(self, point: Point) -> Point {
  whole = @from.distance_squared(@to)
  part = (point.x - @from.x) * (@to.x - @from.x) + (point.y - @from.y) * (@to.y - @from.y)
  @point_at(part.clamp(0, whole), whole)
}

pub fn Line.passes_within(self, reach: Int, point: Point) -> Bool {
  @nearest_to(point).is_within(reach, point)
}

// Whether the lines are within 30 degrees of each other, whichever way each runs. That angle's
// tangent, squared, is a third.
pub fn Line.lies_along(self, other: Line) -> Bool {
  (east, south) = (other.to.x - other.from.x, other.to.y - other.from.y)
  along = (@to.x - @from.x) * east + (@to.y - @from.y) * south
  across = (@to.x - @from.x) * south - (@to.y - @from.y) * east
  3 * across * across < along * along
}

// Whether the lines have any point in common, even an end. So nothing can slip between two walls
// that meet at a corner.
pub fn Line.touches(self, other: Line) -> Bool {
  spans_overlap(@from.x, @to.x, other.from.x, other.to.x)
    and spans_overlap(@from.y, @to.y, other.from.y, other.to.y)
    and not @has_on_one_side(other)
    and not other.has_on_one_side(self)
}

fn spans_overlap(a: Int, b: Int, c: Int, d: Int) -> Bool {
  min(a, b) <= max(c, d) and min(c, d) <= max(a, b)
}

fn Line.has_on_one_side(self, other: Line) -> Bool {
  (first, second) = (@side_of(other.from), @side_of(other.to))
  (first > 0 and second > 0) or (first < 0 and second < 0)
}

// This is positive to the line's right, negative to its left, and zero in line with it.
pub fn Line.side_of(self, point: Point) -> Int {
  (@to.x - @from.x) * (point.y - @from.y) - (@to.y - @from.y) * (point.x - @from.x)
}

// The point i/n of the way along one line is also j/n of the way along the other.
spec fn meet_at(a: Line, b: Line, i: Int, j: Int, n: Int) -> Bool {
  n > 0
    and 0 <= i <= n
    and 0 <= j <= n
    and a.from.x * (n - i) + a.to.x * i == b.from.x * (n - j) + b.to.x * j
    and a.from.y * (n - i) + a.to.y * i == b.from.y * (n - j) + b.to.y * j
}

// The rule about barriers rests on `touches`, so this shows that it misses no meeting.
pub proof fn lines_that_meet_touch(a: Line, b: Line, i: Int, j: Int, n: Int) {
  require meet_at(a, b, i, j, n)
  claim a.touches(b)

  // The meeting point is within both lines' spans each way, so the spans overlap.
  lies_between(a.from.x, a.to.x, i, n)
  lies_between(a.from.y, a.to.y, i, n)
  lies_between(b.from.x, b.to.x, j, n)
  lies_between(b.from.y, b.to.y, j, n)

  // Neither line can have the other wholly on one side.
  straddles(a, b, i, j, n)
  straddles(b, a, j, i, n)
}

proof fn lies_between(a: Int, b: Int, i: Int, n: Int) {
  require 0 <= i <= n
  claim min(a, b) * n <= a * (n - i) + b * i <= max(a, b) * n
}

proof fn straddles(a: Line, b: Line, i: Int, j: Int, n: Int) {
  require meet_at(a, b, i, j, n)
  claim not a.has_on_one_side(b)

  // The meeting point is in line with `a`, and is a weighted mean of the ends of `b`.
  prove a.side_of(b.from) * (n - j) + a.side_of(b.to) * j == 0
}
