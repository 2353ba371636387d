// Whether a straight line goes into a rectangle or an ellipse, worked out in whole numbers. Each
// shape is centered on the origin, and reaches `a` to the east and `b` to the south.

// This starts at (x, y), and goes so far east and so far south.
pub data Course { x: Int, y: Int, east: Int, south: Int }

// How far the origin is from being in line with it, times its length.
fn Course.offset(self) -> Int { @x * @south - @y * @east }

pub fn Course.enters_rectangle(self, a: Int, b: Int) -> Bool {
  overlaps(@x, @east, a)
    and overlaps(@y, @south, b)
    and ((@east == 0 and @south == 0) or @offset().abs() < a * @south.abs() + b * @east.abs())
}

fn overlaps(from: Int, step: Int, reach: Int) -> Bool {
  min(from, from + step) < reach and max(from, from + step) > -reach
}

// Either an end is inside, or it starts inward, ends outward and passes near enough in between.
pub fn Course.enters_ellipse(self, a: Int, b: Int) -> Bool {
  (start, slope, span) = @approach(b * b, a * a)
  min(start, start + 2 * slope + span) < a * a * b * b
    or (slope < 0 < slope + span and @offset() * @offset() < span)
}

// At the point that's t of the way along, p x² + q y² comes to start + 2 slope t + span t².
fn Course.approach(self, p: Int, q: Int) -> (Int, Int, Int) {
  start = p * @x * @x + q * @y * @y
  slope = p * @x * @east + q * @y * @south
  span = p * @east * @east + q * @south * @south
  (start, slope, span)
}

// The rest shows that neither test misses a point. (x, y) is i/n of the way along, scaled up by n.
spec fn Course.passes(self, x: Int, y: Int, i: Int, n: Int) -> Bool {
  0 <= i <= n and x == @x * n + @east * i and y == @y * n + @south * i
}

pub proof fn rectangle_is_entered(course: Course, a: Int, b: Int, x: Int, y: Int, i: Int, n: Int) {
  require course.passes(x, y, i, n) and x.abs() < a * n and y.abs() < b * n
  claim course.enters_rectangle(a, b)

  has_overlap(course.x, course.east, a, i, n)
  has_overlap(course.y, course.south, b, i, n)
  passes_near(course.offset(), course.east, course.south, a, b, x, y, n)
}

proof fn passes_near(offset: Int, east: Int, south: Int, a: Int, b: Int, x: Int, y: Int, n: Int) {
  require n >= 0 and offset * n == x * south - y * east and x.abs() < a * n and y.abs() < b * n
  claim (east == 0 and south == 0) or offset.abs() < a * south.abs() + b * east.abs()

  scales(x, a * n, south)
  scales(y, b * n, east)
}

proof fn has_overlap(from: Int, step: Int, reach: Int, i: Int, n: Int) {
  require 0 <= i <= n and (from * n + step * i).abs() < reach * n
  claim min(from, from + step) < reach and max(from, from + step) > -reach
}

proof fn scales(small: Int, large: Int, factor: Int) {
  require small.abs() < large
  claim factor == 0 or (small * factor).abs() < large * factor.abs()
}

pub proof fn ellipse_is_entered(course: Course, a: Int, b: Int, x: Int, y: Int, i: Int, n: Int) {
  require course.passes(x, y, i, n) and b * b * x * x + a * a * y * y < a * a * b * b * n * n
  claim course.enters_ellipse(a, b)

  (start, slope, span) = course.approach(b * b, a * a)
  (rim, miss) = (a * a * b * b, course.offset() * course.offset())
  lagranges_identity(course, b * b, a * a)
  dips_below(start, slope, span, rim, miss, i, n)
}

proof fn lagranges_identity(course: Course, p: Int, q: Int) {
  spec terms = course.approach(p, q)
  claim terms.0 * terms.2 - terms.1 * terms.1 == q * p * (course.offset() * course.offset())
}

// A parabola is lowest at one end of a range, or else at its turning point.
proof fn dips_below(start: Int, slope: Int, span: Int, rim: Int, miss: Int, i: Int, n: Int) {
  require 0 <= i <= n and span >= 0 and rim >= 0 and start * span - slope * slope == rim * miss
  require start * n * n + 2 * slope * n * i + span * i * i < rim * n * n
  claim min(start, start + 2 * slope + span) < rim or (slope < 0 < slope + span and miss < span)

  // It rises all the way, falls all the way, or turns in between.
  if slope >= 0 {
    prove slope * n * i >= 0 and span * i * i >= 0
  } else if slope + span <= 0 {
    prove (slope + span) * n * (n - i) <= 0 and span * (n - i) * (n - i) >= 0
  } else {
    prove span * (rim * n * n - start * n * n - 2 * slope * n * i - span * i * i) > 0
  }
}
