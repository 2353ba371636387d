// What ground several bands cover between them. Only points at whole centimeters count.
import ./bands { Band }
import ./geometry { Coordinate, Point, farthest }

pub type Radius = Int where 0 < it <= farthest

pub spec fn is_among(point: Point, bands: [Band]) -> Bool {
  any band in bands { band.includes(point) }
}

// Whether all the ground within `radius` of a point is covered.
pub fn covers_disc(bands: [Band], center: Point, radius: Radius) -> Bool {
  claim result == every point: Point {
    if point.is_within(radius, center) { is_among(point, bands) }
  }

  // This only saves work.
  near = bands.filter(band => band.is_near(radius, center))
  prove every point: Point {
    if point.is_within(radius, center) { is_among(point, near) == is_among(point, bands) }
  }

  for y in center.y - radius..=center.y + radius {
    invariant every point: Point {
      if point.y < y and point.is_within(radius, center) { is_among(point, bands) }
    }

    span = half_row(radius, y - center.y)
    prove every point: Point {
      if point.y == y {
        point.is_within(radius, center) == ((point.x - center.x).abs() <= span)
      }
    }

    if not covers_row(near, center.x - span, center.x + span, y) { return false }
  }

  true
}

// A row that no one band covers may be shared between several, so it's tried in halves.
fn covers_row(bands: [Band], west: Coordinate, east: Coordinate, y: Coordinate) -> Bool {
  require west <= east
  claim result == every point: Point {
    if point.y == y and west <= point.x <= east { is_among(point, bands) }
  }

  if bands.any(band => band.covers_row(west, east, y)) { return true }
  if west == east { return false }

  half = west + (east - west) / 2
  covers_row(bands, west, half, y) and covers_row(bands, half + 1, east, y)
}

// How far east or west a disc reaches, this far south of its center.
fn half_row(radius: Radius, south: Int) -> Int {
  require -radius <= south <= radius
  claim 0 <= result <= radius
  claim every east: Int {
    (east * east + south * south <= radius * radius) == (east.abs() <= result)
  }

  var span = radius
  while span * span + south * south > radius * radius { span -= 1 }

  span
}
