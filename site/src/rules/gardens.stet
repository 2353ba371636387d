// The gardens that can be played. Each is fenced on three sides, with a neighbor beyond each fence
// and a row of houses to the south. A fence doesn't reach underground, but a foundation does.
import json { Json }
import math { tau }
import ./geometry { Line, Point, farthest }
import ./shapes { Course, ellipse_is_entered, rectangle_is_entered }

pub const width = 1300
pub const depth = 1000

// How much of each neighbor's garden is in sight.
pub const margin = 230

pub type Neighbor = west | north | east

// Whose ground this is, or none if it's the player's.
pub fn neighbor_at(point: Point) -> Neighbor? {
  claim (result is none) == (0 <= point.x <= width and point.y >= 0)

  if point.y < 0 { return :north }
  if point.x < 0 { return :west }
  if point.x > width { return :east }
  none
}

pub fn is_in_sight(point: Point) -> Bool {
  -margin < point.x < width + margin and -margin < point.y < depth
}

// The nearest point that's in the player's own garden.
pub fn keep_inside(point: Point) -> Point {
  Point(point.x.clamp(0, width), point.y.clamp(0, depth))
}

// How far along a line it enters the player's own garden and leaves it, from 0 to 1. A line that
// runs along a fence, or along the house, is in the garden.
pub fn passage_through_garden(line: Line) -> (F64, F64)? {
  var enters = 0.0, leaves = 1.0
  for side, from in depths_inside(line.from) {
    to = depths_inside(line.to)[side]
    if from < 0 and to < 0 { return none }
    if from < 0 { enters = max(enters, F64(from) / F64(from - to)) }
    if to < 0 { leaves = min(leaves, F64(from) / F64(from - to)) }
  }

  if enters < leaves { (enters, leaves) } else { none }
}

// How far a point is inside each of the garden's four sides.
fn depths_inside(point: Point) -> [Int; 4] { [point.x, width - point.x, point.y, depth - point.y] }

pub const fences: List<Line> = [
  Line(Point(0, 0), Point(0, depth)),
  Line(Point(width, 0), Point(width, depth)),
  Line(Point(-farthest, 0), Point(farthest, 0)),
]

// A barrier has to touch an obstacle's edge, so a trench may go this many centimeters into one.
const deepest_bite = 3

pub type ObstacleKind = pond | boulder | shed | patio

// Ponds and boulders are ellipses, and the rest are rectangles.
pub data Obstacle { kind: ObstacleKind, center: Point, half_width: Int, half_depth: Int }

fn place(kind: ObstacleKind, x: Int, y: Int, half_width: Int, half_depth: Int) -> Obstacle {
  Obstacle { kind, center: Point(x, y), half_width, half_depth }
}

pub fn Obstacle.covers(self, point: Point) -> Bool {
  east = F64(point.x - @center.x) / F64(@half_width)
  south = F64(point.y - @center.y) / F64(@half_depth)
  if @is_round() { east * east + south * south < 1.0 } else { max(east.abs(), south.abs()) < 1.0 }
}

// Whether the point i/n of the way along a line is in what's left of the obstacle, when 3 cm are
// taken off each side.
pub spec fn Obstacle.is_deep_at(self, line: Line, i: Int, n: Int) -> Bool {
  east = (line.from.x - @center.x) * (n - i) + (line.to.x - @center.x) * i
  south = (line.from.y - @center.y) * (n - i) + (line.to.y - @center.y) * i
  (a, b) = (@half_width - 3, @half_depth - 3)
  0 <= i <= n
    and if @kind is :pond | :boulder {
      b * b * east * east + a * a * south * south < a * a * b * b * n * n
    } else {
      east.abs() < a * n and south.abs() < b * n
    }
}

// Whether a line goes farther in than a trench may.
fn Obstacle.is_pierced_by(self, line: Line) -> Bool {
  claim result or every i: Int, n: Int { not @is_deep_at(line, i, n) }

  (a, b) = (@half_width - deepest_bite, @half_depth - deepest_bite)
  course = Course {
    x: line.from.x - @center.x,
    y: line.from.y - @center.y,
    east: line.to.x - line.from.x,
    south: line.to.y - line.from.y,
  }

  enters = if @is_round() { course.enters_ellipse(a, b) } else { course.enters_rectangle(a, b) }
  prove every i: Int, n: Int { enters or not @is_deep_at(line, i, n) } by {
    (x, y) = (course.x * n + course.east * i, course.y * n + course.south * i)
    if @is_deep_at(line, i, n) {
      if @is_round() {
        ellipse_is_entered(course, a, b, x, y, i, n)
      } else {
        rectangle_is_entered(course, a, b, x, y, i, n)
      }
    }
  }

  enters
}

// How far along a line it goes in at one side and comes out at another, from 0 to 1. A line that
// only touches a corner, or runs along a side, doesn't go in.
pub fn Obstacle.passage_of(self, line: Line) -> (F64, F64)? {
  var goes_in = 0.0, comes_out = 1.0
  for side in @sides() {
    (from, to) = (side.side_of(line.from), side.side_of(line.to))
    if from <= 0 and to <= 0 { return none }
    if from < 0 { goes_in = max(goes_in, F64(from) / F64(from - to)) }
    if to < 0 { comes_out = min(comes_out, F64(from) / F64(from - to)) }
  }

  if goes_in < comes_out { (goes_in, comes_out) } else { none }
}

// The edge that stops a runner. The obstacle is to the right of each side.
pub fn Obstacle.sides(self) -> List<Line> {
  corners = @corners()
  List.filled_by(corners.size, k => Line(corners[k], corners[(k + 1) % corners.size]))
}

pub fn Obstacle.is_round(self) -> Bool { @kind is :pond | :boulder }

fn Obstacle.corners(self) -> List<Point> {
  if not @is_round() {
    return [@point(-1.0, -1.0), @point(1.0, -1.0), @point(1.0, 1.0), @point(-1.0, 1.0)]
  }

  sides = 20
  List.filled_by(sides, k => {
    angle = tau * F64(k) / F64(sides)
    @point(angle.cos(), angle.sin())
  })
}

fn Obstacle.point(self, east: F64, south: F64) -> Point {
  Point(
    @center.x + (east * F64(@half_width)).round().to_int_clamped(),
    @center.y + (south * F64(@half_depth)).round().to_int_clamped(),
  )
}

// `barrier` is in centimeters. `head_start` is how many years the bamboo has had to itself.
pub table Garden | title: Str      | barrier: Size | cuts: Size | canes_wanted: Int | head_start: Int {
  pond           | "The Lily Pond" | 1400          | 6          | 80                | 2
  rockery        | "The Rockery"   | 1100          | 6          | 90                | 3
  twins          | "Two Groves"    | 1400          | 8          | 90                | 2
  lawn           | "The Open Lawn" | 1200          | 10         | 80                | 3
}

Garden is Json

pub fn Garden.plantings(self) -> List<Point> {
  match self {
    :pond => [Point(680, 560)]
    :rockery => [Point(640, 560)]
    :twins => [Point(340, 640), Point(980, 400)]
    :lawn => [Point(720, 700)]
  }
}

pub fn Garden.obstacles(self) -> List<Obstacle> {
  match self {
    :pond => [
      place(:pond, 240, 400, 150, 210),
      place(:patio, 380, 910, 210, 90),
      place(:shed, 1130, 150, 130, 110),
      place(:boulder, 620, 130, 75, 55),
      place(:boulder, 1130, 640, 60, 80),
    ]
    :rockery => [
      place(:patio, 950, 910, 210, 90),
      place(:boulder, 170, 720, 70, 95),
      place(:boulder, 190, 340, 85, 75),
      place(:boulder, 480, 130, 100, 60),
      place(:boulder, 880, 140, 85, 65),
      place(:boulder, 1140, 420, 70, 105),
      place(:boulder, 800, 430, 45, 38),
      place(:boulder, 470, 700, 40, 48),
    ]
    :twins => [
      place(:pond, 560, 270, 220, 125),
      place(:patio, 890, 910, 180, 90),
      place(:shed, 140, 150, 100, 120),
      place(:boulder, 780, 590, 65, 80),
    ]
    :lawn => [
      place(:patio, 270, 880, 180, 120),
      place(:pond, 1040, 260, 125, 100),
    ]
  }
}

pub fn Garden.obstructs(self, line: Line) -> Bool {
  @obstacles().any(obstacle => obstacle.is_pierced_by(line))
}

// All that stops a runner before any barrier is buried.
pub fn Garden.walls(self) -> List<Line> {
  var walls: List<Line> = [Line(Point(-farthest, depth), Point(farthest, depth))]
  for obstacle in @obstacles() { walls.append(obstacle.sides()) }
  walls
}
