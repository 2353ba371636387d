// Which part of the garden the picture shows. The rules measure in whole centimeters, and the
// picture in meters.
import shading { Camera2d, Vec2, vec2 }
import ../rules/gardens
import ../rules/geometry { Point }

pub const garden_size: Vec2 = vec2(F32(gardens.width), F32(gardens.depth)) / 100
pub const margin: F32 = F32(gardens.margin) / 100

// This is in centimeters, for the plan.
pub const roof_in_sight = 110

pub fn in_meters(point: Point) -> Vec2 { vec2(F32(point.x), F32(point.y)) / 100 }

// The garden and a strip of each neighbor's always fit, whatever the picture's shape.
pub fn camera_for(width: F32, height: F32) -> Camera2d {
  wanted = garden_size + vec2(2 * margin, margin + F32(roof_in_sight) / 100)
  picture = vec2(max(width, 1), max(height, 1))
  size = picture * max(wanted.x / picture.x, wanted.y / picture.y)
  Camera2d { top_left: (wanted - size) / 2 - margin, size }
}

// The ground under a pixel of a picture of this size.
pub fn ground_at(pixel: Vec2, size: Vec2) -> Point {
  camera = camera_for(size.x, size.y)
  at = (camera.top_left + camera.size * pixel / size) * 100

  // A drag can go far outside the picture.
  limit = 10 * gardens.width
  Point(at.x.round().to_int_clamped(-limit, limit), at.y.round().to_int_clamped(-limit, limit))
}
