// The outline of what the player is about to do.
import math { tau }
import shading { Rgb, Vec2, direction, srgb }
import ../rules/aiming { Aim }
import ../rules/chalk { brush_radius }
import ../rules/game { TrenchKind, hole_radius }
import ../rules/geometry { Line, Point }
import ./dabs { Dab, dot, stroke }
import ./earthworks { barrier_blue, peg_orange }
import ./framing { in_meters }

const twine = srgb(0xfffbe8)

pub type Cursor =
  | trench(kind: TrenchKind, aim: Aim)
  | hole(at: Point)
  | chalk(at: Point)
  | brush(at: Point)

pub fn Cursor.dabs(self) -> List<Dab> {
  match self {
    :trench(kind, aim) =>
      string_line(aim.outline(), if kind == :barrier { barrier_blue } else { peg_orange })
    :hole(at) => dotted_ring(in_meters(at), F32(hole_radius) / 100)
    :chalk(at) => [dot(in_meters(at), 0.05, twine)]
    :brush(at) => dotted_ring(in_meters(at), F32(brush_radius) / 100)
  }
}

fn string_line(line: Line, color: Rgb) -> List<Dab> {
  (from, to) = (in_meters(line.from), in_meters(line.to))
  [
    stroke(from, to, 0.12, twine).flat(0.55),
    stroke(from, to, 0.03, color).flat(),
    dot(from, 0.075, color),
    dot(to, 0.075, color),
  ]
}

fn dotted_ring(center: Vec2, radius: F32) -> List<Dab> {
  List.filled_by(24, k => dot(center + direction(F32(k) / 24 * tau) * radius, 0.028, twine).flat())
}
