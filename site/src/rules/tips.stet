// How the growing tip of a runner finds its way.
import math { tau }
import ./geometry { Line, Point }
import ./joints { JointId }

// A heading counts notches clockwise from east. It isn't wrapped, so that headings can be compared.
pub type Heading = Int
pub const full_turn = 64

pub const joint_spacing = 22.0

const strides: List<Point> = List.filled_by(full_turn, notch => {
  angle = tau * F64(notch) / F64(full_turn)
  Point(
    (angle.cos() * joint_spacing).round().to_int_clamped(),
    (angle.sin() * joint_spacing).round().to_int_clamped(),
  )
})

// A tip keeps this far from a wall, so it's always plain which side of one a cane is on.
const clearance = 10

// A tip that would have to turn farther than this from its aim is stuck.
const sharpest_turn = 19

// This is how many notches a tip turns back toward its aim at each joint.
const recovery = 3

// `aim` is where the runner would go if it could, and `heading` is where it last went.
pub data Tip { joint: JointId, aim: Heading, heading: Heading, joints_left: Int }

pub fn stride_from(at: Point, heading: Heading) -> Line {
  stride = strides[heading.floor_mod(full_turn)]
  Line(at, Point(at.x + stride.x, at.y + stride.y))
}

pub fn heading_of(stem: Line) -> Heading {
  angle = F64(stem.to.y - stem.from.y).atan2(F64(stem.to.x - stem.from.x))
  (angle / tau * F64(full_turn)).round().to_int_clamped()
}

// The open heading that's nearest to the one it wants. So a tip slides along a wall, pressing
// against it, and curls round the end.
pub fn Tip.steer(self, at: Point, walls: [Line]) -> Heading? {
  wanted = @heading + (@aim - @heading).clamp(-recovery, recovery)
  onward = if @heading < @aim { -1 } else { 1 }
  for turn in 0..=sharpest_turn {
    for heading in [wanted + turn * onward, wanted - turn * onward] {
      if (heading - @aim).abs() <= sharpest_turn and is_open(stride_from(at, heading), walls) {
        return heading
      }
    }
  }

  none
}

fn is_open(stem: Line, walls: [Line]) -> Bool {
  not walls.any(wall => wall.touches(stem) or wall.passes_within(clearance, stem.to))
}

// Moves on to a new joint. A tip that's been turned aside slowly forgets where it was going.
pub fn Tip.move_to(edit self, joint: JointId, heading: Heading, wobble: Int) {
  (@joint, @heading) = (joint, heading)
  @aim += (heading - @aim).clamp(-1, 1) + wobble
  @joints_left -= 1
}
