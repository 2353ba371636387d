// The things that people have left out.
import math { tau }
import shading { direction, srgb, vec2 }
import ./dabs { Dab, dot, stroke }
import ./obstacles { Shape }

const enamel = srgb(0xf7f4ea)
const teak = srgb(0xa8703c)
const canvas_green = srgb(0x3f8a80)
const ball_yellow = srgb(0xf7d038)

// A table is laid for tea.
pub fn on_patio(patio: Shape) -> List<Dab> {
  center = patio.center - vec2(0.5, 0)
  var dabs: List<Dab> = [
    dot(center, 0.46, teak * 0.6).flat().raised(0.6, 0.6),
    dot(center, 0.42, teak).flat(),
  ]
  for seat in 0..2 {
    outward = direction(F32(seat) * tau / 2 + 0.2)
    (chair, across) = (center + outward * 0.8, outward.perpendicular() * 0.2)
    back = chair + outward * 0.2
    dabs.push(dot(chair, 0.23, canvas_green).flat().raised(0.4, 0.4))
    dabs.push(stroke(back - across, back + across, 0.045, teak).raised(0.6, 0.6))
    dabs.push(dot(center + outward * 0.28, 0.06, enamel))
  }

  dabs + [stroke(center, center + vec2(0.04, 0.16), 0.022, enamel), dot(center, 0.095, enamel)]
}

pub const croquet: List<Dab> =
  hoops() + [dot(vec2(7.6, -0.7), 0.065, ball_yellow).raised(0.15, 0.15)]

fn hoops() -> List<Dab> {
  [vec2(2.4, -0.9), vec2(4, -1.75), vec2(8.3, -0.8), vec2(11, -1.5)].flat_map(left => {
    (right, up) = (left + vec2(0.2, 0), vec2(0, -0.22))
    [
      stroke(left, left + up, 0.018, enamel).raised(0, 0.5),
      stroke(right, right + up, 0.018, enamel).raised(0, 0.5),
      stroke(left + up, right + up, 0.018, enamel).raised(0.5, 0.5),
    ]
  })
}
