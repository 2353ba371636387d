// The fence, which is all above ground.
import shading { Vec2, random, srgb, vec2 }
import ./dabs { Dab, dot, stroke }
import ./framing { garden_size }

const boards = srgb(0xc9a574)
const posts = srgb(0x8f6a44)
const panel_length: F32 = 1

// The northern fence runs on past the other neighbors, for the sake of wide windows.
pub const fence: List<Dab> = panels(vec2(0, 0), vec2(0, 1), 10)
  + panels(vec2(garden_size.x, 0), vec2(0, 1), 10)
  + panels(vec2(-24, 0), vec2(1, 0), 60)

fn panels(start: Vec2, along: Vec2, count: Int) -> List<Dab> {
  var dabs = List<Dab>()
  for k in 0..count {
    from = start + along * (F32(k) * panel_length)
    rail =
      stroke(from, from + along * (panel_length - 0.05), 0.055, boards * (0.8 + random(k) * 0.35))

    // Rails at three heights make one solid shadow.
    for level in 1..=3 { dabs.push(rail.raised(F32(level) * 0.35, F32(level) * 0.35)) }
    dabs.push(dot(from, 0.095, posts).raised(0, 1.3))
  }

  dabs
}
