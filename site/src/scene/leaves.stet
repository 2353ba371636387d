// Every leaf and petal in the garden. There are thousands, so plants place theirs on the GPU.
import gpu
import graphics { Fragment, RenderPass }
import shading { Quad, Rgb, Vec2, abs, random, saturate, smoothstep, sqrt, white }
import ./weather { Weather, shadow_slant }

// `span` goes from the base to the tip, and `breadth` is the width over the length.
pub data Leaf { base: Vec2, span: Vec2, breadth: F32, color: Rgb, height: F32, opacity: F32 = 1 }

// One of up to eight random numbers that belong to a seed. It runs from -1 to 1.
pub fn quirk(seed: Int, which: Int) -> F32 { random(seed *% 8 +% which) * 2 - 1 }

fn Leaf.quad(self, shift: Vec2) -> Quad {
  half = @span / 2
  Quad { center: @base + half + shift, across: half, down: half.perpendicular() * (@breadth * 1.4) }
}

fn Leaf.cover(self, pixel: Fragment, weather: Weather) -> F32 {
  (along, across) = (saturate(pixel.uv.x), abs(pixel.uv.y - 0.5) * 2.8)
  outline = sqrt(along) * (1 - along * along) * 1.87
  weather.cover((across - outline) * @span.length() * @breadth / 2)
}

pub fn draw(edit pass: RenderPass, leaves: gpu.Buffer<Leaf>, weather: Weather) {
  pass.draw_quads(
    leaves,
    :alpha,
    leaf => leaf.quad(Vec2.zero()),
    (pixel, leaf) => {
      // A leaf is folded along its midrib, so one half catches more light.
      light = 0.66 + pixel.uv.x * 0.3 + smoothstep(0.45, 0.55, pixel.uv.y) * 0.25
      (leaf.color * light).with_alpha(leaf.cover(pixel, weather) * leaf.opacity)
    },
  )
}

pub fn draw_shadows(edit pass: RenderPass, leaves: gpu.Buffer<Leaf>, weather: Weather) {
  pass.draw_quads(
    leaves,
    :alpha,
    leaf => leaf.quad(shadow_slant * leaf.height),
    (pixel, leaf) => white.with_alpha(leaf.cover(pixel, weather) * 0.6),
  )
}
