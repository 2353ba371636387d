// Most small things are painted in dabs, which are strokes with round ends.
import gpu
import graphics { RenderPass }
import shading { Quad, Rgb, Rgba, Vec2, mix, saturate, sqrt, white }
import ./weather { Weather, shadow_slant, to_sun }

// `taper` is the far end's radius over the near end's. `relief` runs from 0 for a flat dab to 1 for
// a rounded one. The heights of its two ends place its shadow.
pub data Dab {
  from: Vec2,
  to: Vec2,
  radius: F32,
  color: Rgb,
  opacity: F32 = 1,
  taper: F32 = 1,
  relief: F32 = 1,
  from_height: F32 = 0,
  to_height: F32 = 0,
}

pub fn stroke(from: Vec2, to: Vec2, radius: F32, color: Rgb) -> Dab {
  Dab { from, to, radius, color }
}

pub fn dot(at: Vec2, radius: F32, color: Rgb) -> Dab { stroke(at, at, radius, color) }
pub fn Dab.flat(self, opacity: F32 = 1) -> Dab { Dab { ..self, relief: 0, opacity } }
pub fn Dab.tapered(self, taper: F32) -> Dab { Dab { ..self, taper } }

pub fn Dab.raised(self, from_height: F32, to_height: F32) -> Dab {
  Dab { ..self, from_height, to_height }
}

// From the dab's middle line to this point, and the dab's radius there.
fn Dab.measure(self, at: Vec2) -> (Vec2, F32) {
  span = @to - @from
  along = saturate((at - @from).dot(span) / max(span.length_squared(), 1e-8))
  (at - @from.mix(@to, along), max(@radius * mix(1, @taper, along), 1e-4))
}

// This is negative inside the dab.
pub fn Dab.distance_to(self, at: Vec2) -> F32 {
  (offset, radius) = @measure(at)
  offset.length() - radius
}

pub fn Dab.quad(self, weather: Weather) -> Quad {
  Quad.stroke(@from, @to, @radius * max(@taper, 1) + weather.pixel)
}

pub fn Dab.color_at(self, at: Vec2, weather: Weather) -> Rgba {
  (offset, radius) = @measure(at)
  slope = offset / max(radius, offset.length())
  light = 0.6 + sqrt(saturate(1 - slope.length_squared())) * 0.45 + slope.dot(to_sun) * 0.4
  (@color * mix(1, light, @relief)).with_alpha(weather.cover(offset.length() - radius) * @opacity)
}

fn Dab.shadow(self) -> Dab {
  (from, to) = (@from + shadow_slant * @from_height, @to + shadow_slant * @to_height)
  Dab { ..self, from, to, color: white, relief: 0 }
}

pub fn draw(edit pass: RenderPass, dabs: [Dab], weather: Weather) {
  pass.draw_quads(
    gpu.Buffer.of(dabs),
    :alpha,
    dab => dab.quad(weather),
    (pixel, dab) => dab.color_at(pixel.position_2d(), weather),
  )
}

// These show only inside the openings, and where the soil has turned transparent.
pub fn draw_buried(edit pass: RenderPass, dabs: [Dab], openings: [Dab], weather: Weather) {
  open = gpu.Buffer.of(openings)
  pass.draw_quads(
    gpu.Buffer.of(dabs),
    :alpha,
    dab => dab.quad(weather),
    (pixel, dab) => {
      at = pixel.position_2d()
      var exposure = weather.clarity_at(at)
      for opening in open.items() {
        exposure = max(exposure, weather.cover(opening.distance_to(at)))
      }

      color = dab.color_at(at, weather)
      color.rgb().with_alpha(color.a * exposure)
    },
  )
}

pub fn draw_shadows(edit pass: RenderPass, dabs: [Dab], weather: Weather) {
  draw(edit pass, dabs.filter(dab => dab.to_height > 0).map(dab => dab.shadow()), weather)
}
