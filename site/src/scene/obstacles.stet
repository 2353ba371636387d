// Ponds, boulders, sheds and patios, each filling the outline that stops a runner.
import gpu
import graphics { RenderPass }
import shading {
  Quad, Rgb, Rgba, Vec2, abs, floor, fract, noise, rgb, saturate, sin, smoothstep, sqrt, srgb, step,
  vec2, white,
}
import ../rules/gardens { Garden, ObstacleKind }
import ./framing { in_meters }
import ./ground { distance_to_dot, mottle, scatter }
import ./weather { Weather, shadow_slant, to_sun }

const shallows = srgb(0x4f9ca0)
const depths = srgb(0x1d5573)
const lily_pad = srgb(0x6fae52)
const ice = srgb(0xbcd9e6)
const granite = srgb(0xa8a59e)
const moss = srgb(0x7d8f45)
const sandstone = srgb(0xdcc9a6)
const painted_tin = srgb(0x5b86a6)

pub data Shape { kind: ObstacleKind, center: Vec2, half_size: Vec2 }

pub fn shapes_in(garden: Garden) -> List<Shape> {
  garden.obstacles().map(obstacle => Shape {
    kind: obstacle.kind,
    center: in_meters(obstacle.center),
    half_size: vec2(F32(obstacle.half_width), F32(obstacle.half_depth)) / 100,
  })
}

pub fn Shape.height(self) -> F32 {
  match @kind {
    :shed => 2
    :boulder => @half_size.x * 1.1
    :pond | :patio => 0
  }
}

// Roughly how far a point is outside the shape.
pub fn Shape.distance_to(self, at: Vec2) -> F32 {
  offset = at - @center
  if @kind is :shed | :patio {
    beyond = offset.abs() - @half_size
    return max(beyond.x, beyond.y)
  }

  roughness: F32 = if @kind == :boulder { 0.16 } else { 0.06 }
  ((offset / @half_size).length() - 1) * min(@half_size.x, @half_size.y)
    + (noise(at * 2.3) - 0.5) * roughness
}

fn Shape.color_at(self, at: Vec2, weather: Weather) -> Rgba {
  inset = -@distance_to(at)
  color = match @kind {
    :pond => @pond(at, inset, weather)
    :boulder => @boulder(at, inset)
    :shed => @shed(at, inset)
    :patio => @patio(at, inset, weather)
  }

  weather.frosted(color).with_alpha(weather.cover(-inset))
}

fn Shape.pond(self, at: Vec2, inset: F32, weather: Weather) -> Rgb {
  drift = vec2(0.2, 0.12) * weather.time
  glint = (1 - abs(noise(at * 3 + drift) - noise(at.rotate(vec2(2, 3)) - drift))).powi(14)
  water = shallows.mix(depths, smoothstep(0.1, 1.1, inset))
    * (0.55 + smoothstep(0.15, 0.35, inset) * 0.45 + glint * 0.3)
  to_pad = distance_to_dot(at * 1.6) / 1.6
  pad = weather.cover(to_pad - 0.15) * step(0.55, scatter(at * 1.6))
  bloom = weather.cover(to_pad - 0.05) * step(0.8, scatter(at * 1.6)) * (1 - weather.autumn)
  surface = water.mix(lily_pad * (0.6 + to_pad * 3), pad).mix(rgb(1, 0.6, 0.7), bloom)

  // The edge is a ring of flat stones.
  offset = (at - @center) / @half_size
  stone = offset.y.atan2(offset.x + 1e-6) * 4.456
  seam = smoothstep(0.5, 0.42, abs(fract(stone) - 0.5)) * smoothstep(0.11, 0.06, abs(inset - 0.1))
  rim = granite.mix(sandstone, scatter(vec2(stone, 0))) * (0.4 + seam * 0.55)
  rim.mix(surface.mix(ice, weather.winter * 0.85), weather.cover(0.2 - inset))
}

fn Shape.boulder(self, at: Vec2, inset: F32) -> Rgb {
  slope = (at - @center) / @half_size
  bumps = mottle(at * 2.4) - mottle((at + to_sun * 0.04) * 2.4)
  light = 0.3 + sqrt(saturate(inset * 3)) * 0.55 + slope.dot(to_sun) * 0.36 + bumps * 1.7
  granite.mix(moss, smoothstep(0.55, 0.68, mottle(at * 2 + 9)))
    * (max(light, 0.12) * (0.9 + noise(at * 40) * 0.2))
}

fn Shape.shed(self, at: Vec2, inset: F32) -> Rgb {
  from_ridge = at.y - @center.y
  pitch: F32 = if from_ridge < 0 { 1.15 } else { 0.68 }
  is_trim = abs(from_ridge) < 0.06 or inset < 0.05
  ribs = if is_trim { 0.3 } else { sin(at.x * 36) * 0.16 }
  rust = smoothstep(0.62, 0.8, mottle(at * vec2(3, 0.9))) * 0.6
  painted_tin.mix(rgb(0.36, 0.17, 0.08), rust) * (pitch * (1 + ribs))
}

fn Shape.patio(self, at: Vec2, inset: F32, weather: Weather) -> Rgb {
  from_corner = at - @center + @half_size
  slab = vec2(from_corner.x / 0.9 + floor(from_corner.y / 0.6) * 0.5, from_corner.y / 0.6)
  to_seam =
    min(min((0.5 - abs(fract(slab.x) - 0.5)) * 0.9, (0.5 - abs(fract(slab.y) - 0.5)) * 0.6), inset)
  paving = sandstone * (0.68 + scatter(slab) * 0.2 + mottle(at * 5) * 0.2)
  paving.mix(moss * 0.6, weather.cover(to_seam - 0.014) * 0.8)
}

pub fn draw(edit pass: RenderPass, shapes: [Shape], weather: Weather) {
  pass.draw_quads(
    gpu.Buffer.of(shapes),
    :alpha,
    shape => Quad.rectangle(shape.center, shape.half_size * 2 + 0.4, 0),
    (pixel, shape) => shape.color_at(pixel.position_2d(), weather),
  )
}

pub fn draw_shadows(edit pass: RenderPass, shapes: [Shape]) {
  pass.draw_quads(
    gpu.Buffer.of(shapes),
    :alpha,
    shape => Quad.rectangle(shape.center, shape.half_size * 2 + 1.6, 0),
    (pixel, shape) => {
      var nearest: F32 = 1
      for level in 0..8 {
        fall = shadow_slant * (shape.height() * F32(level) / 7)
        nearest = min(nearest, shape.distance_to(pixel.position_2d() - fall))
      }

      white.with_alpha(smoothstep(0.08, -0.04, nearest))
    },
  )
}
