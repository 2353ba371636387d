// The animals, and whatever is blowing about. The time alone says where each one is.
import shading { Camera2d, Rgb, Vec2, cos, direction, fract, modulo, sin, srgb, vec2, white }
import ./dabs { Dab, dot, stroke }
import ./framing { garden_size }
import ./leaves { quirk }
import ./obstacles { Shape }
import ./weather { Weather }

const koi_orange = srgb(0xff7d2e)
const cream = srgb(0xfff3dc)
const fur = srgb(0x38343a)
const brimstone = srgb(0xfff07a)
const petal = srgb(0xffd3e0)
const dead_leaf = srgb(0xe0712a)

// They sink out of sight when the pond freezes.
pub fn koi(pond: Shape, weather: Weather) -> List<Dab> {
  var dabs = List<Dab>()
  for fish in 0..3 {
    for part, radius in [F32(0.045), 0.065, 0.06, 0.04, 0.02] {
      time = weather.time - F32(part) * 0.3
      color = if (part + fish) % 3 == 2 { cream } else { koi_orange }
      body = stroke(swim(pond, fish, time), swim(pond, fish, time - 0.3), radius, color)
      dabs.push(body.tapered(if part == 4 { 2.2 } else { 0.9 }).flat(0.85 * (1 - weather.winter)))
    }
  }

  dabs
}

fn swim(pond: Shape, fish: Int, time: F32) -> Vec2 {
  pace = (if fish == 1 { -0.55 } else { 0.5 }) * 1.4 / pond.half_size.length()
  reach = 0.5 + sin(time * 0.37 + F32(fish) * 2) * 0.16 + sin(time * 4) * 0.008
  pond.center + direction(time * pace + F32(fish) * 1.7) * pond.half_size * reach
}

// A cat walks along the northern fence, and starts again once it's well out of sight.
pub fn cat(weather: Weather) -> List<Dab> {
  at = vec2(modulo(weather.time * 0.28 + sin(weather.time * 0.5) * 0.5 + 14, 38) - 12, 0)
  step = vec2(sin(at.x * 14) * 0.07, 0.07)
  head = at + vec2(0.27, sin(weather.time * 0.7) * 0.03)
  bend = at + vec2(-0.38, sin(weather.time * 1.8) * 0.05)
  parts: List<Dab> = [
    dot(at + vec2(0.14, 0) + step, 0.036, cream),
    dot(at + vec2(0.14, 0) - step, 0.036, cream),
    stroke(at, bend, 0.028, fur),
    stroke(bend, bend + direction(3.14 + cos(weather.time * 1.8) * 0.8) * 0.17, 0.027, fur),
    stroke(at - vec2(0.14, 0), at + vec2(0.12, 0), 0.095, fur).tapered(0.85),
    stroke(head, head + vec2(0.03, 0.12), 0.055, fur).tapered(0.1),
    stroke(head, head + vec2(0.03, -0.12), 0.055, fur).tapered(0.1),
    dot(head + vec2(0.06, 0), 0.036, cream),
    dot(head, 0.078, fur),
  ]

  parts.map(part => part.raised(1.5, 1.5))
}

pub fn butterflies(weather: Weather) -> List<Dab> {
  var dabs = List<Dab>()
  size = 0.05 * (weather.spring + weather.summer)
  if size == 0 { return dabs }
  for k in 0..4 {
    time = weather.time + F32(k) * 47
    at = flit(time)
    wing =
      (flit(time + 0.1) - at).normalize_or_zero().perpendicular() * (sin(time * 11) * size * 1.4)
    for tip in [at + wing, at - wing] {
      dabs.push(
        stroke(tip, at, size, if k % 2 == 0 { brimstone } else { cream })
          .tapered(0.2)
          .flat()
          .raised(1, 1)
      )
    }
  }

  dabs
}

fn flit(time: F32) -> Vec2 {
  garden_size * (vec2(sin(time * 0.061), sin(time * 0.083)) * 0.48 + 0.5)
    + vec2(sin(time * 1.3), cos(time * 1.9)) * 0.22
}

// Petals fall in spring, leaves in autumn, and much more snow in winter.
pub fn flurries(camera: Camera2d, weather: Weather) -> List<Dab> {
  count = (weather.spring * 30 + weather.autumn * 90 + weather.winter * 500).to_int_clamped(0, 500)
  color = weather.by_season(petal, petal, dead_leaf, white)
  List.filled_by(count, k => {
    velocity = vec2(0.45 + quirk(k, 2) * 0.2, 0.3 + quirk(k, 3) * 0.15)
    travel =
      velocity * (weather.time + weather.week * 0.25) + direction(weather.time + F32(k)) * 0.12
    at = camera.top_left
      + (vec2(quirk(k, 0), quirk(k, 1)) + travel / camera.size).map(fract) * camera.size
    tumble =
      direction(weather.time * 2 * quirk(k, 4)) * (0.05 * weather.spring + 0.1 * weather.autumn)
    stroke(at, at + tumble, 0.03 + weather.autumn * 0.015, color).tapered(0.4).flat(0.9)
  })
}
