// The ground of the four gardens, and the roofs that they back onto.
import shading { Rgb, Rgba, Vec2, abs, floor, fract, noise, rgb, sin, smoothstep, srgb, step, vec2 }
import ./framing { garden_size }
import ./weather { Weather }

const spring_grass = srgb(0x9bb462)
const summer_grass = srgb(0xa0b058)
const autumn_grass = srgb(0xaaa75a)
const winter_grass = srgb(0x7c8560)
const tilled_earth = srgb(0x7a5a3e)
const deep_soil = srgb(0x151626)
const gravel = srgb(0xd6ceb8)
const clay_tiles = srgb(0xb4603f)
const slates = srgb(0x667280)

// A number from 0 to 1 that looks random, and is the same all over one square of a grid.
pub fn scatter(at: Vec2) -> F32 { noise(at.map(floor) * 7) }

// Noise at three scales, each turned to hide its grid.
pub fn mottle(at: Vec2) -> F32 {
  noise(at) * 0.5 + noise(at.rotate(vec2(1.9, 1.3))) * 0.3 + noise(at.rotate(vec2(3.1, -4.3))) * 0.2
}

// How far it is to the one dot in this square of a grid, in squares.
pub fn distance_to_dot(at: Vec2) -> F32 {
  dot = vec2(scatter(at + 31), scatter(at + 57)) * 0.5 + 0.25
  (at.map(fract) - dot).length()
}

pub fn color_at(at: Vec2, weather: Weather) -> Rgb {
  if at.y > garden_size.y { return weather.frosted(roof(at)) }
  bare = if at.y < 0 {
    croquet_lawn(at, weather)
  } else if at.x < 0 {
    vegetable_plot(at)
  } else if at.x > garden_size.x {
    raked_gravel(at)
  } else {
    meadow(at, weather)
  }

  weather.under_snow(bare, at)
}

// This is laid over the finished garden, which is left showing faintly.
pub fn clear_soil(at: Vec2, weather: Weather) -> Rgba {
  clarity = weather.clarity_at(at)
  pebble = weather.cover(distance_to_dot(at * 2.3) / 2.3 - scatter(at * 2.3).powi(3) * 0.08)
  rim = rgb(1, 0.6, 0.2) * (clarity * (1 - clarity) * 1.6)
  (deep_soil * (0.4 + mottle(at * 0.8) * 1.2 + pebble * 0.7) + rim).with_alpha(clarity * 0.975)
}

fn grass(at: Vec2, weather: Weather) -> Rgb {
  blades = noise(at.rotate(vec2(0.95, 0.3)) * vec2(38, 13))
    + noise(at.rotate(vec2(0.9, -0.4)) * vec2(31, 11))
  weather.by_season(spring_grass, summer_grass, autumn_grass, winter_grass) * (0.83 + blades * 0.17)
}

// The player's lawn is rough, with clover and daisies.
fn meadow(at: Vec2, weather: Weather) -> Rgb {
  patches = mottle(at * 0.55)
  turf = grass(at, weather) * rgb(0.62, 0.76, 0.85).mix(rgb(1.3, 1.16, 1.05), patches)
  is_flowering = step(0.93, scatter(at * 4)) * smoothstep(0.5, 0.62, patches)
  daisy = weather.cover(distance_to_dot(at * 4) / 4 - 0.017) * is_flowering
  turf.mix(rgb(0.9, 0.88, 0.6), daisy * (weather.spring + weather.summer))
}

fn croquet_lawn(at: Vec2, weather: Weather) -> Rgb {
  stripe = smoothstep(-0.12, 0.12, sin(at.x * 4.2))
  grass(at, weather) * rgb(0.5, 0.76, 0.85).mix(rgb(0.72, 0.98, 1.1), stripe)
}

fn vegetable_plot(at: Vec2) -> Rgb {
  furrow = sin(at.y * 7.854 + noise(at * 3) * 0.7)
  tilled_earth * (0.66 + furrow * 0.17 + mottle(at * 9) * 0.6)
}

// The gravel is raked in lines, and in rings round each of these mounds of moss.
pub const mounds: [Vec2; 2] = [vec2(14.55, 2.9), vec2(14.4, 7.4)]

fn raked_gravel(at: Vec2) -> Rgb {
  to_mound = min((at - mounds[0]).length(), (at - mounds[1]).length())
  groove = sin((if to_mound < 1.2 { to_mound } else { at.x }) * 38)
  gravel * (0.8 + groove * 0.09 + noise(at * 42) * 0.2)
}

fn roof(at: Vec2) -> Rgb {
  up = at.y - garden_size.y
  if up < 0.09 { return slates * (0.3 + abs(up - 0.045) * 14) }
  row = up / 0.24
  tile = vec2(at.x / 0.2 + floor(row) * 0.5, row)
  relief = smoothstep(0.52, 0.36, abs(fract(tile.x) - 0.5)) * 0.25 + 0.75 - fract(row).powi(4) * 0.5
  color = if 0 < at.x < garden_size.x { clay_tiles } else { slates }
  color * (relief * (0.75 + scatter(tile) * 0.3 + noise(at * 0.8) * 0.2))
}
