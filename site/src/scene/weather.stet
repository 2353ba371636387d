// The season, the wind and the light at one moment, which everything in the picture shares.
import shading { Rgb, Vec2, mix, modulo, noise, rgb, saturate, sin, smoothstep, vec2 }
import ../rules/calendar { weeks_in_year }
import ./framing { garden_size }

// Where the shadow of a point one meter up falls.
pub const shadow_slant: Vec2 = vec2(0.3, 0.2)
pub const to_sun: Vec2 = shadow_slant.normalize_or_zero() * -1

const snow = rgb(0.92, 0.95, 0.98)

// `time` is in seconds, and never stops. `week` is the game's date. `pixel` is in meters. The rest
// run from 0 to 1, and `clarity` is how far the soil has turned transparent.
pub data Weather {
  time: F32,
  week: F32,
  pixel: F32,
  clarity: F32,
  spring: F32,
  summer: F32,
  autumn: F32,
  winter: F32,
}

pub fn Weather.new(time: F32, week: F32, pixel: F32, clarity: F32) -> Weather {
  date = modulo(week, weeks_in_year)
  (to_summer, to_autumn) = (smoothstep(2, 10, date), smoothstep(16, 24, date))
  (to_winter, to_spring) = (smoothstep(27, 34, date), smoothstep(37, 45, date))
  Weather {
    time,
    week,
    pixel,
    clarity,
    spring: 1 - to_summer + to_spring,
    summer: to_summer - to_autumn,
    autumn: to_autumn - to_winter,
    winter: to_winter - to_spring,
  }
}

pub fn Weather.by_season(self, spring: Rgb, summer: Rgb, autumn: Rgb, winter: Rgb) -> Rgb {
  spring * @spring + summer * @summer + autumn * @autumn + winter * @winter
}

// Eases from 0 to 1 over the weeks after a date.
pub fn Weather.since(self, date: Int, weeks: F32) -> F32 { smoothstep(0, weeks, @week - F32(date)) }

// How much of a pixel a shape covers, when its edge is this far away. That's negative inside it.
pub fn Weather.cover(self, distance: F32) -> F32 { saturate(0.5 - distance / @pixel) }

// How far the wind moves a leaf. Gusts roll across the garden from the west.
pub fn Weather.wind(self, at: Vec2) -> Vec2 {
  gust = noise(at * 0.22 - vec2(0.4, 0.1) * @time)
  vec2(gust - 0.35, 0) * 0.2
    + vec2(sin(@time * 1.7 + at.y * 2), sin(@time * 1.3 + at.x * 3)) * (gust * 0.035)
}

// Snow settles in patches that join up as winter deepens. It would make a replay flicker, so none
// lies on transparent soil.
pub fn Weather.under_snow(self, color: Rgb, at: Vec2) -> Rgb {
  if @winter == 0 { return color }
  drift = noise(at * 0.7) * 0.6 + noise(at * 3.1) * 0.25 + noise(at * 19) * 0.15
  depth = smoothstep(-0.12, 0.12, @winter * 1.15 - 0.12 - drift) * (1 - @clarity)
  color.mix(snow * (1.1 - drift * 0.25), depth * 0.9)
}

// Roofs and stones get only a dusting, so that they keep their shapes.
pub fn Weather.frosted(self, color: Rgb) -> Rgb { color.mix(color + snow * 0.4, @winter * 0.25) }

// The color of the daylight, with the shadows of clouds in it.
pub fn Weather.daylight(self, at: Vec2) -> Rgb {
  sun = @by_season(rgb(1, 1, 0.96), rgb(1, 0.98, 0.86), rgb(1, 0.88, 0.72), rgb(0.86, 0.9, 1))
  drifted = at * 0.11 - vec2(0.03, 0.008) * @time
  cloud = smoothstep(0.5, 0.8, noise(drifted) * 0.75 + noise(drifted * 2.7) * 0.25)
  sun.mix(sun * rgb(0.68, 0.74, 0.84), cloud * (1 - @clarity))
}

// The soil clears in a widening circle.
pub fn Weather.clarity_at(self, at: Vec2) -> F32 {
  distance = min((at - garden_size / 2).length(), 12)
  smoothstep(0, 2.5, @clarity * 14.5 - distance)
}
