// The bamboo below ground, which shows only where the soil is open or has turned transparent.
import gpu
import graphics { RenderPass }
import shading { Quad, Vec2, srgb }
import ../rules/network { Network }
import ./dabs { Dab, dot, stroke }
import ./framing { in_meters }
import ./weather { Weather }

const fresh = srgb(0xfff6dc)
const seasoned = srgb(0xf0ae3c)
const rotten = srgb(0x7b6a80)

pub fn dabs_of(network: Network, weather: Weather) -> List<Dab> {
  var stems = List<Dab>(), knots = List<Dab>()
  for id, joint in network.joints {
    age = weather.week - F32(joint.grown)
    if age <= 0 { continue }
    decay = if network.death_of(id) is some(death) { weather.since(death, 6) } else { 0 }
    maturity = weather.since(joint.grown, 220)
    (color, radius) = (fresh.mix(seasoned, maturity).mix(rotten, decay), 0.022 + maturity * 0.01)

    // A stem takes three weeks to grow, and then the next one starts.
    from = in_meters(joint.stem.from)
    to = from.mix(in_meters(joint.at()), min(age / 3, 1))
    is_cut = joint.link is :cut(week) and F32(week) <= weather.week
    if not is_cut { stems.push(stroke(from, to, radius, color * 0.8)) }
    knots.push(dot(to, if joint.link == :planted { 0.15 } else { radius * 1.35 }, color))
  }

  stems + knots
}

pub fn draw(edit pass: RenderPass, runners: [Dab], openings: [Dab], weather: Weather) {
  open = gpu.Buffer.of(openings)
  pass.draw_quads(
    gpu.Buffer.of(runners),
    :alpha,
    dab => dab.quad(weather),
    (pixel, dab) => {
      at = pixel.position_2d()
      var exposure = weather.clarity_at(at)
      for opening in open.items() {
        exposure = max(exposure, weather.cover(opening.distance_to(at)))
      }

      color = dab.color_at(at, weather)
      color.rgb().with_alpha(color.a * exposure)
    },
  )
}
