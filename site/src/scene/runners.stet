// The bamboo below ground, which shows only where the soil is open or has turned transparent.
import gpu
import graphics { RenderPass }
import shading { Quad, saturate, sin, smoothstep, srgb }
import ../rules/calendar { Week, running_weeks, weeks_in_year, weeks_to_grow }
import ../rules/network { Network }
import ./dabs { Dab, dot, stroke }
import ./framing { in_meters }
import ./weather { Weather }

const fresh = srgb(0xfff6dc)
const seasoned = srgb(0xf0ae3c)
const independent = srgb(0x3fd9b0)
const rotten = srgb(0x7b6a80)

// Whether each joint has been parted from its mother cane by this date.
fn severed_by(network: Network, date: F32) -> List<Bool> {
  var is_severed = List<Bool>()
  for joint in network.joints {
    is_severed.push(match joint.link {
      :planted => false
      :joined(parent) => is_severed[parent]
      :cut(parent, week) => F32(week) <= date or is_severed[parent]
    })
  }

  is_severed
}

// Starch flows out along a living runner in pulses, from the oldest joints to the newest.
fn pulse(grown: Week, weather: Weather) -> F32 {
  order = grown.floor_div(weeks_in_year) * running_weeks.size + grown.floor_mod(weeks_in_year) / 3
  saturate(sin(F32(order) * 0.3 - weather.time * 2)).powi(12) * weather.clarity
}

fn dabs_of(network: Network, weather: Weather) -> List<Dab> {
  is_severed = severed_by(network, weather.week)
  var stems = List<Dab>(), knots = List<Dab>()
  for id, joint in network.joints {
    age = weather.week - F32(joint.grown)
    if age <= 0 { continue }
    decay = if network.death_of(id) is some(death) { weather.since(death, 6) } else { 0 }
    maturity = weather.since(joint.grown, 220)

    // A peephole doesn't tell the player what a runner is still joined to.
    apart = if is_severed[id] { weather.clarity } else { 0 }
    living = fresh.mix(seasoned, maturity).mix(independent, apart)
    color = living.mix(fresh * 1.3, pulse(joint.grown, weather) * 0.5).mix(rotten, decay)
    radius = 0.02 + maturity * 0.01 + pulse(joint.grown, weather) * (1 - decay) * 0.01

    // A stem takes three weeks to grow, and then the next one starts.
    from = in_meters(joint.stem.from)
    to = from.mix(in_meters(joint.at()), min(age / weeks_to_grow, 1))
    is_cut = joint.link is :cut(_, week) and F32(week) <= weather.week
    if not is_cut { stems.push(stroke(from, to, radius, color * 0.8)) }
    knots.push(dot(to, if joint.link == :planted { 0.15 } else { radius * 1.35 }, color))
  }

  stems + knots
}

pub fn draw(edit pass: RenderPass, network: Network, openings: [Dab], weather: Weather) {
  if openings.is_empty() and weather.clarity == 0 { return }
  runners = dabs_of(network, weather)
  if weather.clarity > 0 { draw_glow(edit pass, gpu.Buffer.of(runners), weather) }
  dabs.draw_buried(edit pass, runners, openings, weather)
}

fn draw_glow(edit pass: RenderPass, runners: gpu.Buffer<Dab>, weather: Weather) {
  reach: F32 = 0.4
  pass.draw_quads(
    runners,
    :add,
    dab => Quad.square(dab.to, reach),
    (pixel, dab) => {
      nearness = smoothstep(reach, 0, (pixel.position_2d() - dab.to).length())
      dab.color.with_alpha(nearness * nearness * 0.016 * weather.clarity_at(dab.to))
    },
  )
}
