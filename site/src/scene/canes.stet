// The bamboo above ground. A shoot waits through the player's turn, and then either races up into a
// cane or is mown by a neighbor.
import gpu
import shading { Rgb, Vec2, direction, fract, mix, saturate, sin, smoothstep, srgb, vec2 }
import ../rules/calendar { start_of, weeks_in_year }
import ../rules/gardens { neighbor_at }
import ../rules/network { Cane, Network }
import ./dabs { Dab, dot, stroke }
import ./framing { in_meters }
import ./leaves { Leaf, quirk }
import ./weather { Weather }

const litter = srgb(0x5a452c)
const sheath = srgb(0x8d4a62)
const sheath_tip = srgb(0xf3e2a0)
const halo = srgb(0xfff6c9)
const alarm = srgb(0xf03a24)
const young_culm = srgb(0x86c440)
const old_culm = srgb(0xe3c24e)
const dark_leaf = srgb(0x17573a)
const light_leaf = srgb(0x55a540)
const straw = srgb(0xb99a70)
const frost = srgb(0xdce9ee)

const sections = 6
const sprays = 7
const leaves_in_spray = 5
const leaves_on_cane = sprays * leaves_in_spray

// A cane as it looks at one moment. `emerged`, `risen`, `leafiness` and `dryness` run from 0 to 1.
pub data Stalk {
  foot: Vec2,
  lean: Vec2,
  bend: Vec2,
  seed: Int,
  years_old: F32,
  emerged: F32,
  risen: F32,
  leafiness: F32,
  dryness: F32,
  is_next_door: Bool,
}

// They're sorted from north to south, since each leans over the ones behind it.
pub fn stalks_of(network: Network, weather: Weather) -> List<Stalk> {
  showing = network.canes.filter(cane => F32(cane.sprouted) <= weather.week)
  showing.map(cane => stalk_of(cane, network, weather)).sorted_by(stalk => stalk.foot.y)
}

fn stalk_of(cane: Cane, network: Network, weather: Weather) -> Stalk {
  (foot, seed) = (in_meters(cane.at), Int(cane.joint))
  weeks_old = weather.week - F32(start_of(cane.sprouted.ceil_div(weeks_in_year)))
  dryness = if network.death_of(cane.joint) is some(death) { weather.since(death, 6) } else { 0 }
  size = if network.joints[cane.joint].link == :planted { 2 } else { 1.35 + quirk(seed, 0) * 0.2 }

  Stalk {
    foot,
    lean: vec2(quirk(seed, 1) * 0.13, -1) * (size * (1 - dryness * 0.45)),
    bend: vec2(quirk(seed, 2) * 0.34, 0.12) + weather.wind(foot) * (1 - dryness),
    seed,
    years_old: weeks_old / weeks_in_year,
    emerged: weather.since(cane.sprouted, 3),
    risen: smoothstep(0, 8, weeks_old),
    leafiness: smoothstep(4, 16, weeks_old) * (1 - dryness * 0.5),
    dryness,
    is_next_door: neighbor_at(cane.at) is not none,
  }
}

// `along` runs from 0 at the foot to 1 at the top.
fn Stalk.point(self, along: F32) -> Vec2 {
  reach = along * @risen
  @foot + @lean * reach + @bend * (reach * reach)
}

fn Stalk.height(self, along: F32) -> F32 { along * @risen * 2.4 }

fn Stalk.color(self) -> Rgb {
  young_culm.mix(old_culm, saturate(@years_old / 3 - 0.2)).mix(straw, @dryness)
}

// The foot is what the player reasons from, so it's marked even after the cane has been mown.
pub fn Stalk.culm(self) -> List<Dab> {
  var dabs: List<Dab> = [dot(@foot, 0.115 * @emerged, litter).flat(0.8)]
  if @risen == 0 { return dabs }
  dabs.push(dot(@foot, 0.062, if @is_next_door { sheath_tip } else { @color() }))
  if @is_next_door { return dabs }

  for section in 0..sections {
    (low, high) = (F32(section) / sections, F32(section + 1) / sections)
    radius = @lean.length() * mix(0.029, 0.012, low)
    dabs.push(
      stroke(@point(low), @point(high), radius, @color()).raised(@height(low), @height(high))
    )
    node = vec2(radius, 0)
    dabs.push(stroke(@point(low) - node, @point(low) + node, 0.011, @color() * 0.25).flat())
  }

  dabs
}

// From below, a cane is a hollow ring.
pub fn Stalk.cross_section(self) -> List<Dab> {
  color = if @is_next_door { alarm } else { young_culm.mix(straw * 0.5, @dryness) }
  [dot(@foot, 0.08 * @emerged, color).flat(), dot(@foot, 0.04 * @emerged, color * 0.08).flat()]
}

// A new shoot is the year's news, so it has a halo, and is drawn over the leaves.
pub fn Stalk.shoot(self, weather: Weather) -> List<Dab> {
  size = @emerged * (1 - @risen) * (1 - weather.clarity_at(@foot))
  if size == 0 { return [] }
  (ripple, glow) = (fract(weather.time * 0.5), if @is_next_door { alarm } else { halo })
  var dabs: List<Dab> = [
    dot(@foot, size * (0.18 + ripple * 0.2), glow).flat(0.45 * (1 - ripple)),
    dot(@foot, size * 0.17, glow).flat(0.75),
  ]

  spear = @lean.normalize_or_zero() * (size * 0.34)
  for layer in reverse 0..4 {
    low = F32(layer) / 5
    wrap = stroke(
      @foot + spear * low,
      @foot + spear * (low + 0.4),
      size * 0.088 * (1 - low),
      sheath.mix(sheath_tip, low * low * 2),
    )
    dabs.push(wrap.tapered(0.2))
  }

  dabs
}

// The leaves turn faint near `gaze`, so that the player can see the ground there.
pub fn foliage(stalks: [Stalk], gaze: Vec2, weather: Weather) -> gpu.Buffer<Leaf> {
  leafy = gpu.Buffer.of(stalks.filter(stalk => stalk.leafiness > 0 and not stalk.is_next_door))
  gpu.Buffer.filled_by(leafy.size * leaves_on_cane, k => {
    leaf = leafy.items()[k / leaves_on_cane].leaf(k % leaves_on_cane, weather)
    Leaf { ..leaf, opacity: mix(0.14, 1, smoothstep(0.9, 1.9, (leaf.base - gaze).length())) }
  })
}

// Twigs leave the top half of the cane on alternate sides, and the leaves droop from their ends.
fn Stalk.leaf(self, number: Size, weather: Weather) -> Leaf {
  (spray, place) = (number / leaves_in_spray, number % leaves_in_spray)
  (spray_seed, seed) = (@seed *% sprays +% spray, @seed *% leaves_on_cane +% number)
  along = 0.45 + 0.55 * F32(spray) / (sprays - 1)
  side = F32((spray +% @seed) & 1) * 2 - 1
  angle = side * (1.75 - along * 1.5) + quirk(spray_seed, 3) * 0.25
  outward = @lean.rotate(direction(angle)) * @leafiness
  twig = outward * (0.25 - along * 0.19 + quirk(spray_seed, 7) * 0.05)

  // The first of each spray is so thin that it serves as the twig.
  (node, height) = (@point(along), @height(along))
  if place == 0 {
    return Leaf { base: node, span: twig, breadth: 0.09, color: @color() * 0.4, height }
  }

  flutter = sin(weather.time * 2.6 + quirk(seed, 4) * 9) * 0.09
  droop = side * (F32(place) * 0.52 - 0.85) + flutter
  green = dark_leaf.mix(light_leaf, saturate(along * 1.1 - 0.5 + quirk(seed, 5) * 0.4))
  Leaf {
    base: node + twig * (1 - F32(place % 2) * 0.25),
    span: outward.rotate(direction(droop)) * (0.21 + quirk(seed, 6) * 0.05),
    breadth: 0.19,
    color: green.mix(straw, @dryness).mix(frost, weather.winter * along * 0.25),
    height,
  }
}
