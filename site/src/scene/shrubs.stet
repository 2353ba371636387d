// All the plants that aren't bamboo. They're only scenery, and runners pass under them.
import gpu
import shading { Camera2d, Rgb, Vec2, direction, sqrt, srgb, vec2 }
import ./ground { mounds }
import ./leaves { Leaf, quirk }
import ./weather { Weather, to_sun }

const leaves_in_clump = 56

// Turning by this much each time spreads things evenly round a point.
const golden_angle: F32 = 2.4

// `bloom` is the share of leaves that are flowers in spring, and `shed` is the share that fall.
table Species | leaf: u32 | autumn: u32 | flower: u32 | bloom: F32 | shed: F32 | leaf_length: F32 {
  yew         | 0x35682f  | 0x3c6630    | 0x6f9f3c    | 0.2        | 0         | 0.3
  cabbage     | 0x86bb8c  | 0x79a596    | 0xb4d896    | 0.3        | 1         | 0.17
  red_cabbage | 0x8a5f9c  | 0x74508c    | 0x8fa7a0    | 0.2        | 1         | 0.17
  cherry      | 0x5f9a3e  | 0xf09a30    | 0xffc9da    | 0.92       | 0.93      | 0.2
  maple       | 0xb5432f  | 0xf0502a    | 0xe8763a    | 0.45       | 0.9       | 0.17
  azalea      | 0x3f7a3a  | 0x7c7a35    | 0xf060a8    | 0.65       | 0.2       | 0.15
  lavender    | 0x6f9a66  | 0x8f9a70    | 0x9f8cf0    | 0.55       | 0.4       | 0.1
  daffodil    | 0x4f8f3a  | 0xa89a48    | 0xffdc3c    | 0.4        | 1         | 0.1
}

type Planting { species: Species, at: Vec2, radius: F32, height: F32 }

const plantings: List<Planting> = beds()
  + row(:yew, vec2(-12, -2.9), vec2(0.55, 0), 68, 0.42)
  + tree(:azalea, mounds[1], 0.35, 0.6)
  + tree(:maple, mounds[0], 0.6, 1.3)
  + tree(:cherry, vec2(-1.5, -2), 1.25, 2.2)
  + tree(:cherry, vec2(15, -2.4), 1.1, 2.2)
  + tree(:maple, vec2(17.5, 6), 1.1, 2)

fn beds() -> List<Planting> {
  var all = row(:lavender, vec2(2.9, 0.33), vec2(0.42, 0), 5, 0.18)
    + row(:daffodil, vec2(0.35, 9.65), vec2(0, -0.42), 4, 0.17)
    + row(:lavender, vec2(12.68, 9.65), vec2(0, -0.42), 5, 0.18)
    + row(:daffodil, vec2(12.7, 4.7), vec2(0, -0.42), 3, 0.16)
  for furrow in 0..12 {
    species: Species = if furrow % 4 == 2 { :red_cabbage } else { :cabbage }
    if furrow % 4 != 0 {
      all += row(species, vec2(-1.5, 0.2 + F32(furrow) * 0.8), vec2(-0.6, 0), 12, 0.11)
    }
  }

  all
}

fn row(species: Species, start: Vec2, step: Vec2, count: Size, radius: F32) -> List<Planting> {
  List.filled_by(count, k => {
    jitter = vec2(quirk(k, 0), quirk(k, 1)) * (radius * 0.3)
    Planting { species, at: start + step * F32(k) + jitter, radius, height: radius * 2.5 }
  })
}

// A crown is many clumps, with the outer and lower ones first.
fn tree(species: Species, center: Vec2, radius: F32, height: F32) -> List<Planting> {
  count = (3 + radius * radius * 13).to_int_clamped(1, 40)
  List.filled_by(count, k => {
    reach = radius * sqrt(1 - F32(k + 1) / F32(count))
    Planting {
      species,
      at: center + direction(F32(k) * golden_angle) * reach,
      radius: 0.2 + radius * 0.18,
      height,
    }
  })
}

// A planting as it looks in one season.
data Clump {
  at: Vec2,
  radius: F32,
  height: F32,
  leaf_length: F32,
  leaf: Rgb,
  flower: Rgb,
  bloom: F32,
  shed: F32,
  seed: Int,
}

fn Planting.clump(self, seed: Int, weather: Weather) -> Clump {
  (leaf, autumn) = (srgb(@species.leaf), srgb(@species.autumn))
  Clump {
    at: @at + weather.wind(@at) * (@height * 0.2),
    radius: @radius,
    height: @height,
    leaf_length: @species.leaf_length,
    leaf: weather.by_season(leaf, leaf, autumn, autumn),
    flower: srgb(@species.flower),
    bloom: @species.bloom * weather.spring,
    shed: @species.shed * weather.winter,
    seed,
  }
}

pub fn foliage(camera: Camera2d, weather: Weather) -> gpu.Buffer<Leaf> {
  var in_view = List<Clump>()
  for seed, planting in plantings {
    if -1.5 < planting.at.x - camera.top_left.x < camera.size.x + 1 {
      in_view.push(planting.clump(seed, weather))
    }
  }

  clumps = gpu.Buffer.of(in_view)
  gpu.Buffer.filled_by(clumps.size * leaves_in_clump, k => {
    clumps.items()[k / leaves_in_clump].leaf_number(k % leaves_in_clump)
  })
}

fn Clump.leaf_number(self, number: Size) -> Leaf {
  seed = @seed *% leaves_in_clump +% number
  outward = direction(F32(number) * golden_angle + quirk(@seed, 0) * 3)
  offset = outward * sqrt(1 - F32(number) / leaves_in_clump)
  color = if quirk(seed, 1).abs() < @bloom { @flower } else { @leaf }
  length = if quirk(seed, 2).abs() < @shed { 0 } else { @leaf_length }
  Leaf {
    base: @at + offset * @radius,
    span: outward.rotate(direction(quirk(seed, 3))) * length,
    breadth: 0.62,
    color: color
      * (1.08 - offset.length() * 0.22 + offset.dot(to_sun) * 0.25 + quirk(seed, 4) * 0.1),
    height: @height,
  }
}
