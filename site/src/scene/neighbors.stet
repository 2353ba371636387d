// The neighbors, who potter about until a shoot comes up, and then go and stand over it.
import shading { Rgb, Vec2, direction, modulo, sin, smoothstep, srgb, vec2 }
import ../rules/calendar { start_of, weeks_in_year }
import ../rules/gardens { Neighbor }
import ../rules/network { Network }
import ../rules/verdict { shoots_next_door }
import ./dabs { Dab, dot, stroke }
import ./framing { garden_size, in_meters }
import ./weather { Weather }

// `path` is the direction in which they stroll, which is along their fence.
type Person { home: Vec2, path: Vec2, coat: Rgb, hat: Rgb, skin: Rgb }

table person(neighbor: Neighbor) -> Person {
  :west  => dressed(vec2(-0.75, 4.4), vec2(0, 1), 0x8e4fc0, 0xf0d58a, 0x7a4b30)
  :north => dressed(vec2(5.5, -1.2), vec2(1, 0), 0x27407a, 0xf6f3ea, 0xe8a98c)
  :east  => dressed(vec2(14.2, 5.2), vec2(0, 1), 0xe0812c, 0x4a5560, 0xf0c4a4)
}

fn dressed(home: Vec2, path: Vec2, coat: u32, hat: u32, skin: u32) -> Person {
  Person { home, path, coat: srgb(coat), hat: srgb(hat), skin: srgb(skin) }
}

pub fn dabs_of(neighbor: Neighbor, network: Network, weather: Weather) -> List<Dab> {
  who = person(neighbor)
  orbit = direction(weather.time * 0.16 + who.home.x)
  strolling = who.home + (orbit * vec2(1.1, 0.3)).rotate(who.path)
  heading = (orbit.perpendicular() * vec2(1.1, 0.3)).rotate(who.path).normalize_or_zero()
  shoot = offending_shoot(neighbor, network, weather)
    else return who.figure(strolling, heading, 0, weather)

  // They stand on the side that's toward the middle of their fence, so never on a roof.
  side: F32 = if (garden_size / 2 - shoot).dot(who.path) < 0 { -1 } else { 1 }
  date = modulo(weather.week, weeks_in_year)
  concern = smoothstep(46, 52, date) + smoothstep(18, 7, date)
  facing = heading.mix(who.path * -side, concern).normalize_or_zero()
  who.figure(strolling.mix(shoot + who.path * (side * 0.75), concern), facing, concern, weather)
}

// A shoot of the nearest spring.
fn offending_shoot(neighbor: Neighbor, network: Network, weather: Weather) -> Vec2? {
  spring = start_of((weather.week / weeks_in_year).round().to_int_clamped())
  shoot = try shoots_next_door(network, neighbor, spring).last()
  if shoot.sprouted > spring - weeks_in_year { in_meters(shoot.at) } else { none }
}

// From above, a person is shoulders, two arms and a hat. With `concern`, the arms wave.
fn Person.figure(self, at: Vec2, facing: Vec2, concern: F32, weather: Weather) -> List<Dab> {
  across = facing.perpendicular() * 0.24
  swing = sin(weather.time * 3) * 0.16 * (1 - concern) + sin(weather.time * 9) * 0.08 * concern
  var dabs = List<Dab>()
  for side in [F32(-1), F32(1)] {
    hand = at + across * (side * 1.3) + facing * (0.05 + concern * 0.3 + swing * side)
    dabs.push(dot(hand, 0.065, @skin))
    dabs.push(
      stroke(at + across * side, hand - facing * 0.05, 0.09, @coat).tapered(0.7).raised(1.2, 0.9)
    )
  }

  dabs + [
    stroke(at - across * 0.7, at + across * 0.7, 0.16, @coat).raised(1.1, 1.1),
    dot(at, 0.22, @hat).flat().raised(0, 1.6),
    dot(at, 0.14, @coat * 0.6).flat(),
    dot(at, 0.115, @hat),
  ]
}
