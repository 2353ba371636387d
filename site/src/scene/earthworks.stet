// What the player's digging leaves on the surface.
import math { tau }
import shading { direction, gray, srgb, vec2 }
import ../rules/game { Game, Trench, cut_radius, hole_radius }
import ../rules/gardens { fences }
import ../rules/geometry { Line }
import ./dabs { Dab, dot, stroke }
import ./framing { in_meters }
import ./leaves { quirk }
import ./weather { Weather }

pub const barrier_blue = srgb(0x2bb3e6)
pub const peg_orange = srgb(0xff7a1a)
const spoil = srgb(0x8a6842)
const plastic = srgb(0x1c2b36)
const subsoil = srgb(0x35241a)

fn dug_by(game: Game, weather: Weather) -> List<Trench> {
  game.trenches.filter(trench => F32(trench.week) <= weather.week)
}

// The open ground, in which runners can be seen. A spade cut closes over during the summer.
pub fn openings(game: Game, weather: Weather) -> List<Dab> {
  var open = List<Dab>()
  for hole in game.holes {
    if F32(hole.week) <= weather.week {
      open.push(dot(in_meters(hole.at), F32(hole_radius) / 100, subsoil))
    }
  }

  for trench in dug_by(game, weather) {
    width = F32(cut_radius) / 100 * (1 - weather.since(trench.week, 12))
    if trench.kind == :cut and width > 0 {
      open.push(stroke(in_meters(trench.line.from), in_meters(trench.line.to), width, subsoil))
    }
  }

  // A hollow is lit on the side that a mound would have in shade.
  open.map(opening => Dab { ..opening, relief: -1.4 })
}

// The scars of trenches, and the open ground with clods heaped round it.
pub fn turned_earth(game: Game, weather: Weather) -> List<Dab> {
  scars = dug_by(game, weather).map(trench => {
    scar = stroke(in_meters(trench.line.from), in_meters(trench.line.to), 0.11, spoil)
    scar.flat(0.9 - 0.5 * weather.since(trench.week, 100))
  })

  open = openings(game, weather)
  scars + open.flat_map(clods_round) + open
}

fn clods_round(opening: Dab) -> List<Dab> {
  List.filled_by(60, k => {
    middle = opening.from.mix(opening.to, (0.5 + quirk(k, 0) * 0.8).clamp(0, 1))
    at = middle + direction(F32(k) / 60 * tau) * (opening.radius + quirk(k, 1) * 0.04)
    dot(at, opening.radius * (0.17 + quirk(k, 2) * 0.07), spoil * (1 + quirk(k, 3) * 0.25))
  })
}

// The lip of each barrier stands a little above the ground.
pub fn barriers(game: Game, weather: Weather) -> List<Dab> {
  dug_by(game, weather).filter(trench => trench.kind == :barrier).flat_map(trench => {
    (from, to) = (in_meters(trench.line.from), in_meters(trench.line.to))
    [stroke(from, to, 0.06, plastic), stroke(from, to, 0.03, barrier_blue).flat()]
  })
}

// The edges that stop a runner, and, more faintly, the fence that doesn't.
pub fn outlines(game: Game) -> List<Dab> {
  game.garden.walls().map(wall => hairline(wall, 0.3)) + fences.map(line => hairline(line, 0.1))
}

fn hairline(line: Line, brightness: F32) -> Dab {
  stroke(in_meters(line.from), in_meters(line.to), 0.016, gray(brightness)).flat()
}

// A cross marks each place where a runner was cut.
pub fn crosses(game: Game, weather: Weather) -> List<Dab> {
  dug_by(game, weather).flat_map(trench => trench.struck).flat_map(point => {
    at = in_meters(point)
    [vec2(0.06, 0.06), vec2(0.06, -0.06)].map(
      arm => stroke(at - arm, at + arm, 0.026, peg_orange).flat()
    )
  })
}
