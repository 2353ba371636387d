// Draws the garden from the ground up. It keeps nothing from one frame to the next.
import browser
import graphics { Fragment, Frame, RenderPass, Texture }
import shading { Rgba, black, rgb, step, transparent, vec2, white }
import ../rules/chalk { Chalk, Guess }
import ../rules/game { Game }
import ../rules/geometry { Point }
import ./canes { Stalk }
import ./cursor { Cursor }
import ./dabs
import ./earthworks
import ./framing { camera_for, garden_size, in_meters }
import ./ground
import ./guesses
import ./obstacles
import ./runners
import ./standing { Standing }
import ./weather { Weather }
import ./wildlife

// Shadows are lit by the sky, so they're a little blue.
const shade = rgb(0.45, 0.53, 0.66)
const out_of_sight = vec2(0, 1000)

// All that a picture depends on, apart from the game. `time` is in seconds, and `date` in weeks.
pub data Outlook {
  time: F32,
  date: F32,
  clarity: F32,
  chalk: Chalk,
  guesses: List<Guess>,
  pointer: Point?,
  cursor: Cursor?,
}

pub fn draw(canvas: HTMLCanvasElement, game: Game, outlook: Outlook) {
  var frame = Frame.new(canvas)
  camera = camera_for(F32(frame.width), F32(frame.height))
  weather = Weather(outlook.time, outlook.date, camera.size.y / F32(frame.height), outlook.clarity)
  stalks = canes.stalks_of(game.grove.network, weather)
  gaze = outlook.pointer.map(in_meters) else out_of_sight
  raised = Standing(game, stalks, gaze, camera, weather)

  // Gathering the shadows first keeps them from piling up, and at half size they come out soft.
  (width, height) = ((frame.width + 1) / 2, (frame.height + 1) / 2)
  shadows = frame.render_to_texture(width, height, transparent, (edit pass) => {
    pass.camera = camera
    raised.draw_shadows(edit pass, Weather { ..weather, pixel: weather.pixel * 3 })
  })

  frame.render_to_screen(black, (edit pass) => {
    pass.camera = camera
    draw_ground(edit pass, game, weather)
    pass.fill_with_alpha(:multiply, pixel => shade_at(pixel, shadows))
    runners.draw(edit pass, game.grove.network, earthworks.openings(game, weather), weather)
    raised.draw(edit pass, weather)
    dabs.draw(edit pass, wildlife.flurries(camera, weather), weather)
    pass.fill_with_alpha(:multiply, pixel => weather.daylight(pixel.position_2d()).opaque())

    // The clues go on top, where no leaf or cloud can hide them.
    dabs.draw(edit pass, guesses.on_grass(outlook.chalk), weather)
    if weather.clarity > 0 {
      draw_underground(edit pass, game, outlook.guesses, stalks, weather)
    }

    dabs.draw(edit pass, earthworks.crosses(game, weather), weather)
    dabs.draw(edit pass, stalks.flat_map(stalk => stalk.shoot(weather)), weather)
    if outlook.cursor is some(cursor) { dabs.draw(edit pass, cursor.dabs(), weather) }
  })
}

fn draw_ground(edit pass: RenderPass, game: Game, weather: Weather) {
  pass.fill(pixel => ground.color_at(pixel.position_2d(), weather))
  dabs.draw(edit pass, earthworks.turned_earth(game, weather), weather)
  flat = obstacles.shapes_in(game.garden).filter(shape => shape.height() == 0)
  obstacles.draw(edit pass, flat, weather)
  for shape in flat {
    if shape.kind == :pond { dabs.draw(edit pass, wildlife.koi(shape, weather), weather) }
  }
}

fn draw_underground(
  edit pass: RenderPass,
  game: Game,
  marked: [Guess],
  stalks: [Stalk],
  weather: Weather,
) {
  pass.fill_with_alpha(:alpha, pixel => ground.clear_soil(pixel.position_2d(), weather))
  walls = earthworks.outlines(game) + earthworks.barriers(game, weather)
  dabs.draw_buried(edit pass, guesses.good(marked) + walls, [], weather)
  runners.draw(edit pass, game.grove.network, [], weather)
  dabs.draw_buried(edit pass, stalks.flat_map(stalk => stalk.cross_section()), [], weather)

  // A bad guess may lie across any of those, and would be hidden under them.
  dabs.draw_buried(edit pass, guesses.bad(marked), [], weather)
}

// No shadow reaches up onto the roofs.
fn shade_at(pixel: Fragment, shadows: Texture) -> Rgba {
  is_on_ground = step(pixel.position_2d().y, garden_size.y)
  white.mix(shade, pixel.sample(shadows, pixel.uv).a * is_on_ground).opaque()
}
