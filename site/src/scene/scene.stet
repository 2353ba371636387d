// Draws the garden from the ground up. It keeps nothing from one frame to the next.
import browser
import graphics { Fragment, Frame, Texture }
import shading { Rgba, black, rgb, step, transparent, vec2, white }
import ../rules/game { Game }
import ./canes
import ./dabs
import ./fence { fence }
import ./framing { camera_for, garden_size }
import ./ground
import ./leaves
import ./obstacles
import ./weather { Weather }

// Shadows are lit by the sky, so they're a little blue.
const shade = rgb(0.45, 0.53, 0.66)

pub fn draw(canvas: HTMLCanvasElement, game: Game, time: F32, week: F32) {
  var frame = Frame.new(canvas)
  camera = camera_for(F32(frame.width), F32(frame.height))
  weather = Weather(time, week, camera.size.y / F32(frame.height), 0)
  shapes = obstacles.shapes_in(game.garden)
  (flat, tall) = (shapes.filter(it => it.height() == 0), shapes.filter(it => it.height() > 0))
  stalks = canes.stalks_of(game.grove.network, weather)
  (culms, foliage) =
    (stalks.flat_map(it => it.culm()), canes.foliage(stalks, vec2(99, 99), weather))

  // Gathering the shadows first keeps them from piling up, and at half size they come out soft.
  (width, height) = ((frame.width + 1) / 2, (frame.height + 1) / 2)
  shadows = frame.render_to_texture(width, height, transparent, (edit pass) => {
    pass.camera = camera
    blurred = Weather { ..weather, pixel: weather.pixel * 3 }
    obstacles.draw_shadows(edit pass, tall)
    dabs.draw_shadows(edit pass, fence + culms, blurred)
    leaves.draw_shadows(edit pass, foliage, blurred)
  })

  frame.render_to_screen(black, (edit pass) => {
    pass.camera = camera
    pass.fill(pixel => ground.color_at(pixel.position_2d(), weather))
    obstacles.draw(edit pass, flat, weather)
    pass.fill_with_alpha(:multiply, pixel => shade_at(pixel, shadows))
    obstacles.draw(edit pass, tall, weather)
    dabs.draw(edit pass, fence + culms, weather)
    leaves.draw(edit pass, foliage, weather)
    dabs.draw(edit pass, stalks.flat_map(it => it.shoot(weather)), weather)
    pass.fill_with_alpha(:multiply, pixel => weather.daylight(pixel.position_2d()).opaque())
  })
}

// No shadow reaches up onto the roofs.
fn shade_at(pixel: Fragment, shadows: Texture) -> Rgba {
  is_on_ground = step(pixel.position_2d().y, garden_size.y)
  white.mix(shade, pixel.sample(shadows, pixel.uv).a * is_on_ground).opaque()
}
