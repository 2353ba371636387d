// Draws the garden from the ground up. It keeps nothing from one frame to the next.
import browser
import graphics { Frame }
import shading { black }
import ./framing { camera_for }
import ./ground
import ./weather { Weather }

pub fn draw(canvas: HTMLCanvasElement, time: F32) {
  frame = Frame.new(canvas)
  camera = camera_for(F32(frame.width), F32(frame.height))
  weather = Weather(time, 0, camera.size.y / F32(frame.height), 0)
  frame.render_to_screen(black, (edit pass) => {
    pass.camera = camera
    pass.fill(pixel => ground.color_at(pixel.position_2d(), weather))
    pass.fill_with_alpha(:multiply, pixel => weather.daylight(pixel.position_2d()).opaque())
  })
}
