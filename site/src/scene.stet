// Draws the solar system, from the back to the front.
import browser
import gpu
import graphics { Frame }
import shading { black, transparent }
import ./backdrop
import ./globe
import ./world { World }

pub fn draw(canvas: HTMLCanvasElement, world: World) {
  var frame = Frame.new(canvas)
  (camera, seconds) = (world.camera, world.seconds)
  haze = frame.render_to_texture(200, 200, transparent, (edit pass) => {
    pass.camera = camera.rectangle()
    pass.fill(pixel => backdrop.haze(pixel.position_2d(), camera))
  })

  frame.render_to_screen(black, (edit pass) => {
    pass.camera = camera.rectangle()
    pass.fill(pixel => {
      pixel.sample(haze, pixel.uv).rgb() + backdrop.lights(pixel.position_2d(), camera, seconds)
    })

    pass.draw_quads(
      gpu.Buffer.of(globe.all_on(world.day, camera.pixel())),
      :premultiplied,
      planet => planet.quad(),
      (pixel, planet) => planet.color_at(pixel.position_2d(), seconds),
    )
  })
}
