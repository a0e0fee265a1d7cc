// Draws the solar system, from the back to the front.
import browser
import gpu
import graphics { Frame }
import shading { black, transparent }
import ./backdrop
import ./batch { Batch }
import ./globe
import ./paper
import ./party
import ./spray { Spray, develop, glow }
import ./trail
import ./world { World }

pub fn draw(canvas: HTMLCanvasElement, world: World, batch: Batch) {
  var frame = Frame.new(canvas)
  (camera, seconds) = (world.camera, world.seconds)
  spray = Spray {
    bounds: world.throw.bounds,
    today: world.today(),
    time: world.time_of_day(),
    pixel: camera.pixel(),
  }

  specks = frame.render_to_texture(frame.width, frame.height, transparent, (edit pass) => {
    pass.camera = camera.rectangle()
    spray.draw_specks(edit pass, batch.cards)
  })

  haze = frame.render_to_texture(256, 256, transparent, (edit pass) => {
    pass.camera = camera.rectangle()
    pass.fill(
      pixel => backdrop.haze(pixel.position_2d(), camera) + glow(pixel, specks, camera.size)
    )
  })

  frame.render_to_screen(black, (edit pass) => {
    pass.camera = camera.rectangle()
    pass.fill(pixel => {
      pixel.sample(haze, pixel.uv).rgb()
        + backdrop.lights(pixel.position_2d(), camera, seconds)
        + develop(pixel.sample(specks, pixel.uv).rgb())
    })

    trail.draw(edit pass, world.followed.route, world.day, camera.pixel())
    pass.draw_quads(
      gpu.Buffer.of(globe.all_on(world.day, camera.pixel())),
      :premultiplied,
      planet => planet.quad(),
      (pixel, planet) => planet.color_at(pixel.position_2d(), seconds),
    )
    paper.draw(edit pass, batch.cards, world.followed.index, spray)
    if world.delivered() > 0 {
      neptune = globe.Globe.new(:neptune, world.day, camera.pixel())
      party.draw(edit pass, neptune, world.delivered(), world.party_seconds)
    }
  })
}
