// Draws the solar system, from the back to the front.
import browser
import gpu
import graphics { Frame, RenderPass }
import shading { black, transparent }
import ./backdrop
import ./batch { Batch }
import ./camera { Camera }
import ./flight { Flight }
import ./globe { Globe }
import ./itinerary { Itinerary }
import ./paper
import ./party
import ./spray { Spray, develop, dimmed, glow }
import ./trail

// The haze and the glow are soft, so they're drawn this small and then stretched.
const haze_size = 320

pub fn draw(
  canvas: HTMLCanvasElement,
  camera: Camera,
  flight: Flight,
  batch: Batch,
  chosen: Itinerary?,
) {
  var frame = Frame.new(canvas)
  spray = Spray {
    bounds: flight.throw.bounds,
    today: flight.today(),
    time: flight.time_of_day(),
    pixel: camera.pixel(),
    chosen,
  }

  unlit = if chosen is none {
    none
  } else {
    some(frame.render_to_texture(frame.width, frame.height, transparent, (edit pass) => {
      pass.camera = camera.rectangle()
      spray.draw_specks(edit pass, batch.cards, are_lit: false)
    }))
  }

  specks = frame.render_to_texture(frame.width, frame.height, transparent, (edit pass) => {
    pass.camera = camera.rectangle()
    if unlit is some(light) {
      pass.fill(pixel => dimmed(pixel.sample(light, pixel.uv).rgb()))
    }

    spray.draw_specks(edit pass, batch.cards, are_lit: true)
  })

  haze = frame.render_to_texture(haze_size, haze_size, transparent, (edit pass) => {
    pass.camera = camera.rectangle()
    pass.fill(
      pixel => backdrop.haze(pixel.position_2d(), camera) + glow(pixel, specks, camera.size)
    )
  })

  seconds = flight.seconds
  frame.render_to_screen(black, (edit pass) => {
    pass.camera = camera.rectangle()
    pass.fill(pixel => {
      pixel.sample(haze, pixel.uv).rgb()
        + backdrop.lights(pixel.position_2d(), camera, seconds)
        + develop(pixel.sample(specks, pixel.uv).rgb())
    })

    draw_foreground(edit pass, flight, batch, spray)
  })
}

fn draw_foreground(edit pass: RenderPass, flight: Flight, batch: Batch, spray: Spray) {
  (day, seconds) = (flight.day, flight.seconds)
  trail.draw(edit pass, flight.followed.route, day, spray.pixel)
  pass.draw_quads(
    gpu.Buffer.of(globe.all_on(day, spray.pixel)),
    :premultiplied,
    planet => planet.quad(),
    (pixel, planet) => planet.color_at(pixel.position_2d(), seconds),
  )
  paper.draw(edit pass, batch.cards, flight.followed.index, spray)
  if flight.delivered() > 0 {
    neptune = Globe.new(:neptune, day, spray.pixel)
    party.draw(edit pass, neptune, flight.delivered(), flight.party_seconds)
  }
}
