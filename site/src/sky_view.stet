// The picture of the solar system, with its labels. It can be dragged and zoomed.
import browser
import extra/gestures
import extra/zoomable/buttons { Buttons }
import ./camera
import ./controls { Timeline }
import ./frames
import ./game
import ./globe
import ./state
import ./words

fn move_by_key(event: KeyEvent) {
  size = state.world.camera.size
  motion = gestures.key(event, F64(size.x), F64(size.y)) else return
  event.prevent_default()
  game.move_camera(motion)
}

pub view SkyView() {
  var pointers = gestures.Pointers.new()
  live today = state.world.flight.today()
  live radius = state.world.camera.radius

  <section class="sky">
    <canvas
      id="sky"
      role="application"
      tabindex="0"
      aria-label="The solar system, with the cards flying through it"
      on.mount={frames.show_sky_on(element)}
      on.keydown={move_by_key(event)}
      on.pointerdown={@pointers.press(event)}
      on.pointermove={if @pointers.move(event) is some(motion) { game.move_camera(motion) }}
      on.pointerup={@pointers.lift(event)}
      on.pointercancel={@pointers.cancel(event)}
      on.wheel.prevent={game.move_camera(gestures.wheel(event, always_zooms: true))}
    ></canvas>
    if frames.has_gpu == true { <Labels/> }
    <header>
      <h1>"Birthday Cards to Neptune"</h1>
      <time datetime="{words.date_of(@today)}">{words.date(@today)}</time>
    </header>
    <Timeline/>
    <Buttons
      can_zoom_in={@radius > camera.least_radius}
      can_zoom_out={@radius < camera.most_radius}
      on.zoom={game.zoom(value)}
    />
    if not state.world.is_tracking {
      <button class="track small" on.click={game.track()}>"Follow the cards"</button>
    }
    if frames.has_gpu == false {
      <p class="alert">"This page needs a browser that has WebGPU."</p>
    }
  </section>
}

// Each label hangs from its planet's center, and fades when the planets are too crowded for it.
view Labels() {
  lens = state.world.camera

  for ball in globe.all_on(state.world.flight.day, lens.pixel()) key ball.planet {
    at = lens.to_screen(ball.at)
    <span
      class="label {ball.planet.name}"
      class.faded={ball.planet.reach < lens.pixel() * 14 and ball.planet != :earth}
      style.translate="{F64(at.x)}px {F64(at.y)}px"
      style.padding-top="{F64(ball.radius / lens.pixel() + 6)}px"
    >
      {ball.planet.label}
    </span>
  }
}
