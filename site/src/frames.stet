// Finds a GPU, and moves and draws the world at each frame.
import browser
import gpu
import graphics
import shading { Vec2, vec2 }
import ./readback
import ./stage { Stage }
import ./state { change }
import ./world { World }

pub var has_gpu: Bool? = none
var sky_canvas: HTMLCanvasElement? = none
var chart_canvas: HTMLCanvasElement? = none

pub fn show_sky_on(canvas: HTMLCanvasElement) { @sky_canvas = canvas }
pub fn show_chart_on(canvas: HTMLCanvasElement) { @chart_canvas = canvas }

// A browser may take its GPU away, as after a long sleep, and then have none for a while.
task find_gpu {
  loop {
    @has_gpu = await gpu.start()
    if @has_gpu == true {
      await gpu.lost()
      readback.stop_waiting()
      @has_gpu = none
    }

    await sleep(2s)
  }
}

task play {
  run while @has_gpu == true and @sky_canvas is some(sky) and @chart_canvas is some(plot)

  var shown = Stage.new(state.world)
  var last_frame = await Window.next_frame()
  loop {
    now = await Window.next_frame()

    // A hidden tab gets no frames, so the gap is limited.
    step(F32(min(now - last_frame, 250.0) / 1000.0), fit_to_page(sky))
    last_frame = now
    shown.catch_up(state.world)
    readback.ask_for_report(shown)

    graphics.resize_to_display(plot)
    shown.draw(state.world, sky, plot)
    change(World.note_shown)
    readback.ask_for_contents(shown)
  }
}

fn step(seconds: F32, sky_size: Vec2) {
  change((edit world) => {
    world.resize(sky_size)
    world.step(seconds)
  })
}

// Gives a canvas as many pixels as it covers, and returns its size on the page.
fn fit_to_page(canvas: HTMLCanvasElement) -> Vec2 {
  graphics.resize_to_display(canvas)
  vec2(F32(max(canvas.client_width, 1)), F32(max(canvas.client_height, 1)))
}
