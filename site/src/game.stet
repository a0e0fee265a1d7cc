// The page's state, and the loop that moves and draws it.
import browser
import gpu
import graphics
import router
import shading { Vec2, vec2 }
import extra/gestures { Motion }
import widgets/toasts
import ./batch { Batch, Survey, gather }
import ./card { Card }
import ./chart
import ./patch { BatchSize }
import ./scene
import ./throw { full_batch }
import ./world { World }

pub var state = World.new(:despina, chosen_batch_size() else full_batch)
pub var has_gpu: Bool? = none
var sky_canvas: HTMLCanvasElement? = none
var chart_canvas: HTMLCanvasElement? = none

// An address such as /?cards=10000 asks for smaller batches, which suit a slow GPU.
fn chosen_batch_size() -> BatchSize? {
  size = try (try router.query("cards")).to_int()
  size.clamp(1000, full_batch)
}

pub fn show_sky_on(canvas: HTMLCanvasElement) { @sky_canvas = canvas }
pub fn show_chart_on(canvas: HTMLCanvasElement) { @chart_canvas = canvas }

pub fn move_camera(motion: Motion) {
  to = vec2(F32(motion.x), F32(motion.y))
  @state.drag_camera(to - vec2(F32(motion.dx), F32(motion.dy)), to, F32(motion.scale))
}

pub fn zoom(scale: F64) { @state.zoom(F32(scale)) }
pub fn track() { @state.track() }

pub fn next_errand() { @state.next_errand() }
pub fn set_postmaster(is_on_duty: Bool) { @state.set_postmaster(is_on_duty) }
pub fn begin_lasso(place: Vec2) { @state.begin_lasso(place) }
pub fn point_at(place: Vec2?) { @state.point_at(place) }
pub fn draw_to(place: Vec2) { @state.draw_to(place) }
pub fn drop_lasso() { @state.drop_lasso() }
pub fn widen() { @state.widen() }

pub fn close_lasso() {
  if not @state.close_lasso() {
    toasts.show("The launcher can't be set so finely. Circle more.")
  }
}

// A browser may take its GPU away, as after a long sleep, and then have none for a while.
task find_gpu {
  loop {
    @has_gpu = await gpu.start()
    if @has_gpu == true {
      await gpu.lost()
      @has_gpu = none
    }

    await sleep(2s)
  }
}

task play {
  run while @has_gpu == true and @sky_canvas is some(sky) and @chart_canvas is some(plot)
  restart on @state.batches_thrown

  // A survey of the batch before mustn't be taken for one of this.
  take_survey.stop()
  var batch = Batch.new(@state.throw.errand, @state.throw.spread.launches)
  var last_frame = await Window.next_frame()
  loop {
    now = await Window.next_frame()
    @state.resize(fit_to_page(sky))

    // A hidden tab gets no frames, so the gap is limited.
    @state.step(F32(min(now - last_frame, 250.0) / 1000.0))
    last_frame = now
    batch.fly_through(@state.today())
    if not take_survey.running {
      take_survey(batch.start_survey(), batch.copy_card(@state.followed.index))
    }

    scene.draw(sky, @state, batch)
    graphics.resize_to_display(plot)
    chart.draw(plot, @state.throw, batch)
  }
}

// The GPU takes a moment to answer, and the frames don't wait for it.
action take_survey(bundles: gpu.Buffer<Survey>, followed: gpu.Buffer<Card>) {
  skip if running

  survey = gather(await bundles.read())
  @state.receive(survey)
  cards = await followed.read()
  @state.receive_postcard(cards[0])
}

// Gives a canvas as many pixels as it covers, and returns its size on the page.
fn fit_to_page(canvas: HTMLCanvasElement) -> Vec2 {
  graphics.resize_to_display(canvas)
  vec2(F32(max(canvas.client_width, 1)), F32(max(canvas.client_height, 1)))
}
