// The page's state, and the loop that moves and draws it.
import browser
import gpu
import graphics
import router
import shading { Vec2, vec2 }
import extra/gestures { Motion }
import widgets/dialog
import widgets/toasts
import ./batch { pick }
import ./card { Card }
import ./card_notes { CardNotes }
import ./counts { Counts }
import ./itinerary_list { ItineraryList }
import ./entry { Entry }
import ./errand { Errand }
import ./flight { Report }
import ./itinerary { Itinerary }
import ./patch { BatchSize }
import ./shelf
import ./stage { Stage }
import ./throw { full_batch }
import ./world { Tempo, World }

pub var state = World.new(:despina, chosen_batch_size() else full_batch)
pub var has_gpu: Bool? = none
var sky_canvas: HTMLCanvasElement? = none
var chart_canvas: HTMLCanvasElement? = none

// An address such as /?cards=10000 asks for smaller batches, which suit a slow GPU.
fn chosen_batch_size() -> BatchSize? {
  size = try (try router.query("cards")).to_int()
  size.clamp(1000, full_batch)
}

pub fn show_sky_on(canvas: HTMLCanvasElement) { @sky_canvas = canvas }
pub fn show_chart_on(canvas: HTMLCanvasElement) { @chart_canvas = canvas }

pub fn move_camera(motion: Motion) {
  to = vec2(F32(motion.x), F32(motion.y))
  @state.drag_camera(to - vec2(F32(motion.dx), F32(motion.dy)), to, F32(motion.scale))
}

pub fn zoom(scale: F64) { @state.zoom(F32(scale)) }
pub fn track() { @state.track() }

pub fn next_errand() { @state.next_errand() }
pub fn begin_errand(errand: Errand) { @state.begin_errand(errand) }
pub fn point_at(place: Vec2?) { @state.point_at(place) }
pub fn move_pointer(step: Vec2) { @state.move_pointer(step) }
pub fn draw_to(place: Vec2) { @state.draw_to(place) }
pub fn drop_lasso() { @state.drop_lasso() }
pub fn widen() { @state.widen() }

pub fn replay() { @state.replay() }
pub fn toggle_tempo(tempo: Tempo) { @state.toggle_tempo(tempo) }
pub fn go_to(day: Int) { @state.go_to(day) }
pub fn hold_bar(is_held: Bool) { @state.hold_bar(is_held) }

// These three can turn the postmaster off, which lets the album have the deliveries on show.
pub fn set_postmaster(is_on_duty: Bool) {
  if is_on_duty { @state.call_postmaster() } else { @state.take_over() }
  keep_parcels()
}

pub fn begin_lasso(place: Vec2) {
  @state.begin_lasso(place)
  keep_parcels()
}

pub fn choose(itinerary: Itinerary) {
  @state.choose(itinerary)
  keep_parcels()
}

// Until the saved album has been read, there's no telling which are new.
fn keep_parcels() {
  if shelf.is_loading { return }
  for parcel in @state.take_ready_parcels() { shelf.keep(parcel.entries()) }
}

pub action ask_to_empty_album() {
  skip if running

  detail = "Every friend's entries will go, and can't be brought back."
  if await dialog.confirm("Empty the album?", detail, accept: "Empty it", is_destructive: true) {
    @state.give_up_parcels()
    shelf.empty()
  }
}

pub fn revisit(entry: Entry) {
  if not @state.revisit(entry.errand, entry.loops, entry.itinerary()) {
    toasts.show("The next loop is too thin for a batch of this size.")
  }
}

pub fn close_lasso() {
  if @state.lasso is not none and not @state.close_lasso() {
    toasts.show("The launcher can't be set so finely. Circle more.")
  }
}

pub fn circle_followed() {
  begin_lasso(@state.flight.throw.place_of(@state.flight.followed.index))
  close_lasso()
}

// A browser may take its GPU away, as after a long sleep, and then have none for a while.
task find_gpu {
  loop {
    @has_gpu = await gpu.start()
    if @has_gpu == true {
      await gpu.lost()
      take_report.stop()
      fetch_contents.stop()
      @state.forget_asking()
      @has_gpu = none
    }

    await sleep(2s)
  }
}

task play {
  run while @has_gpu == true and @sky_canvas is some(sky) and @chart_canvas is some(plot)

  var shown = Stage.new(@state)
  var last_frame = await Window.next_frame()
  loop {
    now = await Window.next_frame()
    @state.resize(fit_to_page(sky))

    // A hidden tab gets no frames, so the gap is limited.
    @state.step(F32(min(now - last_frame, 250.0) / 1000.0))
    last_frame = now
    shown.catch_up(@state)
    if not take_report.running {
      take_report(
        shown.flight_id,
        Counts.by_bundle(shown.batch),
        CardNotes.of(shown.batch),
        shown.batch.copy_card(@state.flight.followed.index),
      )
    }

    graphics.resize_to_display(plot)
    shown.draw(@state, sky, plot)
    @state.note_shown()
    keep_parcels()

    // This can't wait for the next report, since the batch may have gone by then.
    if @state.ask_for_contents() {
      fetch_contents(shown.flight_id, CardNotes.of(shown.batch), copy shown.batch.cards)
    }
  }
}

// The GPU takes a moment to answer, and the frames don't wait for it.
action take_report(
  flight_id: Int,
  bundles: gpu.Buffer<Counts>,
  notes: CardNotes,
  followed: gpu.Buffer<Card>,
) {
  skip if running

  (parts, cards, list) =
    await all(() => await bundles.read(), () => await followed.read(), () => await read_list(notes))

  @state.receive(flight_id, Report { counts: Counts.join(parts), list, followed_card: cards[0] })
}

// Which cards were delivered isn't known until the GPU has answered, so `cards` is a copy of all.
action fetch_contents(flight_id: Int, notes: CardNotes, cards: gpu.Buffer<Card>) {
  overlap if running

  list = await read_list(notes)
  delivered = await pick(cards, list.first_deliveries()).read()
  @state.fill_parcel(flight_id, delivered)
  keep_parcels()
}

fn read_list(notes: CardNotes) -> ItineraryList {
  (codes, fates, misses) = await all(
    () => await notes.codes.read(),
    () => await notes.fates.read(),
    () => await notes.misses.read(),
  )

  ItineraryList.of(codes, fates, misses)
}

// Gives a canvas as many pixels as it covers, and returns its size on the page.
fn fit_to_page(canvas: HTMLCanvasElement) -> Vec2 {
  graphics.resize_to_display(canvas)
  vec2(F32(max(canvas.client_width, 1)), F32(max(canvas.client_height, 1)))
}
