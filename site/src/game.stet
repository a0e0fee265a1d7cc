// What the player can do to the world.
import shading { Vec2, vec2 }
import extra/gestures { Motion }
import widgets/toasts
import ./entry { Entry }
import ./errand { Errand }
import ./itinerary { Itinerary }
import ./state { change }
import ./world { Tempo, World }

// ## The sky

pub fn move_camera(motion: Motion) {
  to = vec2(F32(motion.x), F32(motion.y))
  from = to - vec2(F32(motion.dx), F32(motion.dy))
  change((edit world) => world.drag_camera(from, to, F32(motion.scale)))
}

pub fn zoom(scale: F64) { change((edit world) => world.zoom(F32(scale))) }
pub fn track() { change(World.track) }

// ## The date

pub fn toggle_tempo(tempo: Tempo) { change((edit world) => world.toggle_tempo(tempo)) }
pub fn go_to(day: Int) { change((edit world) => world.go_to(day)) }
pub fn hold_bar(is_held: Bool) { change((edit world) => world.hold_bar(is_held)) }

// ## The chart and the list

pub fn point_at(place: Vec2?) { change((edit world) => world.point_at(place)) }
pub fn move_pointer(step: Vec2) { change((edit world) => world.move_pointer(step)) }
pub fn choose(itinerary: Itinerary) { change((edit world) => world.choose(itinerary)) }

pub fn begin_lasso(place: Vec2) { change((edit world) => world.begin_lasso(place)) }
pub fn draw_to(place: Vec2) { change((edit world) => world.draw_to(place)) }
pub fn drop_lasso() { change(World.drop_lasso) }

pub fn close_lasso() {
  if state.world.lasso is not none and not change(World.close_lasso) {
    toasts.show("The launcher can't be set so finely. Circle more.")
  }
}

pub fn circle_followed() {
  begin_lasso(state.world.flight.throw.place_of(state.world.flight.followed.index))
  close_lasso()
}

pub fn set_postmaster(is_on_duty: Bool) {
  if is_on_duty { change(World.call_postmaster) } else { change(World.take_over) }
}

// ## Other throws

pub fn replay() { change(World.replay) }
pub fn widen() { change(World.widen) }
pub fn next_errand() { change(World.next_errand) }
pub fn begin_errand(errand: Errand) { change((edit world) => world.begin_errand(errand)) }

pub fn revisit(entry: Entry) {
  if not change((edit world) => world.revisit(entry.errand, entry.loops, entry.itinerary())) {
    toasts.show("The next loop is too thin for a batch of this size.")
  }
}
