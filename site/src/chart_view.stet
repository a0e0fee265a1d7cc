// The chart, with its axes and its key.
import browser
import shading { Vec2, vec2 }
import ./frames
import ./game
import ./key_view { Key }
import ./state
import ./words

fn place_of(event: PointerEvent) -> Vec2 {
  vec2(F32(event.x / max(event.width, 1.0)), F32(event.y / max(event.height, 1.0)))
}

table arrow(key: Str) -> Vec2? {
  "ArrowLeft"  => vec2(-1, 0)
  "ArrowRight" => vec2(1, 0)
  "ArrowUp"    => vec2(0, -1)
  "ArrowDown"  => vec2(0, 1)
  else         => none
}

// With Shift, a step is one column of a full batch.
fn point_by_key(event: KeyEvent) {
  if event.ctrl or event.alt or event.meta { return }
  if event.key == "Escape" { game.point_at(none) }
  way = arrow(event.key) else return
  event.prevent_default()
  game.move_pointer(if event.shift { way / 400 } else { way / 40 })
}

pub view ChartView() {
  live bounds = state.world.flight.throw.bounds

  <figure class="chart">
    <div class="speeds axis">
      <span>{words.speed(@bounds.low.speed, @bounds.speeds())}</span>
      <i>"speed"</i>
      <span>{words.speed(@bounds.high.speed, @bounds.speeds())}</span>
    </div>
    <Plot/>
    <div class="dates axis">
      <span>{words.moment(@bounds.low.time, @bounds.seconds())}</span>
      <i>"launch date"</i>
      <span>{words.moment(@bounds.high.time, @bounds.seconds())}</span>
    </div>
    <Key has_choice={state.world.chosen is not none}/>
  </figure>
}

view Plot() {
  // This is the pointer that's drawing, so that a second finger can't join in.
  var pen: Int? = none

  fn press(event: PointerEvent) {
    if @pen is not none or event.button != 0 { return }
    @pen = event.id
    game.begin_lasso(place_of(event))
  }

  fn lift(event: PointerEvent, is_canceled: Bool) {
    if @pen != event.id { return }
    @pen = none
    if is_canceled { game.drop_lasso() } else { game.close_lasso() }
  }

  <div class="plot">
    <canvas
      id="chart"
      role="application"
      tabindex="0"
      aria-label="A chart of every launch by date and speed, colored by how near it came"
      on.mount={frames.show_chart_on(element)}
      on.keydown={point_by_key(event)}
      on.pointerdown={press(event)}
      on.pointermove={
        if @pen == event.id {
          game.draw_to(place_of(event))
        } else {
          game.point_at(place_of(event))
        }
      }
      on.pointerleave={game.point_at(none)}
      on.pointerup={lift(event, is_canceled: false)}
      on.pointercancel={lift(event, is_canceled: true)}
    ></canvas>
    pin = state.world.flight.throw.place_of(state.world.flight.followed.index) * 100
    <span
      class="pin"
      hidden={state.world.flight.is_zooming()}
      style.left="{F64(pin.x)}%"
      style.top="{F64(pin.y)}%"
    ></span>
    if state.world.lasso is some(lasso) {
      <svg viewBox="0 0 1 1" preserveAspectRatio="none" aria-hidden="true">
        <polyline points={lasso.places.map(place => "{place.x},{place.y}").join(" ")}/>
      </svg>
    }
  </div>
}
