// The bar under the sky, which shows the date and can be pressed or dragged to another.
import icons { Icon }
import ./game
import ./state
import ./words

// A pixel is several days, so a press on the cake has to move this many before it's a drag.
const cake_slack = 6.0

// The pointer that holds the bar. While it rests on the cake, `cake_x` is where it went down.
data Grip { id: Int, cake_x: F64? }

fn move_by_key(event: KeyEvent) {
  if event.ctrl or event.alt or event.meta { return }
  (errand, today) = (state.world.flight.throw.errand, Int(state.world.flight.today()))
  day: Int = match event.key {
    "ArrowRight" => today + 1
    "ArrowLeft" => today - 1
    "PageUp" => today + 30
    "PageDown" => today - 30
    "Home" => errand.opens
    "End" => errand.last_day()
    else => return
  }

  event.prevent_default()
  game.go_to(day)
}

pub view BarView() {
  var grip: Grip? = none
  live errand = state.world.flight.throw.errand
  live today = state.world.flight.today()
  live percent = @errand.share_by(state.world.flight.day) * 100.0

  // A press on the cake reaches the bar too, which by then is held, as it is for a second finger.
  fn press(event: PointerEvent, is_on_cake: Bool) {
    if @grip is not none or event.button != 0 { return }
    @grip = Grip { id: event.id, cake_x: if is_on_cake { event.client_x } else { none } }
    game.hold_bar(true)
    if is_on_cake { game.go_to(@errand.birthday) } else { drag(event) }
  }

  fn drag(event: PointerEvent) {
    if @grip?.id != event.id { return }
    if @grip?.cake_x is some(x) and (event.client_x - x).abs() < cake_slack { return }
    @grip = Grip { id: event.id, cake_x: none }
    game.go_to(@errand.day_at(event.x / max(event.width, 1.0)))
  }

  fn lift(event: PointerEvent) {
    if @grip?.id != event.id { return }
    @grip = none
    game.hold_bar(false)
  }

  <div
    class="bar"
    role="slider"
    tabindex="0"
    aria-label="Date"
    aria-valuemin={@errand.opens}
    aria-valuemax={@errand.last_day()}
    aria-valuenow={@today}
    aria-valuetext={words.date(@today)}
    on.keydown={move_by_key(event)}
    on.pointerdown={press(event, is_on_cake: false)}
    on.pointermove={drag(event)}
    on.pointerup={lift(event)}
    on.pointercancel={lift(event)}
    on.lostpointercapture={if event.target_is_self { lift(event) }}
  >
    <div class="line"><div style.width="{@percent}%"></div></div>
    <div class="handle" style.left="{@percent}%"></div>
    <span
      class="cake"
      style.left="{@errand.share_by(F64(@errand.birthday)) * 100.0}%"
      on.pointerdown={press(event, is_on_cake: true)}
    >
      <Icon name={icons.cake}/>
    </span>
  </div>
}
