// The bar under the sky, which shows the date and can be pressed or dragged to another.
import icons { Icon }
import ./game

// A pixel is several days, so a press on the cake has to move this many before it's a drag.
const cake_slack = 6.0

// The pointer that holds the bar. While it rests on the cake, `cake_x` is where it went down.
data Grip { id: Int, cake_x: F64? }

pub view BarView() {
  var grip: Grip? = none
  live errand = game.state.flight.throw.errand
  live percent = @errand.share_by(game.state.flight.day) * 100.0

  // A press on the cake reaches the bar too, which by then is held, as it is for a second finger.
  fn press(event: PointerEvent, is_on_cake: Bool) {
    if @grip is not none or event.button != 0 { return }
    @grip = Grip { id: event.id, cake_x: if is_on_cake { event.client_x } else { none } }
    game.hold_bar(true)
    if is_on_cake { game.go_to(@errand.birthday) } else { drag(event) }
  }

  fn drag(event: PointerEvent) {
    if @grip?.id != event.id { return }
    if @grip?.cake_x is some(x) and (event.client_x - x).abs() < cake_slack { return }
    @grip = Grip { id: event.id, cake_x: none }
    game.go_to(@errand.day_at(event.x / max(event.width, 1.0)))
  }

  fn lift(event: PointerEvent) {
    if @grip?.id != event.id { return }
    @grip = none
    game.hold_bar(false)
  }

  <div
    class="bar"
    aria-hidden="true"
    on.pointerdown={press(event, is_on_cake: false)}
    on.pointermove={drag(event)}
    on.pointerup={lift(event)}
    on.pointercancel={lift(event)}
    on.lostpointercapture={if event.target_is_self { lift(event) }}
  >
    <div class="line"><div style.width="{@percent}%"></div></div>
    <div class="handle" style.left="{@percent}%"></div>
    <span
      class="cake"
      style.left="{@errand.share_by(F64(@errand.birthday)) * 100.0}%"
      on.pointerdown={press(event, is_on_cake: true)}
    >
      <Icon name={icons.cake}/>
    </span>
  </div>
}
