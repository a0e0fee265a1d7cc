// The chart, with its axes and its key.
import browser
import ./game
import ./words

pub view ChartView() {
  live bounds = game.state.throw.bounds

  <figure class="chart">
    <div class="speeds axis">
      <span>{words.speed(@bounds.low.speed, @bounds.speeds())}</span>
      <i>"speed"</i>
      <span>{words.speed(@bounds.high.speed, @bounds.speeds())}</span>
    </div>
    <div class="plot">
      <canvas
        id="chart"
        role="img"
        aria-label="A chart of every launch by date and speed, colored by how near it came"
        on.mount={game.show_chart_on(element)}
      ></canvas>
    </div>
    <div class="dates axis">
      <span>{words.moment(@bounds.low.time, @bounds.seconds())}</span>
      <i>"launch date"</i>
      <span>{words.moment(@bounds.high.time, @bounds.seconds())}</span>
    </div>
    <figcaption>
      <span>"Brighter is nearer:"</span>
      <span class="key early">"early"</span>
      <span class="key punctual">"on the day"</span>
      <span class="key late">"late"</span>
      <span class="key delivered">"delivered"</span>
    </figcaption>
  </figure>
}
