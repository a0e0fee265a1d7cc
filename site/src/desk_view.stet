// The sorting desk beside the sky, where the batch is counted and charted.
import ./advice
import ./chart_view { ChartView }
import ./controls { AlbumButton, Help, ThrowButtons }
import ./envelope { Fate }
import ./envelope_view { EnvelopeView }
import ./face { Face }
import ./game
import ./list_view { ListView }
import ./state
import ./words

pub view DeskView() {
  live errand = state.world.flight.throw.errand

  <aside class="desk">
    <header>
      <hgroup>
        <h2>"For {@errand.friend}, on Neptune"</h2>
        <p>
          "Throw {state.world.flight.throw.number()}, to arrive on "
          <b>{words.date(@errand.birthday)}</b>
        </p>
      </hgroup>
      <AlbumButton/>
      <Help/>
    </header>
    <CountsView/>
    <ChartView/>
    <ThrowButtons/>
    <ListView/>
    <div class="tray">
      <div class="advice" role="status">
        if advice.reply(state.world.flight.delivered()) is some(reply) {
          <p class="reply">"{@errand.friend} writes: “{reply}”"</p>
        }
        <p>{advice.about(state.world.flight, state.world.chosen)}</p>
      </div>
      if state.world.flight.report is some(report) {
        <EnvelopeView
          face={Face.of(report.followed_card, @errand, state.world.flight.today())}
          aria-label="The card that's being followed"
        />
      }
    </div>
  </aside>
}

view CountsView() {
  <dl class="counts">
    for fate in Fate.all {
      <div class="{fate.name}">
        <dt>{fate.name}</dt>
        <dd>
          if state.world.flight.report is some(report) {
            {report.counts.tally.count(fate).with_commas()}
          } else {
            "–"
          }
        </dd>
      </div>
    }
  </dl>
}
