// The sorting desk beside the sky, where the batch is counted and charted.
import ./advice
import ./chart_view { ChartView }
import ./controls { AlbumButton, Help, ThrowButtons }
import ./envelope { Fate }
import ./face { Face }
import ./game
import ./list_view { ListView }
import ./postcard_view { Postcard }
import ./words

pub view DeskView() {
  live errand = game.state.flight.throw.errand

  <aside class="desk">
    <header>
      <hgroup>
        <h2>"For {@errand.friend}, on Neptune"</h2>
        <p>
          "Throw {game.state.flight.throw.number()}, to arrive on "
          <b>{words.date(@errand.birthday)}</b>
        </p>
      </hgroup>
      <AlbumButton/>
      <Help/>
    </header>
    <CountsView/>
    <ChartView/>
    <ThrowButtons/>
    <ListView/>
    <div class="tray">
      <div class="advice" role="status">
        if advice.reply(game.state.flight.delivered()) is some(reply) {
          <p class="reply">"{@errand.friend} writes: “{reply}”"</p>
        }
        <p>{advice.about(game.state.flight, game.state.chosen)}</p>
      </div>
      if game.state.flight.report is some(report) {
        <Postcard
          face={Face.of(report.followed_card, @errand, game.state.flight.today())}
          aria-label="The card that's being followed"
        />
      }
    </div>
  </aside>
}

view CountsView() {
  <dl class="counts">
    for fate in Fate.all {
      <div class="{fate.name}">
        <dt>{fate.name}</dt>
        <dd>
          if game.state.flight.report is some(report) {
            {report.counts.tally.count(fate).with_commas()}
          } else {
            "–"
          }
        </dd>
      </div>
    }
  </dl>
}
