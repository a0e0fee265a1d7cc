// The sorting desk beside the sky, where the batch is counted and charted.
import ./chart_view { ChartView }
import ./envelope { Fate }
import ./game
import ./words

pub view DeskView() {
  live errand = game.state.throw.errand

  <aside class="desk">
    <header>
      <h2>"For {@errand.friend}, on Neptune"</h2>
      <p>"To arrive on " <b>{words.date(@errand.birthday)}</b></p>
    </header>
    <Counts/>
    <ChartView/>
  </aside>
}

view Counts() {
  <dl class="counts">
    for fate in Fate.all {
      <div class="{fate.name}">
        <dt>{fate.name}</dt>
        <dd>
          if game.state.survey is some(survey) {
            {Int(survey.tally.count(fate)).with_commas()}
          } else {
            "–"
          }
        </dd>
      </div>
    }
  </dl>
}
