// The sorting desk beside the sky, where the batch is counted and charted.
import icons { Icon }
import ./advice
import ./chart_view { ChartView }
import ./envelope { Fate }
import ./game
import ./postcard_view { Postcard }
import ./words

pub view DeskView() {
  live errand = game.state.throw.errand

  <aside class="desk">
    <header>
      <h2>"For {@errand.friend}, on Neptune"</h2>
      <p>"Throw {game.state.throw.number}, to arrive on " <b>{words.date(@errand.birthday)}</b></p>
    </header>
    <Counts/>
    <ChartView/>
    <p class="advice" class.reply={game.state.delivered() > 0} role="status">
      {advice.about(game.state)}
    </p>
    <div class="row">
      <button disabled={game.state.throw.number == 1} on.click={game.widen()}>
        <Icon name={icons.undo_2}/>"Widen"
      </button>
      <button on.click={game.next_errand()}><Icon name={icons.cake}/>"Next birthday"</button>
      <label class="end">
        <input
          type="checkbox"
          role="switch"
          checked={game.state.has_postmaster}
          on.change={game.set_postmaster(checked)}
        />
        "Postmaster aims"
      </label>
    </div>
    if game.state.postcard is some(card) { <Postcard card={card} errand={@errand}/> }
  </aside>
}

view Counts() {
  <dl class="counts">
    for fate in Fate.all {
      <div class="{fate.name}">
        <dt>{fate.name}</dt>
        <dd>
          if game.state.survey is some(survey) {
            {Int(survey.tally.count(fate)).with_commas()}
          } else {
            "–"
          }
        </dd>
      </div>
    }
  </dl>
}
