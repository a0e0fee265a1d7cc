// The list of the ways that the batch's cards have gone, from which the player can choose one.
import fields
import icons { Icon }
import extra/data_table
import ./itinerary_list { ItineraryList }
import ./game
import ./itinerary { Code, Itinerary, waiting }
import ./shelf
import ./state

data Line { code: Code, cards: Int, delivered: Int }
Line is fields.Fields

pub view ListView() {
  // Until a new flight's counts come, the chosen row is the only one.
  live list = state.world.flight.report?.list else ItineraryList.of([], [], [])
  live lines = @list.listed(state.world.chosen).map(row => {
    Line { code: row.itinerary.code, cards: row.cards, delivered: row.delivered }
  })

  live columns = [
    data_table.column("itinerary", "Itinerary", cell_class: "wrap", has_data: false),
    data_table.column("cards", "Cards", sortable: false, width: 56),
    data_table.column("delivered", "Delivered", sortable: false, width: 72),
  ]

  live table = data_table.table(@lines, line => "{line.code}", @columns, is_paged: false)

  <data_table.Table
    table={@table}
    label="Itineraries"
    empty="Counting the cards…"
    cards={false}
    class="ways"
  >
    // Every row is drawn, so that one which moves out of sight keeps the focus.
    view body() {
      for index, row in @table.page key row.id {
        <data_table.TableRow table={@table} index={index} row={row} cell={Cell}/>
      }
    }
  </data_table.Table>
}

view Cell(line: Line, field: Text) {
  itinerary = Itinerary { code: line.code }

  match field {
    "cards" => "{line.cards.with_commas()}"
    "delivered" => {
      if shelf.album.has(state.world.flight.throw.errand, itinerary) {
        <span class="kept" role="img" aria-label="In the album">
          <Icon name={icons.book_heart}/>
        </span>
      }
      "{line.delivered.with_commas()}"
    }
    _ if itinerary == waiting => "{itinerary.label()}"
    else => {
      <button
        class="plain row-link"
        aria-pressed={state.world.chosen == itinerary}
        on.click={game.choose(itinerary)}
      >
        {itinerary.label()}
      </button>
    }
  }
}
