// The album, with a page for each friend.
import widgets/dialog
import ./envelope_view { EnvelopeView }
import ./errand { Errand }
import ./face { Face }
import ./game
import ./shelf
import ./state
import ./words
import ./world { World }

action ask_to_empty_album() {
  skip if running

  detail = "Every friend's entries will go, and can't be brought back."
  if await dialog.confirm("Empty the album?", detail, accept: "Empty it", is_destructive: true) {
    state.change(World.give_up_parcels)
    shelf.empty()
  }
}

pub view AlbumView(on.close) {
  <dialog.Dialog class="album" aria-label="Album" on.close={on.close()}>
    <h2>"Album"</h2>
    <p>"A friend's name starts that birthday. An envelope throws its batch again."</p>
    for errand in Errand.all {
      <FriendPage errand={errand} on.leave={on.close()}/>
    }
    <footer class="row">
      <button disabled={shelf.album.entries.is_empty()} on.click={ask_to_empty_album()}>
        "Empty the album"
      </button>
      <button class="end" on.click={on.close()}>"Close"</button>
    </footer>
  </dialog.Dialog>
}

view FriendPage(errand: Errand, on.leave) {
  live entries = shelf.album.page_of(errand)

  <section>
    <header>
      <h3>
        <button
          class="link"
          on.click={
            game.begin_errand(errand)
            on.leave()
          }
        >
          {errand.friend}
        </button>
      </h3>
      <span>
        {words.date(errand.birthday)} if @entries.is_empty() { ". Nothing yet." }
      </span>
    </header>
    <ul>
      for entry in @entries key entry.itinerary().code {
        <li>
          <EnvelopeView face={Face.kept(entry)}/>
          <button
            class="plain"
            aria-label="Open {errand.friend}'s {entry.itinerary().label()}"
            on.click={
              game.revisit(entry)
              on.leave()
            }
          ></button>
        </li>
      }
    </ul>
  </section>
}
