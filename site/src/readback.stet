// All that the page reads from the GPU, which takes a moment to answer. The frames don't wait.
import gpu
import ./batch { pick }
import ./card { Card }
import ./card_notes { CardNotes }
import ./counts { Counts }
import ./flight { Report }
import ./itinerary_list { ItineraryList }
import ./stage { Stage }
import ./state { change }
import ./world { World }

// Asks for the counts, the list and the followed card, unless the last report hasn't come yet.
pub fn ask_for_report(stage: Stage) {
  if read_report.running { return }
  read_report(
    stage.flight_id,
    Counts.by_bundle(stage.batch),
    CardNotes.of(stage.batch),
    stage.batch.copy_card(state.world.flight.followed.index),
  )
}

action read_report(
  flight_id: Int,
  bundles: gpu.Buffer<Counts>,
  notes: CardNotes,
  followed: gpu.Buffer<Card>,
) {
  skip if running

  (parts, cards, list) =
    await all(() => await bundles.read(), () => await followed.read(), () => await read_list(notes))

  report = Report { counts: Counts.join(parts), list, followed_card: cards[0] }
  change((edit world) => world.receive(flight_id, report))
}

// Asks for the cards of this flight's parcel, if it needs them. That can't wait for the next
// report, since the batch may have gone by then.
pub fn ask_for_contents(stage: Stage) {
  if change(World.ask_for_contents) {
    read_contents(stage.flight_id, CardNotes.of(stage.batch), copy stage.batch.cards)
  }
}

// Which cards were delivered isn't known until the notes have been read, so `cards` has them all.
action read_contents(flight_id: Int, notes: CardNotes, cards: gpu.Buffer<Card>) {
  overlap if running

  list = await read_list(notes)
  delivered = await pick(cards, list.first_deliveries()).read()
  change((edit world) => world.fill_parcel(flight_id, delivered))
}

fn read_list(notes: CardNotes) -> ItineraryList {
  (codes, fates, misses) = await all(
    () => await notes.codes.read(),
    () => await notes.fates.read(),
    () => await notes.misses.read(),
  )

  ItineraryList.of(codes, fates, misses)
}

// This is for a GPU that has been lost.
pub fn stop_waiting() {
  read_report.stop()
  read_contents.stop()
  change(World.forget_asking)
}
