// What the GPU notes of each card, from which the page makes the list of itineraries.
import gpu
import ./batch { Batch }
import ./envelope { Day, Fate }
import ./itinerary { Code, Itinerary }

// Each card's itinerary, fate and miss. The page reads plain numbers several times as quickly as
// it would a record for each card.
pub data CardNotes { codes: gpu.Buffer<Code>, fates: gpu.Buffer<Fate>, misses: gpu.Buffer<F32> }

// Starts noting the cards as they are now. The batch can fly on while the notes are read.
pub fn CardNotes.of(batch: Batch) -> CardNotes {
  (size, today, birthday) = (batch.cards.size, Day(batch.next_day - 1), batch.errand.birthday)

  CardNotes {
    codes: gpu.Buffer.filled_by(size, k => Itinerary.on(today, batch.cards.items()[k]).code),
    fates: batch.fates(),
    misses: gpu.Buffer.filled_by(size, k => batch.cards.items()[k].nearest.miss(birthday)),
  }
}
