// The counts by fate, and the best card. They're worked out apart from the list of itineraries, so
// that the two can check each other as the page runs.
import gpu
import ./batch { Batch }
import ./bundles
import ./card { Card }
import ./envelope { Day, Fate }
import ./tally { Tally }

// What has become of some cards. The one at index `best` of the batch has come nearest to being
// delivered, and missed by `miss`.
pub data Counts { tally: Tally, best: Size, miss: F32 }

// Starts counting each bundle as it is now. The batch can fly on while the answers are read.
pub fn Counts.by_bundle(batch: Batch) -> gpu.Buffer<Counts> {
  (size, birthday) = (batch.cards.size, batch.errand.birthday)

  tallies = bundles.count(batch.fates())
  gpu.Buffer.filled_by(tallies.size, k => {
    (first, end) = (bundles.start_of(k, size), bundles.start_of(k + 1, size))
    Counts.of(batch.cards.items()[first..end], tallies.items()[k], first, birthday)
  })
}

// `first` is the index in the batch of the first of these cards.
fn Counts.of(cards: [Card], tally: Tally, first: Size, birthday: Day) -> Counts {
  var best = 0, miss = cards[0].nearest.miss(birthday)
  for k, card in cards {
    if card.nearest.miss(birthday) < miss { (best, miss) = (k, card.nearest.miss(birthday)) }
  }

  Counts { tally, best: first + best, miss }
}

// Joins the counts of a batch's bundles.
pub fn Counts.join(parts: [Counts]) -> Counts {
  claim result.tally.total() == parts.sum(it => it.tally.total())
  claim every fate: Fate {
    result.tally.count(fate) == parts.sum(it => it.tally.count(fate))
  }

  nearest = parts.min_by(part => part.miss) else panic("the batch is empty")
  Counts { ..nearest, tally: Tally.sum(parts.map(part => part.tally)) }
}
