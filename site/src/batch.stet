// A batch of cards, which is flown and counted on the GPU.
import gpu
import ./card { Card }
import ./envelope { Day, Fate }
import ./errand { Errand }
import ./launch { Launch }
import ./planets { Sky }
import ./tally { Tally }

// Each of the GPU's threads counts this many cards, and the page adds up their answers.
const bundle_size = 400

// `today` is the first day that the cards haven't flown yet.
pub type Batch {
  pub readonly cards: gpu.Buffer<Card>,
  pub readonly today: Day,
  errand: Errand,
  skies: gpu.Buffer<Sky>,
}

pub fn Batch.new(errand: Errand, launches: [Launch]) -> Batch {
  (skies, choices, opens) = (gpu.Buffer.of(errand.skies()), gpu.Buffer.of(launches), errand.opens)
  cards = gpu.Buffer.filled_by(launches.size, k => {
    launch = choices.items()[k]
    Card.thrown(launch, skies.items()[launch.day() - opens])
  })

  Batch { cards, today: opens, errand, skies }
}

// Flies every card to the end of this day, unless it has got there already.
pub fn Batch.fly_through(edit self, last_day: Day) {
  (first, last) = (@today, min(last_day, @errand.last_day()))
  if first > last { return }

  (opens, birthday) = (@errand.opens, @errand.birthday)
  @cards.each((_, edit card) => {
    for day in first..=last { card.fly(day, @skies.items()[day - opens], birthday) }
  })

  @today = last + 1
}

// What has become of some cards. The one at index `best` of the batch has come nearest to being
// delivered, and missed by `miss`.
pub data Survey { tally: Tally, best: Size, miss: F32 }

// `first` is the index in the batch of the first of these cards.
fn Survey.of(cards: [Card], fates: [Fate], first: Size, birthday: Day) -> Survey {
  var best = 0, miss = cards[0].nearest.miss(birthday)
  for k, card in cards {
    if card.nearest.miss(birthday) < miss { (best, miss) = (k, card.nearest.miss(birthday)) }
  }

  Survey { tally: Tally.of(fates), best: first + best, miss }
}

// A copy of one card, which is quicker to read back than the whole batch.
pub fn Batch.copy_card(self, index: Size) -> gpu.Buffer<Card> {
  gpu.Buffer.filled_by(1, _ => @cards.items()[index])
}

// Starts counting the cards as they are now. The batch can fly on while the answers are read.
pub fn Batch.start_survey(self) -> gpu.Buffer<Survey> {
  (size, birthday) = (@cards.size, @errand.birthday)

  // The fates are counted apart from the cards, since proofs don't hold for a GPU's floats.
  fates = gpu.Buffer.filled_by(size, k => @cards.items()[k].envelope.fate)
  gpu.Buffer.filled_by(size.ceil_div(bundle_size), k => {
    (first, end) = (k * bundle_size, min((k + 1) * bundle_size, size))
    Survey.of(@cards.items()[first..end], fates.items()[first..end], first, birthday)
  })
}

pub fn gather(bundles: [Survey]) -> Survey {
  nearest = bundles.min_by(bundle => bundle.miss) else panic("the batch is empty")
  Survey { ..nearest, tally: Tally.sum(bundles.map(bundle => bundle.tally)) }
}
