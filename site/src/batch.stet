// A batch of cards, which is flown and counted on the GPU.
import gpu
import ./bundles
import ./card { Card }
import ./envelope { Day, Fate }
import ./errand { Errand }
import ./itinerary { Code, Itinerary }
import ./launch { Launch }
import ./planets { Sky }
import ./tally { Tally }

// A snapshot is as large as its batch, so this trades the GPU's memory against its time.
const days_per_snapshot = 128

// `today` is the first day that the cards haven't flown yet. `snapshots` has the cards as they were
// at even steps from the launcher on, and is empty until the batch first goes back.
pub type Batch {
  pub readonly cards: gpu.Buffer<Card>,
  pub readonly today: Day,
  errand: Errand,
  skies: gpu.Buffer<Sky>,
  snapshots: List<gpu.Buffer<Card>> = [],
}

pub fn Batch.new(errand: Errand, launches: [Launch]) -> Batch {
  claim result.errand == errand and result.today == errand.opens
  claim result.cards.size == launches.size
  claim every k, sky in result.skies.items() { identical(sky, Sky.on(errand.opens + k)) }

  (skies, choices, opens) = (gpu.Buffer.of(errand.skies()), gpu.Buffer.of(launches), errand.opens)
  cards = gpu.Buffer.filled_by(launches.size, k => {
    launch = choices.items()[k]
    Card.thrown(launch, skies.items()[launch.day() - opens])
  })

  Batch { cards, today: opens, errand, skies }
}

// Brings every card to the end of this day, whether that's forward or back.
pub fn Batch.go_to(edit self, day: Day) {
  claim if old @errand.opens <= day <= old @errand.last_day() { @today == day + 1 }

  if @today > day + 1 { @rewind(max(day - @errand.opens, 0) / days_per_snapshot) }
  @fly_through(day)
}

// Cards can't fly backward, and flying them all again at each frame of a drag would be slow. So
// this goes back to a snapshot, and takes any that are missing on the way to it.
fn Batch.rewind(edit self, snapshot: Size) {
  (opens, skies) = (@errand.opens, @skies)
  if @snapshots.is_empty() {
    @snapshots.push(gpu.Buffer.filled_by(@cards.size, k => {
      launch = @cards.items()[k].launch
      Card.thrown(launch, skies.items()[launch.day() - opens])
    }))
  }

  latest = min(snapshot, @snapshots.size - 1)
  (@cards, @today) = (@snapshots[latest], Day(opens + latest * days_per_snapshot))
  for taken in latest..snapshot {
    invariant @errand == old @errand and @today <= opens + taken * days_per_snapshot

    @fly_through(@today + days_per_snapshot - 1)
    @snapshots.push(@cards)
  }
}

// Flies every card to the end of this day, unless it has got there already.
pub fn Batch.fly_through(edit self, last_day: Day) {
  spec end = min(last_day, old @errand.last_day())

  // It flies just the days that are still owed, so none is skipped or flown twice.
  claim @today == max(old @today, end + 1)
  claim fly_cards.calls.size == Int(@today != old @today)
  claim before fly_cards(_, _, _, first, last) { first == old @today and last == end }

  // It's always the same errand, under the same skies.
  claim before fly_cards(_, errand, skies, _, _) {
    errand == old @errand and identical(skies.items(), old @skies.items())
  }

  claim @errand == old @errand and identical(@skies.items(), old @skies.items())
  claim @cards.size == old @cards.size

  (first, last) = (@today, min(last_day, @errand.last_day()))
  if first > last { return }
  fly_cards(edit @cards, @errand, @skies, first, last)
  @today = last + 1
}

fn fly_cards(
  edit cards: gpu.Buffer<Card>,
  errand: Errand,
  skies: gpu.Buffer<Sky>,
  first: Day,
  last: Day,
) {
  cards.each((_, edit card) => fly_card(edit card, errand, skies.items(), first, last))
}

// `skies` are the errand's.
fn fly_card(edit card: Card, errand: Errand, skies: [Sky], first: Day, last: Day) {
  // Each day is flown once, in order, and under its own sky.
  claim Card.fly.calls.size == max(last - first + 1, 0)
  claim before Card.fly(day: day, sky: sky, birthday: birthday) {
    day == first + Card.fly.calls.size
      and identical(sky, skies[day - errand.opens])
      and birthday == errand.birthday
  }

  (opens, birthday) = (errand.opens, errand.birthday)
  for day in first..=last { card.fly(day, skies[day - opens], birthday) }
}

// What has become of some cards. The one at index `best` of the batch has come nearest to being
// delivered, and missed by `miss`.
pub data Survey { tally: Tally, best: Size, miss: F32 }

// `first` is the index in the batch of the first of these cards.
fn Survey.of(cards: [Card], tally: Tally, first: Size, birthday: Day) -> Survey {
  var best = 0, miss = cards[0].nearest.miss(birthday)
  for k, card in cards {
    if card.nearest.miss(birthday) < miss { (best, miss) = (k, card.nearest.miss(birthday)) }
  }

  Survey { tally, best: first + best, miss }
}

// A copy of one card, which is quicker to read back than the whole batch.
pub fn Batch.copy_card(self, index: Size) -> gpu.Buffer<Card> {
  gpu.Buffer.filled_by(1, _ => @cards.items()[index])
}

// A copy of just these cards.
pub fn pick(cards: gpu.Buffer<Card>, indexes: [Size]) -> gpu.Buffer<Card> {
  wanted = gpu.Buffer.of(indexes)
  gpu.Buffer.filled_by(wanted.size, k => cards.items()[wanted.items()[k]])
}

// Starts counting the cards as they are now. The batch can fly on while the answers are read.
pub fn Batch.start_survey(self) -> gpu.Buffer<Survey> {
  (size, birthday) = (@cards.size, @errand.birthday)

  tallies = bundles.count(@fates())
  gpu.Buffer.filled_by(tallies.size, k => {
    (first, end) = (bundles.start_of(k, size), bundles.start_of(k + 1, size))
    Survey.of(@cards.items()[first..end], tallies.items()[k], first, birthday)
  })
}

// Each card's itinerary, fate and miss. The page reads plain numbers several times as quickly as
// it would a record for each card.
pub data Sightings { codes: gpu.Buffer<Code>, fates: gpu.Buffer<Fate>, misses: gpu.Buffer<F32> }

// Starts noting which way each card has gone, for the same day as `start_survey`.
pub fn Batch.start_census(self) -> Sightings {
  (size, flown, birthday) = (@cards.size, Day(@today - 1), @errand.birthday)

  Sightings {
    codes: gpu.Buffer.filled_by(size, k => Itinerary.on(flown, @cards.items()[k]).code),
    fates: @fates(),
    misses: gpu.Buffer.filled_by(size, k => @cards.items()[k].nearest.miss(birthday)),
  }
}

fn Batch.fates(self) -> gpu.Buffer<Fate> {
  gpu.Buffer.filled_by(@cards.size, k => @cards.items()[k].envelope.fate)
}

// Joins the surveys of a batch's bundles.
pub fn gather(parts: [Survey]) -> Survey {
  claim result.tally.total() == parts.sum(it => it.tally.total())
  claim every fate: Fate {
    result.tally.count(fate) == parts.sum(it => it.tally.count(fate))
  }

  nearest = parts.min_by(part => part.miss) else panic("the batch is empty")
  Survey { ..nearest, tally: Tally.sum(parts.map(part => part.tally)) }
}
