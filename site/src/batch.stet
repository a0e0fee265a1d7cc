// A batch of cards, which is flown on the GPU.
import gpu
import ./card { Card }
import ./envelope { Day, Fate }
import ./errand { Errand }
import ./launch { Launch }
import ./planets { Sky }

// A snapshot is as large as its batch, so this trades the GPU's memory against its time.
const days_per_snapshot = 128

// `next_day` is the first day that the cards haven't flown yet. `snapshots` has the cards as they
// were at even steps from the launcher on, and is empty until the batch first goes back.
pub type Batch {
  pub readonly cards: gpu.Buffer<Card>,
  pub readonly next_day: Day,
  pub readonly errand: Errand,
  skies: gpu.Buffer<Sky>,
  snapshots: List<gpu.Buffer<Card>> = [],
}

pub fn Batch.new(errand: Errand, launches: [Launch]) -> Batch {
  claim result.errand == errand and result.next_day == errand.opens
  claim result.cards.size == launches.size
  claim every k, sky in result.skies.items() { identical(sky, Sky.on(errand.opens + k)) }

  (skies, choices) = (gpu.Buffer.of(errand.skies()), gpu.Buffer.of(launches))
  cards = throw_cards(errand, skies, launches.size, k => choices.items()[k])
  Batch { cards, next_day: errand.opens, errand, skies }
}

// So many cards, as they are on the launcher. `launch_of` is given each one's index.
fn throw_cards(
  errand: Errand,
  skies: gpu.Buffer<Sky>,
  size: Size,
  launch_of: pure fn(Size) -> Launch,
) -> gpu.Buffer<Card> {
  opens = errand.opens
  gpu.Buffer.filled_by(size, k => {
    launch = launch_of(k)
    Card.thrown(launch, skies.items()[launch.day() - opens])
  })
}

// Brings every card to the end of this day, whether that's forward or back.
pub fn Batch.go_to(edit self, day: Day) {
  claim if old @errand.opens <= day <= old @errand.last_day() { @next_day == day + 1 }

  if @next_day > day + 1 { @rewind(max(day - @errand.opens, 0) / days_per_snapshot) }
  @fly_through(day)
}

// Cards can't fly backward, and flying them all again at each frame of a drag would be slow. So
// this goes back to a snapshot, and takes any that are missing on the way to it.
fn Batch.rewind(edit self, snapshot: Size) {
  if @snapshots.is_empty() {
    @snapshots.push(throw_cards(@errand, @skies, @cards.size, k => @cards.items()[k].launch))
  }

  (opens, latest) = (@errand.opens, min(snapshot, @snapshots.size - 1))
  (@cards, @next_day) = (@snapshots[latest], Day(opens + latest * days_per_snapshot))
  for taken in latest..snapshot {
    invariant @errand == old @errand and @next_day <= opens + taken * days_per_snapshot

    @fly_through(@next_day + days_per_snapshot - 1)
    @snapshots.push(@cards)
  }
}

// Flies every card to the end of this day, unless it has got there already.
pub fn Batch.fly_through(edit self, last_day: Day) {
  spec end = min(last_day, old @errand.last_day())

  // It flies just the days that are still owed, so none is skipped or flown twice.
  claim @next_day == max(old @next_day, end + 1)
  claim fly_cards.calls.size == Int(@next_day != old @next_day)
  claim before fly_cards(_, _, _, first, last) { first == old @next_day and last == end }

  // It's always the same errand, under the same skies.
  claim before fly_cards(_, errand, skies, _, _) {
    errand == old @errand and identical(skies.items(), old @skies.items())
  }

  claim @errand == old @errand and identical(@skies.items(), old @skies.items())
  claim @cards.size == old @cards.size

  (first, last) = (@next_day, min(last_day, @errand.last_day()))
  if first > last { return }
  fly_cards(edit @cards, @errand, @skies, first, last)
  @next_day = last + 1
}

fn fly_cards(
  edit cards: gpu.Buffer<Card>,
  errand: Errand,
  skies: gpu.Buffer<Sky>,
  first: Day,
  last: Day,
) {
  cards.each((_, edit card) => fly_card(edit card, errand, skies.items(), first, last))
}

// `skies` are the errand's.
fn fly_card(edit card: Card, errand: Errand, skies: [Sky], first: Day, last: Day) {
  // Each day is flown once, in order, and under its own sky.
  claim Card.fly.calls.size == max(last - first + 1, 0)
  claim before Card.fly(day: day, sky: sky, birthday: birthday) {
    day == first + Card.fly.calls.size
      and identical(sky, skies[day - errand.opens])
      and birthday == errand.birthday
  }

  (opens, birthday) = (errand.opens, errand.birthday)
  for day in first..=last { card.fly(day, skies[day - opens], birthday) }
}

// A copy of one card, which is quicker to read back than the whole batch.
pub fn Batch.copy_card(self, index: Size) -> gpu.Buffer<Card> {
  gpu.Buffer.filled_by(1, _ => @cards.items()[index])
}

// A copy of just these cards.
pub fn pick(cards: gpu.Buffer<Card>, indexes: [Size]) -> gpu.Buffer<Card> {
  wanted = gpu.Buffer.of(indexes)
  gpu.Buffer.filled_by(wanted.size, k => cards.items()[wanted.items()[k]])
}

pub fn Batch.fates(self) -> gpu.Buffer<Fate> {
  gpu.Buffer.filled_by(@cards.size, k => @cards.items()[k].envelope.fate)
}
