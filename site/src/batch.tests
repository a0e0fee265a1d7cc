import ./launch { seconds_per_day }
import ./patch { Patch }
import ./reports { flown_alone }
import ./throw { Throw }

const trip = Errand.despina

// These pass near Jupiter. There are 1,001, so that the last bundle is only partly full.
pub fn past_jupiter() -> List<Launch> {
  patch = Patch.rectangle(
    Launch { time: 118 * seconds_per_day, speed: 5_000_000 },
    Launch { time: 136 * seconds_per_day, speed: 6_500_000 },
  )
  (patch.spread(1001) else panic("the patch is empty")).launches
}

test "cards end up in the same places however fast the days go by" {
  var slow = Batch.new(trip, past_jupiter()), fast = Batch.new(trip, past_jupiter())
  for half_days in 0..=1000 { slow.fly_through(Day(half_days / 2)) }
  fast.fly_through(500)
  expect slow.cards.items() == fast.cards.items()
  expect slow.next_day == 501
}

// Days from an errand's opening. They may repeat, go backward, or be before it or past its end.
type Stop = Int where -10 <= it <= 1700
type Stops = List<Stop> where it.size <= 4

test "wherever a batch stops, each card is as it would be if it flew alone" (
  errand: Errand,
  stops: Stops,
) {
  choices = Throw.first(errand, 6).spread.launches
  var batch = Batch.new(errand, choices), reached = errand.opens - 1
  for stop in stops {
    batch.fly_through(Day(errand.opens + stop))
    reached = max(reached, Day(errand.opens + stop))
    expect batch.cards.items() == choices.map(launch => flown_alone(launch, errand, reached))
  }
}

test "forward or back, a batch that goes to a day has its cards as they'd be on that day" (
  errand: Errand,
  stops: Stops,
) {
  choices = Throw.first(errand, 6).spread.launches
  var batch = Batch.new(errand, choices)
  for stop in stops {
    // The second of these goes back by a single day.
    for day in [errand.opens + stop, errand.opens + stop - 1] {
      batch.go_to(Day(day))
      expect batch.cards.items() == choices.map(launch => flown_alone(launch, errand, day))
    }
  }
}

test "going back a day at a time passes through just the days that going forward did" {
  var batch = Batch.new(trip, Throw.first(trip, 6).spread.launches), seen = List<List<Card>>()
  for day in trip.opens..=trip.last_day() {
    batch.go_to(day)
    seen.push(batch.cards.items().map(card => card))
  }

  expect batch.snapshots.is_empty()
  for k, cards in reverse seen {
    batch.go_to(Day(trip.opens + k))
    expect batch.cards.items() == cards and batch.snapshots.size <= 9
  }
}

test "a card stays as it was thrown until its date, and as it ended after that" {
  var batch = Batch.new(trip, past_jupiter())
  thrown = batch.cards.items().map(card => card)
  batch.fly_through(126)
  for k, card in batch.cards.items() { expect (card == thrown[k]) == (card.launch.day() > 126) }

  batch.fly_through(600)
  earlier = batch.cards.items().map(card => card)
  batch.fly_through(601)
  for k, card in batch.cards.items() {
    expect (card == earlier[k]) == (earlier[k].envelope.fate != :flying)
  }

  expect earlier.any(card => card.envelope.fate == :crashed)
}

test "the route that's drawn for a card is the one that it takes in its batch" {
  throw = Throw.first(each(Errand.all), 40)
  routes = List.filled_by(40, k => throw.route_of(k))
  var batch = Batch.new(throw.errand, throw.spread.launches)
  for day in throw.errand.opens..=throw.errand.last_day() {
    batch.fly_through(day)
    for k, card in batch.cards.items() {
      if card.launch.day() <= day { expect routes[k].position(F64(day + 1)) == card.at }
    }
  }

  expect batch.cards.items() == routes.map(route => route.card)
  expect batch.cards.items().all(card => card.envelope.fate != :flying)
}
