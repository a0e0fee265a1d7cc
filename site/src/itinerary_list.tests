import ./batch { Batch }
import ./envelope { Day }
import ./errand { Errand }
import ./face { Face }
import ./reports { report_on, way }
import ./throw { Throw }

// Days from an errand's opening. The first 120 have launches.
type Stop = Int where 0 <= it <= 1700

test "on any day, each row has just the cards whose envelopes give its planets" (
  errand: Errand,
  stop: Stop,
) {
  set_time_limit(2m)
  today = Day(min(errand.opens + stop, errand.last_day()))
  var batch = Batch.new(errand, Throw.first(errand, 150).spread.launches)
  batch.fly_through(today)
  (cards, rows) = (batch.cards.items(), report_on(batch).list.listed(none))
  shown = cards.map(card => Face.of(card, errand, today).postmarks.map(mark => mark.planet))
  expect rows.size == Set.of(shown).size and rows.sum(row => row.cards) == 150
  for row in rows {
    members = List.filled_by(150, k => k).filter(k => shown[k] == row.itinerary.planets())
    expect row.cards == members.size
    expect row.best == members.min_by(k => cards[k].nearest.miss(errand.birthday))
  }
}

type Few = Int where 0 <= it <= 3

test "a row has its own cards' deliveries, and the first of its best" (
  cards: List<(Few, Fate, Few)>,
) {
  rows = ItineraryList.of(
    cards.map(it => Code(it.0)),
    cards.map(it => it.1),
    cards.map(it => F32(it.2)),
  ).rows
  expect rows.size == Set.of(cards.map(it => it.0)).size
  for row in rows {
    members = List.filled_by(cards.size, k => k).filter(k => cards[k].0 == row.itinerary.code)
    delivered = members.filter(k => cards[k].1 == :delivered)
    expect row.cards == members.size and row.delivered == delivered.size
    expect row.first_delivered == delivered.first() and row.best == members.min_by(k => cards[k].2)
  }
}

test "waiting cards come first, and the rest go by deliveries, Neptune, cards and then names" {
  in_order = [
    Row { itinerary: waiting, cards: 1 },
    Row { itinerary: way("E S N"), cards: 2, delivered: 2 },
    Row { itinerary: way("E J N"), cards: 9, delivered: 1 },
    Row { itinerary: way("E N U"), cards: 4 },
    Row { itinerary: way("E U N"), cards: 3 },
    Row { itinerary: way("E V"), cards: 90 },
    Row { itinerary: way("E"), cards: 7 },
    Row { itinerary: way("E J"), cards: 7 },
    Row { itinerary: way("E J V"), cards: 7 },
    Row { itinerary: way("E Ma"), cards: 7 },
    Row { itinerary: way("E Me"), cards: 7 },
  ]

  expect ItineraryList { rows: in_order.reversed() }.listed(none) == in_order
}

test "the chosen itinerary is listed once, and in its place, even with no cards" {
  (neptune, earth) =
    (Row { itinerary: way("E J N"), cards: 1 }, Row { itinerary: way("E"), cards: 9 })
  list = ItineraryList { rows: [earth, neptune] }
  expect list.listed(way("E")) == [neptune, earth]
  expect list.listed(way("E J S N")) == [neptune, Row { itinerary: way("E J S N") }, earth]
}
