import ./envelope { Fate }
import ./launch { seconds_per_day }
import ./patch { Patch }

const trip = Errand.despina

// These pass near Jupiter. There are 1,001, so that the last bundle is only partly full.
fn launches() -> List<Launch> {
  patch = Patch.rectangle(
    Launch { time: 118 * seconds_per_day, speed: 5_000_000 },
    Launch { time: 136 * seconds_per_day, speed: 6_500_000 },
  )
  (patch.spread(1001) else panic("the patch is empty")).launches
}

test "the counts total the batch all through a flight, and none is flying at the end" {
  var batch = Batch.new(trip, launches())
  expect gather(batch.start_survey().items()).tally.flying == 1001
  for day in trip.opens..trip.last_day() + 100 by 100 {
    batch.fly_through(day)
    counts = gather(batch.start_survey().items()).tally
    expect counts.total() == 1001
    for fate in Fate.all {
      expect counts.count(fate) == batch.cards.items().count(it => it.envelope.fate == fate)
    }
  }

  end = gather(batch.start_survey().items()).tally
  expect end.flying == 0 and end.crashed > 50 and end.lost > 50
}

test "a survey finds the card that missed by least" {
  var batch = Batch.new(trip, launches())
  batch.fly_through(trip.last_day())
  best = batch.copy_card(gather(batch.start_survey().items()).best).items()[0]
  expect batch.cards.items().min_by(it => it.nearest.miss(trip.birthday)) == best
  expect best.nearest.distance < 0.5
}

test "cards end up in the same places however fast the days go by" {
  var slow = Batch.new(trip, launches()), fast = Batch.new(trip, launches())
  for half_days in 0..=1000 { slow.fly_through(Day(half_days / 2)) }
  fast.fly_through(500)
  expect slow.cards.items() == fast.cards.items()
  expect slow.today == 501
}
