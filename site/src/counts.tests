import ./batch { past_jupiter }
import ./errand { Errand }
import ./launch { Launch, seconds_per_day }

const trip = Errand.despina

fn counts_of(batch: Batch) -> Counts { Counts.join(Counts.by_bundle(batch).items()) }

test "the counts total the batch all through a flight, and none is flying at the end" {
  var batch = Batch.new(trip, past_jupiter())
  expect counts_of(batch).tally.flying == 1001
  for day in trip.opens..trip.last_day() + 100 by 100 {
    batch.fly_through(day)
    counts = counts_of(batch).tally
    expect counts.total() == 1001
    for fate in Fate.all {
      expect counts.count(fate) == batch.cards.items().count(it => it.envelope.fate == fate)
    }
  }

  end = counts_of(batch).tally
  expect end.flying == 0 and end.crashed > 50 and end.lost > 50
}

test "the last card is counted, whether or not it fills or begins a bundle" {
  size = each(1, 399, 400, 401, 800, 801)

  // Only the last card is thrown in time to crash into Jupiter.
  late = Launch { time: 186 * seconds_per_day, speed: 4_800_000 }
  doomed = Launch { time: 151 * seconds_per_day, speed: 7_460_000 }
  var batch = Batch.new(trip, List.filled(size - 1, late) + [doomed])
  batch.fly_through(450)
  counts = counts_of(batch).tally
  expect Fate.all.map(fate => counts.count(fate)) == [size - 1, 0, 1, 0]
}

test "counting finds the card that missed by least" {
  var batch = Batch.new(trip, past_jupiter())
  batch.fly_through(trip.last_day())
  best = batch.copy_card(counts_of(batch).best).items()[0]
  expect batch.cards.items().min_by(it => it.nearest.miss(trip.birthday)) == best
  expect best.nearest.distance < 0.5
}
