// The upright strips that a loop is cut into, and how a batch is dealt along them.
import ./launch { Launch, Second, Speed }
import ./patch { BatchSize }

// The launches at one time whose speeds are at least `from`, and are less than `to`.
pub data Strip { time: Second, from: Speed, to: Speed } where from < to

pub spec fn Strip.has(self, launch: Launch) -> Bool {
  launch.time == @time and @from <= launch.speed < @to
}

pub fn Strip.length(self) -> Int { @to - @from }

// How many launches are in both.
pub spec fn Strip.overlap(self, other: Strip) -> Int {
  if @time == other.time { max(min(@to, other.to) - max(@from, other.from), 0) } else { 0 }
}

pub spec fn Strip.cards(self, launches: [Launch]) -> Int { launches.count(it => @has(it)) }

// Lays the strips end to end, and puts launches along them at equal steps.
pub fn deal(strips: [Strip], count: BatchSize) -> List<Launch> {
  require not strips.is_empty()
  claim result.size == count
  claim every launch in result {
    any strip in strips { strip.has(launch) }
  }

  // Any stretch of launches gets its share of the batch, by how much of the strips it holds. That's
  // to within one card for each strip that it meets.
  claim every stretch: Strip {
    has_share(stretch, result, strips, count, strips.sum(Strip.length))
  }

  // Lengths are multiplied by `count`, so that the step is a whole number.
  step = strips.sum(Strip.length)
  var launches = List<Launch>(), ahead = step / 2
  for k, strip in strips {
    // The next launch is `ahead` into this strip, and is one step on for each that has been dealt.
    invariant 0 <= ahead < step
    invariant strips[..k].sum(Strip.length) * count + ahead == launches.size * step + step / 2

    // The strips that are done have had their shares.
    invariant every stretch: Strip { has_share(stretch, launches, strips[..k], count, step) }

    spec earlier = launches
    while ahead < strip.length() * count {
      invariant strips[..k].sum(Strip.length) * count + ahead == launches.size * step + step / 2
      invariant every launch in launches {
        any one in strips { one.has(launch) }
      }

      invariant every stretch: Strip {
        is_on_track(
          stretch,
          strip,
          stretch.cards(launches) - stretch.cards(earlier),
          ahead,
          count,
          step,
        )
      }

      launches.push(Launch { time: strip.time, speed: Speed(strip.from + ahead / count) })
      ahead += step
    }

    prove every stretch: Strip { has_share(stretch, launches, strips[..k + 1], count, step) } by {
      spec cards = stretch.cards(launches) - stretch.cards(earlier)
      prove (cards * step - strip.overlap(stretch) * count).abs()
        <= if strip.overlap(stretch) > 0 { step } else { 0 }
      prove has_share(stretch, earlier, strips[..k], count, step)
      prove strips[..k + 1].sum(it => it.overlap(stretch))
        == strips[..k].sum(it => it.overlap(stretch)) + strip.overlap(stretch)
      prove strips[..k + 1].count(it => it.overlap(stretch) > 0)
        == strips[..k].count(it => it.overlap(stretch) > 0) + Int(strip.overlap(stretch) > 0)
    }

    ahead -= strip.length() * count
  }

  launches
}

// Whether a stretch has `count / room` cards for each launch that it has in common with the strips.
pub spec fn has_share(
  stretch: Strip,
  launches: [Launch],
  strips: [Strip],
  count: Int,
  room: Int,
) -> Bool {
  (stretch.cards(launches) * room - strips.sum(it => it.overlap(stretch)) * count).abs()
    <= strips.count(it => it.overlap(stretch) > 0) * room
}

// The stretch has had `cards` from this strip so far, one for each step that `ahead` has gone along
// it.
spec fn is_on_track(
  stretch: Strip,
  strip: Strip,
  cards: Int,
  ahead: Int,
  count: Int,
  step: Int,
) -> Bool {
  start = (max(stretch.from, strip.from) - strip.from) * count
  end = (min(stretch.to, strip.to) - strip.from) * count
  if strip.overlap(stretch) == 0 or ahead < start { return cards == 0 }
  if ahead < end { return cards * step <= ahead - start < cards * step + step }
  (cards * step - (end - start)).abs() < step
}
