// The upright strips that a loop is cut into, and how a batch is dealt along them.
import ./bounds { Bounds }
import ./launch { Launch, Second, Speed }
import ./patch { BatchSize }

// The launches at one time whose speeds are at least `from`, and are less than `to`.
pub data Strip { time: Second, from: Speed, to: Speed } where from < to

pub spec fn Strip.has(self, launch: Launch) -> Bool {
  launch.time == @time and @from <= launch.speed < @to
}

pub spec fn Strip.fits(self, bounds: Bounds) -> Bool {
  bounds.has(Launch { time: @time, speed: @from })
    and bounds.has(Launch { time: @time, speed: @to })
}

pub fn Strip.length(self) -> Int { @to - @from }

// Lays the strips end to end, and puts launches along them at equal steps.
pub fn deal(strips: [Strip], count: BatchSize) -> List<Launch> {
  require not strips.is_empty()
  claim result.size == count
  claim every launch in result {
    any strip in strips { strip.has(launch) }
  }

  // Lengths are multiplied by `count`, so that the step is a whole number.
  step = strips.sum(Strip.length)
  var launches = List<Launch>(), ahead = step / 2
  for k, strip in strips {
    // The next launch is `ahead` into this strip, and is one step on for each that has been dealt.
    invariant 0 <= ahead < step
    invariant strips[..k].sum(Strip.length) * count + ahead == launches.size * step + step / 2

    while ahead < strip.length() * count {
      invariant strips[..k].sum(Strip.length) * count + ahead == launches.size * step + step / 2
      invariant every launch in launches {
        any one in strips { one.has(launch) }
      }

      launches.push(Launch { time: strip.time, speed: Speed(strip.from + ahead / count) })
      ahead += step
    }

    ahead -= strip.length() * count
  }

  launches
}
