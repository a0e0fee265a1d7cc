// A patch of launches that has been circled, and how a batch is spread across it.
import ./bounds { Bounds }
import ./launch { Launch, Second, Speed }

pub type BatchSize = Int where 1 <= it <= 1_000_000

// The loop goes through the corners in order, and back to the first. It may cross itself.
pub data Patch { corners: List<Launch> }

// Each launch stands for a tile of the patch, which is this many seconds wide and this many
// millimeters a second high.
pub data Spread { launches: List<Launch>, tile_width: F64, tile_height: F64 }

// The launches at one time whose speeds are at least `from`, and are less than `to`.
data Strip { time: Second, from: Speed, to: Speed } where from < to

pub fn Patch.rectangle(low: Launch, high: Launch) -> Patch {
  Patch {
    corners: [low, Launch { ..low, time: high.time }, high, Launch { ..high, time: low.time }],
  }
}

pub fn Patch.bounds(self) -> Bounds? {
  (times, speeds) = (@corners.map(corner => corner.time), @corners.map(corner => corner.speed))
  Bounds {
    low: Launch { time: try times.min(), speed: try speeds.min() },
    high: Launch { time: try times.max(), speed: try speeds.max() },
  }
}

// A launch is inside the loop if a line straight down from it crosses the loop an odd number of
// times.
pub fn Patch.has(self, launch: Launch) -> Bool {
  @crossings(launch.time).count(speed => speed <= launch.speed) % 2 == 1
}

// Lays out launches evenly, in columns. Returns none if no column finds any room inside the loop.
pub fn Patch.spread(self, count: BatchSize) -> Spread? {
  claim if result is some(spread) { spread.launches.size == count }
  claim if result is some(spread) {
    every launch in spread.launches { @has(launch) }
  }

  bounds = try @bounds()
  width = Int(bounds.high.time - bounds.low.time)
  columns = (count * 8 / 5).isqrt()
  var strips = List<Strip>()
  for column in 0..columns {
    invariant every strip in strips { @covers(strip) }

    strips.append(@strips_at(Second(bounds.low.time + width * (2 * column + 1) / (2 * columns))))
  }

  if strips.is_empty() { return none }
  Spread {
    launches: deal(strips, count),
    tile_width: F64(width) / F64(columns),
    tile_height: F64(strips.sum(Strip.length)) / F64(count),
  }
}

// The speeds at which the loop crosses this time, from the slowest.
fn Patch.crossings(self, time: Second) -> List<Speed> {
  claim every later in 0..result.size {
    every earlier in 0..later { result[earlier] <= result[later] }
  }

  var speeds = List<Speed>()
  for k, from in @corners {
    to = @corners[(k + 1) % @corners.size]
    if (from.time <= time) == (to.time <= time) { continue }
    rise = Int(to.speed - from.speed) * (time - from.time) / (to.time - from.time)
    speeds.push(Speed(from.speed + rise))
  }

  speeds.sort()
  speeds
}

fn Patch.strips_at(self, time: Second) -> List<Strip> {
  claim every strip in result { @covers(strip) }

  crossings = @crossings(time)
  var strips = List<Strip>()
  for pair in 0..crossings.size / 2 {
    (from, to) = (crossings[2 * pair], crossings[2 * pair + 1])
    if from == to { continue }
    strip = Strip { time, from, to }
    prove every launch: Launch {
      if strip.has(launch) { @has(launch) }
    } by {
      if strip.has(launch) { counts_those_below(crossings, 2 * pair + 1, launch) }
    }

    strips.push(strip)
  }

  strips
}

proof fn counts_those_below(speeds: [Speed], below: Size, launch: Launch) {
  require every k in 0..speeds.size { (speeds[k] <= launch.speed) == (k < below) }
  claim speeds.count(speed => speed <= launch.speed) == min(below, speeds.size)

  if speeds.size > 0 { counts_those_below(speeds[..speeds.size - 1], below, launch) }
}

spec fn Patch.covers(self, strip: Strip) -> Bool {
  every launch: Launch {
    if strip.has(launch) { @has(launch) }
  }
}

spec fn Strip.has(self, launch: Launch) -> Bool {
  launch.time == @time and @from <= launch.speed < @to
}

fn Strip.length(self) -> Int { @to - @from }

// Lays the strips end to end, and puts launches along them at equal steps.
fn deal(strips: [Strip], count: BatchSize) -> List<Launch> {
  require not strips.is_empty()
  claim result.size == count
  claim every launch in result {
    any strip in strips { strip.has(launch) }
  }

  // Lengths are multiplied by `count`, so that the step is a whole number.
  step = strips.sum(Strip.length)
  var launches = List<Launch>(), ahead = step / 2
  for k, strip in strips {
    // The next launch is `ahead` into this strip, and is one step on for each that has been dealt.
    invariant 0 <= ahead < step
    invariant strips[..k].sum(Strip.length) * count + ahead == launches.size * step + step / 2

    while ahead < strip.length() * count {
      invariant strips[..k].sum(Strip.length) * count + ahead == launches.size * step + step / 2
      invariant every launch in launches {
        any one in strips { one.has(launch) }
      }

      launches.push(Launch { time: strip.time, speed: Speed(strip.from + ahead / count) })
      ahead += step
    }

    ahead -= strip.length() * count
  }

  launches
}
