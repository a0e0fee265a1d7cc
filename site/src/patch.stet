// A patch of launches that has been circled, and how a batch is spread across it.
import ./bounds { Bounds }
import ./launch { Launch, Second, Speed }

pub type BatchSize = Int where 1 <= it <= 1_000_000

// The loop goes through the corners in order, and back to the first. It may cross itself.
pub data Patch { corners: List<Launch> }

// Each launch stands for a tile of the patch, which is this many seconds wide and this many
// millimeters a second high.
pub data Spread { launches: List<Launch>, tile_width: F64, tile_height: F64 }

// A straight piece of the loop, from one corner to the next.
data Side { from: Launch, to: Launch }

// The launches at one time whose speeds are at least `from`, and are less than `to`.
data Strip { time: Second, from: Speed, to: Speed } where from < to

pub fn Patch.rectangle(low: Launch, high: Launch) -> Patch {
  Patch {
    corners: [low, Launch { ..low, time: high.time }, high, Launch { ..high, time: low.time }],
  }
}

pub fn Patch.bounds(self) -> Bounds? {
  (times, speeds) = (@corners.map(corner => corner.time), @corners.map(corner => corner.speed))
  Bounds {
    low: Launch { time: try times.min(), speed: try speeds.min() },
    high: Launch { time: try times.max(), speed: try speeds.max() },
  }
}

// A launch is inside if the loop goes round it, once or many times, in either direction. Rounds in
// opposite directions cancel.
pub spec fn Patch.has(self, launch: Launch) -> Bool {
  @sides().sum(side => side.rounds(launch)) != 0
}

// Speeds are whole numbers, so a launch that's less than 1 from the line may be taken either way.
pub spec fn Patch.grazes(self, launch: Launch) -> Bool {
  any side in @sides() { side.grazes(launch) }
}

// Lays out launches evenly, in columns. Returns none if no column finds any room inside the loop.
pub fn Patch.spread(self, count: BatchSize) -> Spread? {
  claim if result is some(spread) { spread.launches.size == count }
  claim if result is some(spread) {
    every launch in spread.launches { @has(launch) or @grazes(launch) }
  }

  bounds = try @bounds()
  width = Int(bounds.high.time - bounds.low.time)
  columns = (count * 8 / 5).isqrt()
  var strips = List<Strip>()
  for column in 0..columns {
    invariant every strip in strips { @covers(strip) }

    strips.append(@strips_at(Second(bounds.low.time + width * (2 * column + 1) / (2 * columns))))
  }

  if strips.is_empty() { return none }
  Spread {
    launches: deal(strips, count),
    tile_width: F64(width) / F64(columns),
    tile_height: F64(strips.sum(Strip.length)) / F64(count),
  }
}

// The speeds at which the loop crosses this time, from the slowest.
fn Patch.crossings(self, time: Second) -> List<Speed> {
  claim every later in 0..result.size {
    every earlier in 0..later { result[earlier] <= result[later] }
  }

  var speeds = List<Speed>()
  for k, from in @corners {
    to = @corners[(k + 1) % @corners.size]
    if (from.time <= time) == (to.time <= time) { continue }
    rise = Int(to.speed - from.speed) * (time - from.time) / (to.time - from.time)
    speeds.push(Speed(from.speed + rise))
  }

  speeds.sort()
  speeds
}

fn Patch.strips_at(self, time: Second) -> List<Strip> {
  claim every strip in result { strip.time == time }

  // A launch that the loop goes round is in just one strip, and any other launch is in none.
  claim every launch: Launch {
    if launch.time == time and not @grazes(launch) {
      result.count(strip => strip.has(launch)) == (if @has(launch) { 1 } else { 0 })
    }
  }

  crossings = @crossings(time)
  var strips = List<Strip>()
  for pair in 0..crossings.size / 2 {
    (from, to) = (crossings[2 * pair], crossings[2 * pair + 1])
    if from == to { continue }
    strips.push(Strip { time, from, to })
  }

  strips
}

fn Patch.side(self, k: Size) -> Side {
  Side { from: @corners[k], to: @corners[(k + 1) % @corners.size] }
}

spec fn Patch.sides(self) -> [Side] { range_list(0, @corners.size).map(k => @side(k)) }

// An anticlockwise round passes below a launch from left to right, and a clockwise one from right
// to left.
spec fn Side.rounds(self, launch: Launch) -> Int {
  if @from.time <= launch.time < @to.time and @leftness(launch) >= 0 { return 1 }
  if @to.time <= launch.time < @from.time and @leftness(launch) <= 0 { return -1 }
  0
}

spec fn Side.grazes(self, launch: Launch) -> Bool {
  min(@from.time, @to.time) <= launch.time < max(@from.time, @to.time)
    and @leftness(launch).abs() < (@to.time - @from.time).abs()
}

// How far a launch is above the side's line, times how far the side goes to the right.
spec fn Side.leftness(self, launch: Launch) -> Int {
  Int(@to.time - @from.time) * (launch.speed - @from.speed)
    - Int(@to.speed - @from.speed) * (launch.time - @from.time)
}

spec fn Patch.covers(self, strip: Strip) -> Bool {
  every launch: Launch {
    if strip.has(launch) { @has(launch) or @grazes(launch) }
  }
}

spec fn Strip.has(self, launch: Launch) -> Bool {
  launch.time == @time and @from <= launch.speed < @to
}

fn Strip.length(self) -> Int { @to - @from }

// Lays the strips end to end, and puts launches along them at equal steps.
fn deal(strips: [Strip], count: BatchSize) -> List<Launch> {
  require not strips.is_empty()
  claim result.size == count
  claim every launch in result {
    any strip in strips { strip.has(launch) }
  }

  // Lengths are multiplied by `count`, so that the step is a whole number.
  step = strips.sum(Strip.length)
  var launches = List<Launch>(), ahead = step / 2
  for k, strip in strips {
    // The next launch is `ahead` into this strip, and is one step on for each that has been dealt.
    invariant 0 <= ahead < step
    invariant strips[..k].sum(Strip.length) * count + ahead == launches.size * step + step / 2

    while ahead < strip.length() * count {
      invariant strips[..k].sum(Strip.length) * count + ahead == launches.size * step + step / 2
      invariant every launch in launches {
        any one in strips { one.has(launch) }
      }

      launches.push(Launch { time: strip.time, speed: Speed(strip.from + ahead / count) })
      ahead += step
    }

    ahead -= strip.length() * count
  }

  launches
}
