// A patch of launches that has been circled, and how a batch is spread across it.
import ./bounds { Bounds }
import ./launch { Launch, Second, Speed, speed_limit }
import ./side { Crossing, Side }
import ./strip { Strip, deal, has_share }

part proofs/patch

pub type BatchSize = Int where 1 <= it <= 1_000_000

// The loop goes through the corners in order, and back to the first. It may cross itself.
pub data Patch { corners: List<Launch> }

// Each launch stands for a tile of the patch, which is this many seconds wide and this many
// millimeters a second high. Launches are whole numbers apart, so both are rounded up. Between
// them, the `columns` had `room` launches to choose from.
pub data Spread {
  launches: List<Launch>,
  tile_width: Int,
  tile_height: Int,
  columns: Int,
  room: Int,
}

pub fn Patch.rectangle(low: Launch, high: Launch) -> Patch {
  Patch {
    corners: [low, Launch { ..low, time: high.time }, high, Launch { ..high, time: low.time }],
  }
}

pub fn Patch.bounds(self) -> Bounds? {
  // It's the least rectangle that holds the whole loop.
  claim (result is none) == @corners.is_empty()
  claim if result is some(bounds) { @fits(bounds) }
  claim if result is some(Bounds { low, high }) {
    (any it in @corners { it.time == low.time })
      and (any it in @corners { it.time == high.time })
      and (any it in @corners { it.speed == low.speed })
      and (any it in @corners { it.speed == high.speed })
  }

  (times, speeds) = (@corners.map(corner => corner.time), @corners.map(corner => corner.speed))
  Bounds {
    low: Launch { time: try times.min(), speed: try speeds.min() },
    high: Launch { time: try times.max(), speed: try speeds.max() },
  }
}

pub spec fn Patch.fits(self, bounds: Bounds) -> Bool {
  every corner in @corners { bounds.has(corner) }
}

// A launch is inside if the loop goes round it, once or many times, in either direction. Rounds in
// opposite directions cancel.
pub spec fn Patch.has(self, launch: Launch) -> Bool { @rounds(launch) != 0 }

// Speeds are whole numbers, so a launch that's less than 1 from the line may be taken either way.
pub spec fn Patch.grazes(self, launch: Launch) -> Bool {
  any side in @sides() { side.grazes(launch) }
}

// Whether the loop goes round all of a stretch, and its line keeps clear of it.
pub spec fn Patch.surrounds(self, stretch: Strip) -> Bool {
  every launch: Launch {
    if stretch.has(launch) { @has(launch) and not @grazes(launch) }
  }
}

// How many launches in these columns are inside the loop, if none that graze its line are counted,
// and if all of those are.
pub spec fn Patch.least_room(self, columns: [Second]) -> Int {
  columns.sum(time => column_at(time, speed_limit).count(it => @has(it) and not @grazes(it)))
}

pub spec fn Patch.most_room(self, columns: [Second]) -> Int {
  columns.sum(time => column_at(time, speed_limit).count(it => @has(it) or @grazes(it)))
}

// Each column gives any stretch that's inside the loop the same number of cards for its length, to
// within one. It gives no launch more than that, even one that's on the line.
pub spec fn Patch.is_even(self, spread: Spread, columns: [Second]) -> Bool {
  (count, room) = (spread.launches.size, spread.room)
  every stretch: Strip {
    (cards, through) = (stretch.cards(spread.launches), columns.count(it => it == stretch.time))
    excess = cards * room - through * stretch.length() * count
    (if @surrounds(stretch) { excess.abs() <= through * room })
      and (if stretch.length() == 1 { excess <= through * room })
  }
}

// Lays out launches evenly, in columns. Returns none if no column finds any room inside the loop.
pub fn Patch.spread(self, count: BatchSize) -> Spread? {
  claim if result is some(spread) { spread.launches.size == count and spread.room > 0 }
  claim if result is some(spread) {
    every launch in spread.launches { @has(launch) or @grazes(launch) }
  }

  claim if result is some(spread) {
    @bounds() is some(bounds) and every launch in spread.launches { bounds.has(launch) }
  }

  claim if result is some(spread)
      and @bounds() is some(bounds)
      and bounds.low.time < bounds.high.time {
    every launch in spread.launches { launch.time < bounds.high.time }
  }

  claim if result is some(spread) {
    @bounds() is some(bounds) and @is_even(spread, bounds.columns(count))
  }

  // The room that it finds is what the loop has, so it gives up only if there's none.
  claim if @bounds() is some(bounds) {
    columns = bounds.columns(count)
    @least_room(columns) <= (result?.room else 0) <= @most_room(columns)
      and (result is none or result?.columns == columns.size)
  }

  bounds = try @bounds()
  columns = bounds.columns(count)
  strips = @strips(columns)
  if strips.is_empty() { return none }

  room = strips.sum(Strip.length)
  spread = Spread {
    launches: deal(strips, count),
    tile_width: Int(bounds.seconds()).ceil_div(columns.size),
    tile_height: room.ceil_div(count),
    columns: columns.size,
    room,
  }

  proof shares_are_even(self, strips, spread, columns)
  spread
}

fn Patch.strips(self, columns: [Second]) -> List<Strip> {
  claim every strip in result { columns.has(strip.time) and @is_cut_from(strip) }
  claim every launch: Launch { @is_cut_once(launch, result, columns) }
  claim @least_room(columns) <= result.sum(Strip.length) <= @most_room(columns)

  var strips = List<Strip>()
  for k, time in columns {
    invariant @least_room(columns[..k]) <= strips.sum(Strip.length) <= @most_room(columns[..k])

    found = @strips_at(time)
    proof lengths_are_room(self, found, time, speed_limit)
    strips.append(found)
  }

  strips
}

// Where the loop crosses this time, from the slowest.
fn Patch.crossings(self, time: Second) -> List<Crossing> {
  claim every later in 0..result.size {
    every earlier in 0..later { result[earlier].speed <= result[later].speed }
  }

  claim every bounds: Bounds {
    if @fits(bounds) {
      every it in result { bounds.low.speed <= it.speed <= bounds.high.speed }
    }
  }

  claim every it in result { @grazes(Launch { time, speed: it.speed }) }
  claim result.sum(crossing => crossing.turn) == 0
  claim every launch: Launch {
    if launch.time == time and not @grazes(launch) {
      result.sum(crossing => crossing.rounds(launch)) == @rounds(launch)
    }
  }

  var found = List<Crossing>()
  for k in 0..@corners.size {
    invariant @corners.size == 0
      or found.sum(crossing => crossing.turn)
        == Int(@corners[0].time <= time) - Int(@corners[k % @corners.size].time <= time)
    invariant every launch: Launch {
      if launch.time == time and not @grazes(launch) {
        found.sum(crossing => crossing.rounds(launch))
          == @sides()[..k].sum(side => side.rounds(launch))
      }
    }

    invariant every it in found { @grazes(Launch { time, speed: it.speed }) }

    // A crossing is rounded toward its side's start, so the way out and the way back would leave a
    // sliver between them if both were kept.
    crossing = @side(k).crossing(time) else continue
    match found.find_where(earlier => crossing.retraces(earlier)) {
      some(at) => _ = found.remove(at)
      none => found.push(crossing)
    }
  }

  found.sort_by(crossing => crossing.speed)
  found
}

fn Patch.strips_at(self, time: Second) -> List<Strip> {
  claim every strip in result { strip.time == time and @is_cut_from(strip) }
  claim every launch: Launch { result.count(strip => strip.has(launch)) <= 1 }

  // A launch that the loop goes round is in just one strip, and any other launch is in none.
  claim every launch: Launch {
    if launch.time == time and not @grazes(launch) {
      result.count(strip => strip.has(launch)) == (if @has(launch) { 1 } else { 0 })
    }
  }

  crossings = @crossings(time)

  // The loop goes `rounds` times round the launches between one crossing and the next.
  var strips = List<Strip>(), rounds = 0
  for k, crossing in crossings {
    invariant rounds == crossings[..k].sum(it => it.turn)
    invariant every launch: Launch {
      is_passed = k > 0 and launch.time == time and launch.speed < crossings[k - 1].speed
      strips.count(strip => strip.has(launch))
        == Int(is_passed and crossings.sum(it => it.rounds(launch)) != 0)
    }

    prove every launch: Launch {
      if (k == 0 or crossings[k - 1].speed <= launch.speed) and launch.speed < crossing.speed {
        crossings.sum(it => it.rounds(launch)) == rounds
      }
    } by {
      adds_those_below(crossings, k, launch)
    }

    if rounds != 0 and crossings[k - 1].speed < crossing.speed {
      strips.push(Strip { time, from: crossings[k - 1].speed, to: crossing.speed })
    }

    rounds += crossing.turn
  }

  // The loop is closed, so it doesn't go round anything above its last crossing.
  prove every launch: Launch {
    if every it in crossings { it.speed <= launch.speed } {
      crossings.sum(it => it.rounds(launch)) == 0
    }
  }

  strips
}

fn Patch.side(self, k: Size) -> Side {
  require k < @corners.size

  Side { from: @corners[k], to: @corners[(k + 1) % @corners.size] }
}

spec fn Patch.sides(self) -> [Side] { range_list(0, @corners.size).map(k => @side(k)) }

spec fn Patch.rounds(self, launch: Launch) -> Int { @sides().sum(side => side.rounds(launch)) }

// A strip is inside the loop, and runs from one place on its line to another.
spec fn Patch.is_cut_from(self, strip: Strip) -> Bool {
  (every launch: Launch {
    if strip.has(launch) { @has(launch) or @grazes(launch) }
  })
    and @grazes(Launch { time: strip.time, speed: strip.from })
    and @grazes(Launch { time: strip.time, speed: strip.to })
    and every bounds: Bounds {
      if @fits(bounds) {
        bounds.low.speed <= strip.from and strip.to <= bounds.high.speed
      }
    }
}

// No column has a launch in two of its strips, or leaves out one that's inside the loop.
spec fn Patch.is_cut_once(self, launch: Launch, strips: [Strip], columns: [Second]) -> Bool {
  (cuts, through) = (strips.count(it => it.has(launch)), columns.count(it => it == launch.time))
  if @has(launch) and not @grazes(launch) { cuts == through } else { cuts <= through }
}

// The launches at one time that are slower than a speed.
spec fn column_at(time: Second, below: Speed) -> [Launch] {
  decreases below

  if below == 0 { return [] }
  column_at(time, Speed(below - 1)) + [Launch { time, speed: Speed(below - 1) }]
}
