import math { pi, tau }

fn loop_through(points: [(u16, u16)]) -> Patch {
  Patch { corners: points.map(((time, speed)) => Launch { time: i32(time), speed: i32(speed) }) }
}

fn launches_in(patch: Patch, count: BatchSize) -> List<Launch> {
  (patch.spread(count) else panic("the patch is empty")).launches
}

test "a rectangle gets 400 dates, with 250 speeds on each" {
  patch = Patch.rectangle(Launch { time: 0, speed: 1000 }, Launch { time: 4000, speed: 6000 })
  spread = patch.spread(100_000) else panic("the patch is empty")
  expect (spread.tile_width, spread.tile_height) == (10, 20)
  for k, launch in spread.launches {
    expect launch.time == k / 250 * 10 + 5 and launch.speed == k % 250 * 20 + 1010
  }
}

type Extent = u16 where 1 <= it <= 3000
type SmallBatch = Int where 1 <= it <= 5000

test "each tile reaches the next, across and upward" (size: (Extent, Extent), count: SmallBatch) {
  patch = loop_through([(0, 0), (size.0, 0), size, (0, size.1)])
  spread = patch.spread(count) else panic("the patch is empty")
  launches = spread.launches.sorted_by(it => (it.time, it.speed))
  for k in 1..launches.size {
    (before, after) = (launches[k - 1], launches[k])
    expect after.time - before.time <= spread.tile_width
    if after.time == before.time { expect after.speed - before.speed <= spread.tile_height }
  }
}

test "a horseshoe is filled evenly, and its gap is left empty" {
  horseshoe = loop_through([
    (0, 0), (3000, 0), (3000, 1000), (1000, 1000), (1000, 2000), (3000, 2000), (3000, 3000),
    (0, 3000),
  ])
  launches = launches_in(horseshoe, 7000)
  for square in 0..9 {
    inside = launches.count(it => it.time / 1000 == square % 3 and it.speed / 1000 == square / 3)
    expect if square is 4 | 5 { inside == 0 } else { 970 < inside < 1030 }
  }
}

// How far a launch is to the left of the line from one corner to the next.
fn left_of(from: Launch, to: Launch, launch: Launch) -> F64 {
  (across, up) = (F64(to.time - from.time), F64(to.speed - from.speed))
  area = across * F64(launch.speed - from.speed) - up * F64(launch.time - from.time)
  area / max((across * across + up * up).sqrt(), 1.0)
}

test "every launch is inside a triangle, to the nearest whole speed" (points: [(u16, u16); 3]) {
  patch = loop_through(points)
  corners = patch.corners
  spread = patch.spread(200) else {
    expect [0, 1, 2].any(
      k => left_of(corners[k], corners[(k + 1) % 3], corners[(k + 2) % 3]).abs() < 3.0
    )
    return
  }

  for launch in spread.launches {
    sides = [0, 1, 2].map(k => left_of(corners[k], corners[(k + 1) % 3], launch))
    expect sides.all(side => side >= -1.0) or sides.all(side => side <= 1.0)
  }
}

// Scribbles go from peg to peg of a board of four by four, so that they often overlap themselves.
// The pegs are spaced so that a sloping side needs rounding.
type Peg = u8 where it < 16

const peg_seconds = 10_007
const peg_speeds = 9_973

fn scribble(pegs: [Peg]) -> Patch {
  loop_through(pegs.map(peg => (u16(peg % 4) * peg_seconds, u16(peg / 4) * peg_speeds)))
}

// How many times someone who stood at a launch would turn round, if she watched the pen.
pub fn turns_about(patch: Patch, time: F64, speed: F64) -> Int {
  bearings = patch.corners.map(it => (F64(it.speed) - speed).atan2(F64(it.time) - time))
  var turned = 0.0
  for k, bearing in bearings {
    step = bearings[(k + 1) % bearings.size] - bearing
    turned += if step > pi { step - tau } else if step < -pi { step + tau } else { step }
  }

  (turned / tau).round().to_int_clamped()
}

test "each square of the board gets cards by how much of it the pen went round" (pegs: List<Peg>) {
  patch = scribble(pegs)
  var circled = [0; 9]
  for k in 0..120 * 120 {
    (x, y) = ((F64(k % 120) + 0.37) / 40.0, (F64(k / 120) + 0.59) / 40.0)
    if turns_about(patch, x * peg_seconds, y * peg_speeds) != 0 {
      circled[k % 120 / 40 + k / 120 / 40 * 3] += 1
    }
  }

  if circled.sum() == 0 {
    expect patch.spread(20_000) is none
    return
  }

  launches = launches_in(patch, 20_000)
  for square, samples in circled {
    cards = launches.count(it => it.time / peg_seconds + it.speed / peg_speeds * 3 == square)

    // Both measure the area in a square, which is 1,600 samples if it's all circled.
    expect (cards * circled.sum() / 20_000 - samples).abs() < 50
  }
}

test "going over a scribble again changes none of its launches" (pegs: List<Peg>) {
  expect scribble(pegs + pegs).spread(500) == scribble(pegs).spread(500)
}

test "a detour that's drawn back again changes no launch" (pegs: List<Peg>, detour: List<Peg>) {
  // Peg 0 and peg 15 are opposite corners, so going to both keeps the bounds the same.
  plain = [Peg(0), Peg(15)] + pegs + [Peg(0)]
  expect scribble(plain + detour + detour.reversed()).spread(500) == scribble(plain).spread(500)
}

test "a straight stroke circles nothing, wherever the pen pauses" (
  step: (u8, u8),
  stops: List<u8>,
) {
  expect loop_through(stops.map(stop => (u16(stop) * step.0, u16(stop) * step.1))).spread(500)
    is none
}

test "any scribble gives a whole batch or none" (corners: List<Launch>) {
  if Patch { corners }.spread(50) is some(spread) { expect spread.launches.size == 50 }
}

test "a dot or a line encloses nothing" {
  expect loop_through([]).spread(10) is none
  expect loop_through([(5, 5)]).spread(10) is none
  expect loop_through([(0, 0), (900, 900)]).spread(10) is none
}
