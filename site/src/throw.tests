import shading { vec2 }
import ./launch { Second, Speed }
import ./patch { turns_about }

fn lasso_through(places: [(F32, F32)]) -> Lasso {
  var lasso = Lasso.new(vec2(places[0].0, places[0].1))
  for (x, y) in places[1..] { lasso.extend(vec2(x, y)) }
  lasso.finished()
}

test "the next batch is as large as the last, and has only the launches that were circled" {
  first = Throw.first(:despina, 5000)
  next =
    first.narrowed(lasso_through([(0.25, 0.25), (0.75, 0.25), (0.25, 0.75)])) else panic("refused")
  expect next.number() == 2 and next.spread.launches.size == 5000
  expect next.bounds.low == Launch { time: 97 * seconds_per_day, speed: 5_500_000 }
  expect next.bounds.high == Launch { time: 157 * seconds_per_day, speed: 6_900_000 }
  for choice in next.spread.launches {
    place = first.bounds.place_of(choice)
    expect place.x >= 0.25 and place.y >= 0.25 and place.x + place.y < 1.00001
  }
}

test "no scribble gets a card past the launcher's limits" (start: (i8, i8), rest: List<(i8, i8)>) {
  lasso = lasso_through(([start] + rest).map(((x, y)) => (F32(x) / 60, F32(y) / 60)))
  next = Throw.first(:despina, 100).narrowed(lasso) else return
  for choice in next.spread.launches {
    expect 67 <= choice.day() < 187 and 4_800_000 <= choice.speed <= 7_600_000
  }
}

test "a straight stroke circles nothing" {
  expect Throw.first(:despina, 100).narrowed(lasso_through([(0.1, 0.5), (0.9, 0.5)])) is none
}

test "tapping narrows the spray until the launcher can be set no finer" {
  var throw = Throw.first(:despina, 100)
  while throw.narrowed(lasso_through([(0.5, 0.5)])) is some(next) { throw = next }
  expect throw.number() == 6 and throw.bounds.seconds() < 600
}

// ## Loops that go round more than once

// A B C D is the middle of Despina's first chart, from 8 Apr to 7 Jun and from 5.50 to 6.90 km/s.
// E F G H is the middle of that, and is half as wide and half as high.
table corner(letter: Char) -> (F32, F32) {
  'A'  => (0.25, 0.75)
  'B'  => (0.75, 0.75)
  'C'  => (0.75, 0.25)
  'D'  => (0.25, 0.25)
  'E'  => (0.375, 0.625)
  'F'  => (0.625, 0.625)
  'G'  => (0.625, 0.375)
  'H'  => (0.375, 0.375)
  else => panic("there's no such corner")
}

fn batch_inside(lasso: Lasso) -> List<Launch>? {
  Throw.first(:despina, full_batch).narrowed(lasso)?.spread.launches
}

fn batch_through(letters: Str) -> List<Launch>? {
  batch_inside(lasso_through(letters.bytes.map(letter => corner(Char(letter)))))
}

// Where each card is, from (-1, -1) at A to (1, 1) at C.
fn places_through(letters: Str) -> List<(F64, F64)> {
  launches = batch_through(letters) else panic("{letters} was refused")
  expect launches.size == 100_000
  launches.map(it => ((F64(it.time) / 86_400.0 - 127.0) / 30.0, F64(it.speed - 6_200_000) / 7e5))
}

// The cards in the left, right, top and bottom of the wedges that the diagonals cut.
fn wedges_through(letters: Str) -> List<Int> {
  wedges = places_through(letters).map(((x, y)) => {
    if x.abs() > y.abs() {
      if x < 0.0 { 0 } else { 1 }
    } else if y > 0.0 {
      2
    } else {
      3
    }
  })

  List.filled_by(4, wedge => wedges.count(it => it == wedge))
}

fn are_about(counts: [Int], wanted: [Int]) -> Bool {
  List.filled_by(wanted.size, k => (counts[k] - wanted[k]).abs() * 50 <= wanted[k]).all(it => it)
}

test "going round twice, either way, gives the same launches as going round once" {
  letters = each("ABCDABCD", "ADCBADCB")
  expect are_about(wedges_through(letters), [25_000, 25_000, 25_000, 25_000])
  expect batch_through(letters) == batch_through("ABCD")
}

test "going round one and a half times fills the whole patch evenly" {
  expect are_about(wedges_through("ABCDABC"), [25_000, 25_000, 25_000, 25_000])
}

test "a second round inside the first is spread as thickly as the frame around it" {
  places = places_through("ABCDAEFGHE")
  expect are_about([places.count(((x, y)) => max(x.abs(), y.abs()) < 0.5)], [25_000])
  expect places.all(((x, y)) => max(x.abs(), y.abs()) <= 1.0)
}

test "going twice round a triangle puts nothing beyond its long side" {
  expect are_about(wedges_through("ABDABD"), [50_000, 0, 0, 50_000])
  expect places_through("ABDABD").all(((x, y)) => x + y <= 0.0)
}

test "a figure of eight fills both of its halves" {
  expect are_about(wedges_through("ACBD"), [50_000, 50_000, 0, 0])
}

test "going round and coming all the way back circles nothing" {
  expect batch_through("ABCDADCBA") is none
}

test "a round the other way cancels just one round" {
  expect batch_through("ABCDABCDADCB") == batch_through("ABCD")
  expect places_through("ABCDAEHGFE").all(((x, y)) => max(x.abs(), y.abs()) >= 0.5)
}

test "a loop that's drawn slowly, through 4,096 places, is the same loop" {
  var places = List<(F32, F32)>()
  for k, letter in "ABCD".bytes {
    (from, to) = (corner(Char(letter)), corner(Char("BCDA"[k])))
    for step in 0..1024 {
      share = F32(step) / 1024
      places.push((from.0 + (to.0 - from.0) * share, from.1 + (to.1 - from.1) * share))
    }
  }

  expect batch_inside(lasso_through(places)) == batch_through("ABCD")
}

fn fingerprint(launches: [Launch]) -> Int {
  var sum = 0
  for it in launches {
    sum = (sum * 31 + it.time * Int(7) + it.speed) % 1_000_000_007
  }

  sum
}

// A change of rounding would move the cards too little for any other test to see, but by enough to
// change where they end up.
test "a tap or a single round always gives the very same batch" {
  tap = lasso_through([(0.5277, 0.765)])
  clockwise: List<(F32, F32)> = [
    (0.11, 0.52), (0.43, 0.13), (0.87, 0.31), (0.52, 0.47), (0.71, 0.93),
  ]
  lassos = [tap, lasso_through(clockwise), lasso_through(clockwise.reversed())]
  expect lassos.map(lasso => fingerprint(batch_inside(lasso) else []))
    == [712_093_161, 763_776_570, 452_975_270]
  expect fingerprint(batch_through("ACBD") else []) == 267_564_597
}

// The corners are uneven, so that the sloping sides need rounding.
const triangle_and_back: List<(F32, F32)> = [
  (0.11, 0.52), (0.43, 0.13), (0.87, 0.31), (0.11, 0.52), (0.87, 0.31), (0.43, 0.13), (0.11, 0.52),
]

test "a sloping stroke circles nothing, and nor does a triangle that's drawn back again" {
  stroke = triangle_and_back[..2]
  for places in [stroke + [], stroke + stroke, triangle_and_back] {
    expect batch_inside(lasso_through(places))?.size is none
  }
}

test "a round that was drawn back again gets no cards when something else is circled" {
  square: List<(F32, F32)> = [(0.11, 0.55), (0.09, 0.55), (0.09, 0.52)]
  launches = batch_inside(lasso_through(triangle_and_back + square)) else panic("refused")
  expect launches.count(it => it.day() > 80) == 0
}

// ## Loops with almost nothing in them

// Despina's throw after this many taps in the middle of the chart. A sixth would be refused.
fn after_taps(taps: Int, size: BatchSize) -> Throw {
  var throw = Throw.first(:despina, size)
  for _ in 0..taps {
    throw = throw.narrowed(lasso_through([(0.5, 0.5)])) else panic("refused")
  }

  throw
}

// The pixels are those of a chart that's 420 by 300.
fn lasso_through_pixels(pixels: [(Int, Int)]) -> Lasso {
  lasso_through(pixels.map(((x, y)) => (F32(x) / 420, F32(y) / 300)))
}

test "a diagonal stroke that the pointer reports at every pixel circles nothing" {
  stroke = lasso_through_pixels(List.filled_by(150, k => (100 + k, 50 + k)))
  expect after_taps(each(0..=5), full_batch).narrowed(stroke)?.number() is none
}

type Stride = Int where -14 <= it <= 14
type Strides = Int where -10 <= it <= 10

test "no straight stroke circles anything, at any slope or zoom" (
  stride: (Stride, Stride),
  stops: List<Strides>,
) {
  if stride == (0, 0) { return }  // That's a tap.
  pixels = ([-10, 10] + stops.map(stop => Int(stop))).map(
    stop => (211 + stop * stride.0, 149 + stop * stride.1)
  )
  expect after_taps(each(0..=5), 1000).narrowed(lasso_through_pixels(pixels))?.number() is none
}

test "a sloping loop that's only one pixel wide is accepted" {
  thread = lasso_through_pixels([(100, 50), (250, 200), (251, 200), (101, 50)])
  expect after_taps(each(0..=3), full_batch).narrowed(thread) is not none
}

type Pixel = Int where 0 <= it <= 300

test "a triangle that covers a hundredth of the chart is accepted, and its cards aren't heaped" (
  pixels: [(Pixel, Pixel); 3],
) {
  [(ax, ay), (bx, by), (cx, cy)] =
    pixels.map(((x, y)) => (Int(x), Int(y))) else panic("not a triangle")
  area = ((bx - ax) * (cy - ay) - (cx - ax) * (by - ay)).abs() / 2
  if area < 420 * 300 / 100 { return }

  lasso = lasso_through_pixels([(ax, ay), (bx, by), (cx, cy)])
  next = after_taps(each(0..=3), 1000).narrowed(lasso) else panic("refused")
  expect Set.of(next.spread.launches).size == 1000
}

// ## Loops that leave the chart

test "a straight stroke that runs off the chart circles nothing" {
  (x, y, slope) = each((320, 50, 1), (415, 50, 0))
  stroke = lasso_through_pixels(List.filled_by(150, k => (x + k, y + k * slope)))
  expect Throw.first(:despina, 1000).narrowed(stroke)?.number() is none
}

test "a loop that's let go beside the chart is closed by a straight line from there" {
  first = Throw.first(:despina, 1000)
  next = first.narrowed(lasso_through([(0.5, 0.5), (1, 0.5), (1.5, 0.1)])) else panic("refused")

  // The line from (1.5, 0.1) to (0.5, 0.5) comes onto the chart at (1, 0.3).
  places = next.spread.launches.map(it => first.bounds.place_of(it))
  expect places.count(it => it.y < 0.6999 - it.x * 0.4) == 0
}

// A board of five pegs by five, whose middle nine are on the chart.
type Peg = u8 where it < 25

const peg_places: [F32; _] = [-0.5, 0.125, 0.5, 0.875, 1.5]

test "wherever the pointer goes, each part of the chart gets cards by how much of it was circled" (
  pegs: List<Peg>,
) {
  places = ([Peg(12)] + pegs).map(peg => (peg_places[peg % 5], peg_places[peg / 5]))
  if places.all(place => place == places[0]) { return }  // That's a tap.

  // The pointer's own path, on a grid where the chart runs from 1,000 to 2,000 each way.
  path = Patch {
    corners: places.map(((x, y)) => Launch {
      time: Second((x * 1000 + 1000).to_int_clamped()),
      speed: Speed((y * 1000 + 1000).to_int_clamped()),
    }),
  }

  var circled = [0; 9]
  for k in 0..120 * 120 {
    (x, y) = ((F64(k % 120) + 0.37) / 120.0, (F64(k / 120) + 0.59) / 120.0)
    if turns_about(path, x * 1000.0 + 1000.0, y * 1000.0 + 1000.0) != 0 {
      circled[k % 120 / 40 + k / 120 / 40 * 3] += 1
    }
  }

  first = Throw.first(:despina, 20_000)
  found = first.narrowed(lasso_through(places))
  expect (found is none) == (circled.sum() == 0)
  next = found else return
  squares = next.spread.launches.map(it => {
    place = first.bounds.place_of(it) * 3
    place.x.to_int_clamped(0, 2) + place.y.to_int_clamped(0, 2) * 3
  })

  // Both measure the area in a square, which is 1,600 samples if it's all circled.
  for square, samples in circled {
    expect (squares.count(it => it == square) * circled.sum() / 20_000 - samples).abs() < 50
  }
}
