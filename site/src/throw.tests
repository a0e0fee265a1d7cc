import shading { vec2 }

fn lasso_through(places: [(F32, F32)]) -> Lasso {
  var lasso = Lasso.new(vec2(places[0].0, places[0].1))
  for (x, y) in places[1..] { lasso.extend(vec2(x, y)) }
  lasso.finished()
}

test "the next batch is as large as the last, and has only the launches that were circled" {
  first = Throw.first(:despina, 5000)
  next =
    first.narrowed(lasso_through([(0.25, 0.25), (0.75, 0.25), (0.25, 0.75)])) else panic("refused")
  expect next.number == 2 and next.spread.launches.size == 5000
  expect next.bounds.low == Launch { time: 97 * seconds_per_day, speed: 5_500_000 }
  expect next.bounds.high == Launch { time: 157 * seconds_per_day, speed: 6_900_000 }
  for choice in next.spread.launches {
    place = first.bounds.place_of(choice)
    expect place.x >= 0.25 and place.y >= 0.25 and place.x + place.y < 1.00001
  }
}

test "no scribble gets a card past the launcher's limits" (start: (i8, i8), rest: List<(i8, i8)>) {
  lasso = lasso_through(([start] + rest).map(((x, y)) => (F32(x) / 60, F32(y) / 60)))
  next = Throw.first(:despina, 100).narrowed(lasso) else return
  for choice in next.spread.launches {
    expect 67 <= choice.day() < 187 and 4_800_000 <= choice.speed <= 7_600_000
  }
}

test "a straight stroke circles nothing" {
  expect Throw.first(:despina, 100).narrowed(lasso_through([(0.1, 0.5), (0.9, 0.5)])) is none
}

test "tapping narrows the spray until the launcher can be set no finer" {
  var throw = Throw.first(:despina, 100)
  while throw.narrowed(lasso_through([(0.5, 0.5)])) is some(next) { throw = next }
  expect throw.number == 6 and throw.bounds.seconds() < 600
}
