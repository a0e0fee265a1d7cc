import shading { direction, vec2 }
import vectors
import ./envelope { Fate, Postmark }
import ./errand { Errand, season_days }
import ./launch { Second, Speed }

// Two bytes choose a launch from anywhere in an errand's season.
fn launch_at(errand: Errand, date: u8, speed: u8) -> Launch {
  Launch {
    time: errand.opens * seconds_per_day + i32(date) * 40_501,
    speed: launch.slowest + i32(speed) * 10_980,
  }
}

// The card as it's thrown, and then at the end of each day of its flight.
fn flight(errand: Errand, choice: Launch) -> List<Card> {
  var card = Card.thrown(choice, Sky.on(choice.day()))
  var days: List<Card> = [card]
  for day in choice.day()..=errand.last_day() {
    card.fly(day, Sky.on(day), errand.birthday)
    days.push(card)
    if card.envelope.fate != :flying { break }
  }

  days
}

// The time of `days[k]`, in days. The first is that of the launch, and the rest are midnights.
fn time_of(days: [Card], k: Size) -> F64 {
  thrown = F64(days[0].launch.time) / 86_400.0
  if k == 0 { thrown } else { thrown.floor() + F64(k) }
}

// For each errand, a launch that's delivered on the birthday.
table winner(errand: Errand) -> Launch {
  :despina  => Launch { time: 11_260_036, speed: 5_457_035 }
  :galatea  => Launch { time: 184_917_526, speed: 7_302_796 }
  :proteus  => Launch { time: 313_022_876, speed: 5_060_916 }
  :larissa  => Launch { time: 487_308_577, speed: 7_286_828 }
  :thalassa => Launch { time: 785_775_685, speed: 6_847_366 }
}

// Newton's law, written out again in F64s and with the planets on their true circles.
fn newton(at: vectors.Vec2<F64>, time: F64) -> vectors.Vec2<F64> {
  var total = at * (-1.0 / at.length().powi(3))
  for planet in Planet.all {
    toward = planet.position(time).to_f64() - at
    total += toward * (F64(planet.mass) / toward.length().powi(3))
  }

  total * 0.00029592
}

test "a card leaves from Earth, with the launcher's speed added to Earth's" (date: u8, speed: u8) {
  choice = launch_at(each(Errand.all), date, speed)
  (card, time) = (Card.thrown(choice, Sky.on(choice.day())), F64(choice.time) / 86_400.0)
  forward = Planet.earth.velocity(time).normalize_or_zero()
  km_per_second = (card.velocity - Planet.earth.velocity(time)) * 1731.457
  expect (card.at - Planet.earth.position(time) - forward * 0.05).length() < 0.0001
  expect (km_per_second - forward * (F32(choice.speed) / 1e6)).length() < 0.001
}

fn expect_only_gravity(days: [Card]) {
  for k in 1..days.size {
    (before, after) = (days[k - 1], days[k])
    (began, span) = (time_of(days, k - 1), time_of(days, k) - time_of(days, k - 1))
    midpoint = before.at.to_f64() + before.velocity.to_f64() * (span / 2.0)
    pull = newton(midpoint, began + span / 2.0) * span
    change = (after.velocity - before.velocity).to_f64()
    expect (change - pull).length() < pull.length() * 0.002 + 0.00000001
    stride = (before.velocity + after.velocity) * F32(span / 2.0)
    expect (after.at - before.at - stride).length() < 0.000002
  }
}

test "nothing but gravity changes a card's course" (date: u8, speed: u8) {
  errand = each(Errand.all)
  expect_only_gravity(flight(errand, launch_at(errand, date, speed)))
}

test "only gravity acts on a card that's thrown in the first or the last second of a day" {
  errand = each(Errand.all)
  second = each(0, 86_399, season_days * 86_400 - 1)
  time = Second(errand.opens * seconds_per_day + second)
  expect_only_gravity(flight(errand, Launch { time, speed: each(launch.slowest, launch.fastest) }))
}

test "gravity alone delivers a card on each birthday" {
  errand = each(Errand.all)
  days = flight(errand, winner(errand))
  expect_only_gravity(days)
  expect days.last()?.envelope.fate == some(:delivered) and days.last()?.day == errand.birthday
}

// What's at a place, with every planet on its true circle, and every size scaled by `margin`.
fn found_at(at: Vec2, time: F64, margin: F32) -> Encounter {
  for planet in Planet.all {
    if (at.length() - planet.orbit).abs() > 0.5 { continue }  // This only saves time.
    gap = (planet.position(time) - at).length()
    if gap < planet.radius * margin { return :struck(planet) }
    if gap < planet.reach * margin { return :passed(planet) }
  }

  if at.length() < 0.2 * margin { return :struck_sun }
  if at.length() * margin > 9 { :left_system } else { :nothing }
}

// A card's postmarks, its fate, and the day on which it met that.
data Story { postmarks: List<Postmark>, fate: Fate, day: Int }

// Rules 1 and 3, worked out from a card's path alone by looking around eight times a day.
fn plain_story(days: [Card], birthday: Day, margin: F32) -> Story {
  var postmarks = List<Postmark>(), beside: Planet? = none
  for k in 1..days.size {
    (began, ended) = (time_of(days, k - 1), time_of(days, k))
    day = Day(began.to_int_clamped())
    for eighth in 0..=8 {
      at = days[k - 1].at.mix(days[k].at, F32(eighth) / 8)
      found = found_at(at, began + (ended - began) * F64(eighth) / 8.0, margin)
      if found.planet() is some(planet) and beside != planet {
        postmarks.push(Postmark { planet, day })
      }

      beside = found.planet()
      if found is :struck(_) | :struck_sun {
        is_caught = beside == Planet.neptune and day == birthday
        return Story { postmarks, fate: if is_caught { :delivered } else { :crashed }, day }
      }

      if found == :left_system { return Story { postmarks, fate: :lost, day } }
    }

    if postmarks.size == 8 or day == birthday + 120 { return Story { postmarks, fate: :lost, day } }
  }

  Story { postmarks, fate: :flying, day: days[days.size - 1].day }
}

// Flies a card, and expects a plain search of its path to tell the story that its envelope does.
fn checked_story(errand: Errand, choice: Launch) -> Story {
  days = flight(errand, choice)
  card = days[days.size - 1]
  story = Story { postmarks: card.envelope.postmarks(), fate: card.envelope.fate, day: card.day }

  // A card that grazes the very edge of a planet, or of its reach, may go either way.
  margins: [F32; 3] = [1, 1.001, 0.999]
  expect margins.any(margin => story == plain_story(days, errand.birthday, margin))
  story
}

test "the postmarks and the fate are those that a plain search of the path finds" {
  errand = each(Errand.all)
  var routes = Set<List<Planet>>(), fates = Set<Fate>()
  for k in 0..512 {
    story = checked_story(errand, launch_at(errand, u8.wrap(k), u8.wrap(k * 97 + k / 256 * 128)))
    routes.add(story.postmarks.map(mark => mark.planet))
    fates.add(story.fate)
  }

  expect routes.has([:earth]) and routes.has([:earth, :jupiter]) and routes.size > 5
  expect fates.has(:crashed) and fates.has(:lost)
}

test "a plain search agrees on which cards reach Neptune early, on the day and late" {
  errand = each(Errand.all)
  var days_late = Set<Int>()
  for k in 0..121 {
    (time, speed) =
      (winner(errand).time + (k / 11 - 5) * 1500, winner(errand).speed + (k % 11 - 5) * 1500)
    story = checked_story(errand, Launch { time: Second(time), speed: Speed(speed) })
    if story.fate != :lost and story.postmarks.last()?.planet == some(:neptune) {
      days_late.add(story.day - errand.birthday)
    }
  }

  expect days_late.has(-1) and days_late.has(0) and days_late.has(1)
}

// Few real flights come near the inner planets, so these legs are put there. Each is as fast as the
// lanes allow for, and the day may be a card's first.
test "a day's flight beside any planet meets what a plain search finds" (
  day: u16,
  start: u8,
  offset: (i8, i8),
  heading: u8,
) {
  planet = each(Planet.all)
  (began, span) = (F64(day) + F64(start) / 256.0, 1 - F32(start) / 256)
  from = planet.position(began) + vec2(F32(offset.0), F32(offset.1)) * (planet.reach / 100)
  speed = (3 * planets.sun_pull / from.length()).sqrt()
  leg = Leg { from, to: from + direction(F32(heading) / 40) * (speed * span), start: 1 - span }

  // A day's move is taken as straight, and Mercury's true path bows from that by 1% of its radius.
  [wide, narrow] = [F32(1.02), F32(0.98)].map(margin => {
    found = List.filled_by(65, k => {
      found_at(leg.from.mix(leg.to, F32(k) / 64), began + F64(span) * F64(k) / 64.0, margin)
    })

    found.first_where(it => it is :struck(_))
      else (found.first_where(it => it != :nothing) else :nothing)
  }) else panic("there are two margins")

  expect leg.encounter(Sky.on(day)) == wide or leg.encounter(Sky.on(day)) == narrow
}

test "the launcher alone can't lift a card even to Uranus" (date: u8) {
  errand = each(Errand.all)
  days = flight(errand, Launch { ..launch_at(errand, date, 0), speed: launch.fastest })
  energy = days[0].velocity.length_squared() / 2 - planets.sun_pull / days[0].at.length()
  farthest = -planets.sun_pull / energy - 1
  expect 3 < farthest < Planet.uranus.orbit
}

test "Jupiter flings some cards past Neptune's orbit, and swallows others" {
  ends = List.filled_by(
    60,
    k => flight(:despina, launch_at(:despina, u8(100 + k), 70)).last() else panic("no flight"),
  )
  expect ends.any(card => card.at.length() > 6.4 and card.envelope.fate == :lost)
  expect ends.any(card => card.envelope.fate == :crashed and card.envelope.beside == Planet.jupiter)
  expect ends.all(card => card.envelope.fate != :flying)
}

test "two cards thrown a second apart, on either side of midnight, stay together" {
  midnight = (Errand.despina.opens + 5) * seconds_per_day
  earlier = flight(:despina, Launch { time: midnight - 1, speed: 6_000_000 })
  later = flight(:despina, Launch { time: midnight, speed: 6_000_000 })
  expect (earlier[301].at - later[300].at).length() < 0.0001
}

test "a card that crosses a planet or the Sun between two midnights strikes it" {
  (sky, stride) = (Sky.on(0), vec2(0.05, 0))
  through_mars = Leg {
    from: sky.position(:mars, 0) - stride,
    to: sky.position(:mars, 1) + stride,
    start: 0,
  }

  expect through_mars.encounter(sky) == :struck(:mars)
  expect Leg { from: stride * -5, to: stride * 5, start: 0 }.encounter(sky) == :struck_sun
  expect Leg { from: stride * 180, to: stride * 181, start: 0 }.encounter(sky) == :left_system
}

test "a card strikes the Sun just when its path comes within the Sun's radius" {
  (gap, found) = each((F32(0.199), Encounter.struck_sun), (F32(0.201), Encounter.nothing))
  leg = Leg { from: vec2(-0.03, gap), to: vec2(0.03, gap), start: 0 }
  expect leg.encounter(Sky.on(0)) == found
}

test "a card remembers how near it came to Neptune, and when" (date: u8, speed: u8) {
  errand = each(Errand.all)
  days = flight(errand, launch_at(errand, date, speed))
  nearest = days[days.size - 1].nearest
  gaps = days[1..].map(it => (it.at - Planet.neptune.position(F64(it.day + 1))).length() - 0.055)

  // These are measured at midnight, and no card flies as far as 0.07 in a day.
  expect gaps.all(gap => max(gap, 0) > nearest.distance - 0.0001)
  expect gaps[nearest.day - days[0].day] < nearest.distance + 0.07
}
