import random
import shading { direction, saturate, vec2 }
import test_tabs { becomes_true, css, open_tab, wait }
import time { Date }
import ./director { scout_index }
import ./envelope { Fate }
import ./errand { Errand }
import ./planets { Planet }
import ./reports { party_taps }
import ./route { Route }
import ./throw { Throw }
import ./tile
import ./words
import ./player {
  brightness, chart_at, circle, colors_around, counts, day_of, envelope_of, heading, is_paused,
  is_shown_as, label_of, look, narrow_by_taps, open_game, pause_on, pixel_of, point_on_chart,
  ring_of, route_of, sky_near, sky_pixel, swatch, swatch_over, tab_to, wait_for_day,
}

with test_tabs

test "a browser with no GPU is told so" {
  expect open_tab("/").is_visible("This page needs a browser that has WebGPU.")
}

test "the Sun and the planets are drawn in their places, over their names" {
  set_time_limit(10m)
  tab = open_game()
  wait(500ms)
  tab.click("Show all")
  look(tab)
  expect sky_near(tab, vec2(0, 0)).r == 255
  expect tab.texts(css(".label.neptune")) == ["Neptune"]
  neptune = sky_pixel(tab, label_of(tab, :neptune))
  expect neptune.b > 150 and neptune.r < 110
  jupiter = sky_pixel(tab, label_of(tab, :jupiter))
  expect jupiter.r > 140 and jupiter.r > jupiter.b + 25
  expect sky_near(tab, vec2(-3, 0)).b < 60
  expect brightness(sky_near(tab, vec2(-3.7, 0))) > brightness(sky_near(tab, vec2(-3, 0))) + 30

  // Saturn's dashed ring is pink, and is at the edge of its reach.
  saturn = Planet.saturn.position(day_of(tab) + 0.5)
  expect sky_near(tab, saturn * (4.15 / 3.7)).r > sky_near(tab, saturn * (4.35 / 3.7)).r + 20
}

test "cards are drawn where gravity takes them, in the ink of their latest postmark" {
  set_time_limit(10m)
  tab = open_game()
  wait_for_day(tab, 400)
  look(tab)
  plain = sky_near(tab, route_of(170, 5_500_000).position(day_of(tab)))
  expect plain.b > 90 and plain.b > plain.r + 40
  stamped = sky_near(tab, route_of(137, 6_000_000).position(day_of(tab)))
  expect stamped.r > 90 and stamped.r > stamped.b + 30

  // One of the cards that's drawn as an envelope is far brighter than a speck, and is cream.
  sheet = Throw.first(:despina, 10_000).route_of(scout_index(1, 10_000))
  paper = sky_near(tab, sheet.position(day_of(tab) + 0.5))
  expect paper.r > paper.b > 130
}

test "dragging the sky takes the camera, until it's told to follow the cards again" {
  set_time_limit(10m)
  tab = open_game()
  wait(2s)
  expect not tab.is_visible("Follow the cards")
  before = label_of(tab, :earth)
  tab.point_at(css("#sky"), 200.0, 300.0)
  tab.pointer_down()
  tab.point_at(css("#sky"), 260.0, 280.0)
  tab.pointer_up()
  expect (label_of(tab, :earth) - before - vec2(60, -20)).length() < 1
  tab.click("Follow the cards")
  expect not tab.is_visible("Follow the cards")
}

test "the counts total the batch at every frame, and the chart shows how each card did" {
  set_time_limit(10m)
  tab = open_game()
  wait(1s)
  expect counts(tab) == [10_000, 0, 0, 0]
  expect tab.texts(css(".axis span")) == ["4.80 km/s", "7.60 km/s", "9 Mar 2027", "7 Jul 2027"]
  while counts(tab)[0] > 0 {
    wait(250ms)
    expect counts(tab).sum() == 10_000
  }

  expect day_of(tab) == F64(Errand.despina.last_day())
  expect 100 < counts(tab)[2] < counts(tab)[3]

  look(tab)
  throw = Throw.first(:despina, 10_000)
  for k in 40..10_000 by 331 {
    card = Route.new(throw.spread.launches[k], :despina, Errand.despina.skies()).card
    expected = tile.color_of(card, Errand.despina.birthday).to_srgb() * 255
    x = (F32(card.launch.time) / 86_400 - 67) / 120
    seen = chart_at(tab, vec2(x, (7.6 - F32(card.launch.speed) / 1e6) / 2.8))
    expect (F32(seen.r) - expected.r).abs() < 3 and (F32(seen.b) - expected.b).abs() < 3
  }
}

test "in the last season too, the GPU's cards meet the fates that the CPU's do" {
  set_time_limit(10m)
  tab = open_game("/?cards=1000")
  tab.click("Postmaster aims")
  for _ in 0..4 { tab.click("Next birthday") }
  tab.press("h")
  wait_for_day(tab, Errand.thalassa.last_day())
  wait(1s)

  throw = Throw.first(:thalassa, 1000)
  fates = List.filled_by(1000, k => throw.route_of(k).card.envelope.fate)
  expect counts(tab).sum() == 1000 and fates.count(it => it == :crashed) > 10

  // A GPU may round differently, which matters to a card that grazes a planet.
  for k, fate in Fate.all {
    expect (counts(tab)[k] - fates.count(it => it == fate)).abs() <= 1
  }
}

test "the key runs from very early to very late, with each hue over its words" {
  tab = open_tab("/?cards=1000")
  labels = tab.texts(css(".timings span"))
  expect labels == ["very early", "3 weeks early", "on the day", "3 weeks late", "very late"]
  [blue, green, gold, red, pink] =
    labels.map(label => swatch_over(tab, label)) else panic("a label is missing")
  expect blue.b > blue.g > blue.r and green.g > green.b > green.r and gold.r > gold.g > gold.b + 100
  expect red.r > max(red.g, red.b) + 100 and pink.r > pink.b > pink.g + 100
  for (seen, days_late) in [(green, -21), (gold, 0), (red, 21)] {
    expect is_shown_as(tile.shade(0, F32(days_late), is_helped: true), seen, within: 1)
  }
}

test "the key's dim blue and dim violet are those of far cards that passed no planet, or one" {
  tab = open_tab("/?cards=1000")
  expect tab.texts(css(".key")) == ["delivered", "crashed", "passed no planet", "passed a planet"]
  throw = Throw.first(:despina, 1000)
  far = List
    .filled_by(1000, k => throw.route_of(k).card)
    .filter(card => card.envelope.fate == :lost and card.nearest.distance > 2.4)
  for postmarks in [1, 2] {
    seen = swatch(tab, css("figcaption p:nth-last-child(2) .key:nth-child({postmarks + 1}) i"))
    cards = far.filter(card => card.envelope.postmarks().size == postmarks)
    expect cards.size > 50
    expect cards.any(
      card => is_shown_as(tile.color_of(card, Errand.despina.birthday), seen, within: 3)
    )
  }
}

test "circling a patch throws the next batch across it alone, and Widen goes back" {
  set_time_limit(10m)
  tab = open_game()
  wait(2s)
  expect tab.is_disabled("Widen")
  circle(tab, [vec2(0.254, 0.25), vec2(0.754, 0.25), vec2(0.254, 0.75)])
  expect tab.count(css(".plot polyline")) == 1
  tab.set_gpu_drawing(true)  // The next chart begins with a picture of this one.
  tab.pointer_up()
  look(tab)
  expect tab.count(css(".plot polyline")) == 0
  expect heading(tab) == "For Despina, on Neptune Throw 2, to arrive on 14 Sep 2029"
  expect tab.texts(css(".axis span")) == ["5.50 km/s", "6.90 km/s", "8 Apr 2027", "7 Jun 2027"]
  expect counts(tab) == [10_000, 0, 0, 0] and day_of(tab) < 100.0
  expect chart_at(tab, vec2(0.7, 0.7)).b > 25  // This is outside the loop, on the earlier chart.
  wait(1s)                                     // The chart takes this long to finish zooming in.
  look(tab)
  expect chart_at(tab, vec2(0.3, 0.3)).b > 35 and chart_at(tab, vec2(0.7, 0.7)).b < 25

  circle(tab, [vec2(0.2, 0.5), vec2(0.8, 0.5)])
  tab.pointer_up()
  expect tab.is_visible("The launcher can't be set so finely. Circle more.")

  tab.click("Widen")
  expect tab.texts(css(".axis span")) == ["4.80 km/s", "7.60 km/s", "9 Mar 2027", "7 Jul 2027"]
}

test "the chart takes a tap at once after Widen or Throw again, since it doesn't zoom then" {
  set_time_limit(10m)
  tab = open_game("/?cards=1000")
  for _ in 0..2 {
    tab.press("c")
    wait(2s)
  }

  for (button, afterward) in [("Widen", "Throw 3"), ("Throw again", "Throw 4")] {
    tab.click(button)
    wait(500ms)
    circle(tab, [vec2(0.5, 0.5)])
    tab.pointer_up()
    expect heading(tab).contains(afterward)
    wait(2s)
  }
}

test "a round that's drawn back again is refused, and two rounds throw across the whole patch" {
  set_time_limit(10m)
  tab = open_game()
  wait(2s)
  (a, b, c, d) = (vec2(0.254, 0.75), vec2(0.754, 0.75), vec2(0.754, 0.25), vec2(0.254, 0.25))
  day = day_of(tab)
  circle(tab, [a, b, c, d, a, d, c, b, a])
  tab.pointer_up()
  expect tab.is_visible("The launcher can't be set so finely. Circle more.")
  wait(500ms)
  expect heading(tab).contains("Throw 1") and day_of(tab) > day

  circle(tab, [a, b, c, d, a, b, c, d])
  tab.set_gpu_drawing(true)  // The next chart begins with a picture of this one.
  tab.pointer_up()
  look(tab)
  expect tab.texts(css(".axis span")) == ["5.50 km/s", "6.90 km/s", "8 Apr 2027", "7 Jun 2027"]
  expect counts(tab) == [10_000, 0, 0, 0]
  wait(1s)
  look(tab)
  for place in [vec2(0.1, 0.5), vec2(0.9, 0.5), vec2(0.5, 0.1), vec2(0.5, 0.9), vec2(0.5, 0.5)] {
    expect chart_at(tab, place).b > 35
  }
}

test "a straight diagonal stroke is refused, and the flight goes on" {
  set_time_limit(10m)
  tab = open_game("/?cards=1000")
  wait(1s)
  day = day_of(tab)
  for k in 0..=20 {
    tab.point_at(css("#chart"), F64(60 + k * 7), F64(40 + k * 7))
    if k == 0 { tab.pointer_down() }
  }

  tab.pointer_up()
  expect tab.is_visible("The launcher can't be set so finely. Circle more.")
  wait(500ms)
  expect heading(tab).contains("Throw 1") and day_of(tab) > day
}

test "the chart has no cracks in it, even when it's only minutes wide" {
  set_time_limit(10m)
  tab = open_game()
  for _ in 0..5 {
    circle(tab, [vec2(0.5, 0.5)])
    tab.pointer_up()
    wait(1750ms)
  }

  look(tab)
  expect tab.texts(css(".dates span")) == ["7 May, 23:57", "8 May, 00:02"]
  row = List.filled_by(60, k => chart_at(tab, vec2(0.4 + F32(k) / 300, 0.5)))
  expect row.count(it => it.b < 35) == 0
}

test "the next birthday has its own friend and season" {
  tab = open_tab("/?cards=1000")
  tab.click("Next birthday")
  expect heading(tab) == "For Galatea, on Neptune Throw 1, to arrive on 25 Mar 2035"
  expect tab.texts(css(".dates span")) == ["27 Aug 2032", "25 Dec 2032"]
  expect tab.is_checked("Postmaster aims")
  tab.click("Postmaster aims")
  expect not tab.is_checked("Postmaster aims")
}

test "pointing at a launch shows its card's route in the sky, and its postmarks in order" {
  set_time_limit(10m)
  tab = open_game()
  tab.click("Postmaster aims")
  wait_for_day(tab, Errand.despina.last_day())

  // This is the first card of the batch to go by way of both Jupiter and Saturn.
  throw = Throw.first(:despina, 10_000)
  var index = 4500
  while throw.route_of(index).card.envelope.postmarks().map(it => it.planet)
      != [:earth, :jupiter, :saturn] {
    index += 1
  }

  route = throw.route_of(index)
  look(tab)
  before = sky_near(tab, route.position(1000.0))
  point_on_chart(tab, throw.place_of(index))
  look(tab)
  expect brightness(sky_near(tab, route.position(1000.0))) > max(brightness(before), 500)
  for angle in [0, 2, 4] {
    on_ring = pixel_of(tab, route.position(day_of(tab))) + direction(F32(angle)) * 12
    expect colors_around(tab, on_ring, 1).any(it => min(it.r, min(it.g, it.b)) > 180)
  }

  (pin, plot) = (tab.bounding_box(css(".pin")), tab.bounding_box(css("#chart")))
  expect (pin.y + pin.height / 2.0 - plot.y - F64(throw.place_of(index).y) * plot.height).abs()
    < 1.0

  days = route.card.envelope.postmarks().map(mark => words.date(mark.day))
  expect tab.texts(css(".postcard li"))
    == ["Earth {days[0]}", "Jupiter {days[1]}", "Saturn {days[2]}"]
  expect tab.has_text(css(".postcard .news"), "Lost. It missed by")
  point_on_chart(tab, vec2(0.7, 0.05))
  wait(500ms)
  expect tab.texts(css(".postcard .news")) == ["Crashed into Jupiter."]
}

test "an envelope waits with no postmark until its launch date, and again after Throw again" {
  set_time_limit(10m)
  tab = open_game("/")
  waiting: List<Text> = ["To be thrown 22 May, 06:00, at 6.3064 km/s", "Waiting on the launcher."]
  pause_on(tab, Date { year: 2027, month: 3, day: 9 })
  expect envelope_of(tab) == waiting and counts(tab) == [100_000, 0, 0, 0]
  pause_on(tab, Date { year: 2027, month: 5, day: 21 })
  expect envelope_of(tab) == waiting
  pause_on(tab, Date { year: 2027, month: 5, day: 22 })
  expect envelope_of(tab)
    == ["Thrown 22 May, 06:00, at 6.3064 km/s", "Earth 22 May 2027", "On its way to Despina."]
  tab.click("Throw again")
  pause_on(tab, Date { year: 2027, month: 3, day: 9 })
  expect envelope_of(tab) == waiting
}

test "all across the chart, a card is shown as thrown just when its launch date has come" {
  set_time_limit(10m)
  tab = open_game("/?cards=1000")
  pause_on(tab, Date { year: 2027, month: 5, day: 9 })

  // The batch has 40 columns, three days apart from 10 Mar, so the 21st is thrown today at noon.
  for column in 0..40 {
    point_on_chart(tab, vec2((F32(column) + 0.5) / 40, 0.5))
    wait(750ms)
    (lines, launch_day) = (envelope_of(tab), 68 + column * 3)
    if column <= 20 {
      expect lines[0].starts_with("Thrown {words.day_and_month(launch_day)}, 12:00")
      expect lines[1] == "Earth {words.date(launch_day)}"
    } else {
      expect lines[0].starts_with("To be thrown {words.day_and_month(launch_day)}, 12:00")
      expect lines[1..] == ["Waiting on the launcher."]
    }
  }
}

test "two taps narrow a full batch until cards arrive on the birthday, and Neptune has a party" {
  set_time_limit(60m)
  tab = open_game("/")
  narrow_by_taps(tab, party_taps)

  birthday = Errand.despina.birthday
  wait_for_day(tab, birthday - 8)
  look(tab)
  expect day_of(tab) < F64(birthday) and counts(tab)[1] == 0
  above = vec2(0.5, -1.25) * Planet.neptune.radius
  expect sky_near(tab, Planet.neptune.position(day_of(tab) + 0.5) + above).r < 240

  wait_for_day(tab, birthday + 5)
  look(tab)
  expect 100 < counts(tab)[1] < 1000 and counts(tab).sum() == 100_000
  expect tab.has_text(css(".advice"), "Despina writes: “I've run out of mantelpiece")
  expect tab.texts(css(".postcard strong")) == ["Earth", "Jupiter", "Saturn", "Uranus", "Neptune"]
  expect tab.texts(css(".postcard .news")) == ["Delivered on Despina's birthday!"]
  expect List
    .filled_by(100, k => chart_at(tab, vec2(0.45 + F32(k) / 1000, 0.5)))
    .any(it => it.b == 255)

  // Only the hat and the confetti are both bright red and short of blue.
  expect sky_near(tab, Planet.neptune.position(day_of(tab) + 0.5) + above).r == 255
  beside = label_of(tab, :neptune) + vec2(-115, 30)
  expect [9, 12, 15, 17, 19, 21].any(
    spacing => colors_around(tab, beside, F32(spacing)).any(it => it.r > 245 and it.b < 170)
  )
}

test "the flight goes on where it was if the GPU is taken away and comes back" {
  set_time_limit(10m)
  tab = open_game()
  wait_for_day(tab, 450)
  (day, crashed) = (day_of(tab), counts(tab)[2])
  tab.lose_gpu(missing_for: 1s)
  wait(3s)
  look(tab)
  expect day < day_of(tab) < day + 200.0
  expect 0 < crashed < counts(tab)[2] and counts(tab).sum() == 10_000
  expect sky_near(tab, vec2(0, 0)).r == 255
}

test "the flight can be paused, hurried, thrown again and narrowed from the keyboard" {
  set_time_limit(10m)
  tab = open_game("/?cards=1000")
  wait(1s)
  tab.press("p")
  paused_on = day_of(tab)
  wait(1s)
  expect day_of(tab) == paused_on and is_paused(tab)
  tab.press("h")
  wait(1s)
  expect day_of(tab) > paused_on + 150.0
  tab.click("Throw again")
  expect day_of(tab) == F64(Errand.despina.opens)
  tab.press("c")
  expect heading(tab).contains("Throw 2") and not tab.is_checked("Postmaster aims")
  tab.press("?")
  expect tab.has_text(css("dialog"), "borrows some of its speed")
}

test "the keyboard can point at a launch on the chart, let it go, and circle it" {
  set_time_limit(10m)
  tab = open_game("/?cards=1000")
  wait(500ms)
  star = ring_of(tab)
  expect tab_to(tab, css("#chart"))
  for (key, moved) in [("left", vec2(-0.025, 0)), ("escape", vec2(0, 0))] {
    tab.press(key)
    wait(250ms)
    expect (ring_of(tab) - star - moved).length() < 0.005
  }

  // These go past the top left corner, and then to the third card of the second column.
  for (key, times) in [("left", 40), ("up", 40), ("right", 1), ("shift+right", 5), ("down", 4)] {
    for _ in 0..times { tab.press(key) }
  }

  wait(750ms)
  expect envelope_of(tab)[0] == "Thrown 13 Mar, 12:00, at 7.3200 km/s"
  expect tab_to(tab, "Circle the ringed card")
  wait(250ms)
  tab.press("enter")
  expect tab.texts(css(".axis span")) == ["7.082 km/s", "7.558 km/s", "9 Mar 2027", "20 Mar 2027"]
}

test "any run of arrows rings the card that's nearest to where they lead" {
  set_time_limit(10m)
  tab = open_game("/?cards=1000")
  tab.press("p")
  wait(500ms)
  tab.focus(css("#chart"))
  throw = Throw.first(:despina, 1000)
  ways = [("left", vec2(-1, 0)), ("right", vec2(1, 0)), ("up", vec2(0, -1)), ("down", vec2(0, 1))]
  var place = throw.place_of(throw.card_at(ring_of(tab))), rng = random.new(1)
  for _ in 0..24 {
    (key, way) = ways[rng.below(4)]
    (chord, step) = if rng.below(2) == 0 {
      (key + "", way / 40)
    } else {
      ("shift+{key}", way / 400)
    }

    for _ in 0..=rng.below(16) {
      tab.press(chord)
      place = (place + step).map(saturate)
    }

    wait(250ms)
    expect throw.card_at(ring_of(tab)) == throw.card_at(place)
  }
}

test "the keyboard can move the sky" {
  set_time_limit(10m)
  tab = open_game("/?cards=1000")
  wait(500ms)
  expect tab_to(tab, css("#sky"))
  (before, sky) = (label_of(tab, :earth), tab.bounding_box(css("#sky")))
  for key in ["left", "down"] { tab.press(key) }
  moved = vec2(F32(sky.width), F32(-sky.height)) / 10
  expect (label_of(tab, :earth) - before - moved).length() < 1
  expect tab.is_visible("Follow the cards")
}

test "on a phone, the sky and the whole chart are both in view" {
  tab = open_tab("/?cards=1000")
  tab.resize(390, 800)
  (sky, plot) = (tab.bounding_box(css("#sky")), tab.bounding_box(css("#chart")))
  expect sky.width == 390.0 and not sky.overlaps(plot) and plot.y + plot.height < 800.0
  expect not tab.overflows_horizontally(css(".desk"))
  key = tab.bounding_box(css("figcaption"))
  expect key.y + key.height < 800.0 and not tab.overflows_horizontally(css("html"))
}

test "cards that crash into Jupiter leave red embers beside it" {
  set_time_limit(10m)
  tab = open_game()
  circle(tab, [vec2(0.69, 0.04), vec2(0.71, 0.04), vec2(0.71, 0.07), vec2(0.69, 0.07)])
  tab.pointer_up()
  wait(1s)
  while counts(tab)[2] == 0 { wait(250ms) }
  tab.press("p")
  look(tab)

  center = label_of(tab, :jupiter)
  edge = pixel_of(tab, Planet.jupiter.position(day_of(tab) + 0.5) + vec2(0.088, 0))
  rim = List.filled_by(
    126,
    k => sky_pixel(tab, center + direction(F32(k) / 20) * (edge - center).length()),
  )
  expect rim.any(it => it.r > 180 and it.r > it.g + 70)
}

test "left alone, the postmaster draws a loop around the best card and throws again" {
  set_time_limit(10m)
  tab = open_game("/?cards=1000")
  tab.press("h")
  expect tab.has_text(css(".advice"), "so here go 1,000 copies")
  expect becomes_true(20s, () => tab.count(css(".plot polyline")) == 1)
  wait(1500ms)
  expect tab.has_text(css(".advice"), "None arrived on the day.")
  expect tab.bounding_box(css(".plot polyline")).overlaps(tab.bounding_box(css(".pin")))
  wait(1s)
  expect tab.texts(css(".advice")) == ["All 1,000 cards of this batch come from inside the loop."]
}
