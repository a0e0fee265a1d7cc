import random
import shading { direction, saturate, vec2 }
import test_tabs { css, wait }
import ./errand { Errand }
import ./throw { Throw }
import ./words
import ./player {
  brightness, chart_at, circle, colors_around, counts, day_of, envelope_of, heading, look,
  open_game, pixel_of, point_on_chart, ring_of, sky_near, tab_to, wait_for_day,
}

with test_tabs

// ## Loops

test "circling a patch throws the next batch across it alone, and Widen goes back" {
  set_time_limit(10m)
  tab = open_game()
  wait(2s)
  expect tab.is_disabled("Widen")
  circle(tab, [vec2(0.254, 0.25), vec2(0.754, 0.25), vec2(0.254, 0.75)])
  expect tab.count(css(".plot polyline")) == 1
  tab.set_gpu_drawing(true)  // The next chart begins with a picture of this one.
  tab.pointer_up()
  look(tab)
  expect tab.count(css(".plot polyline")) == 0
  expect heading(tab) == "For Despina, on Neptune Throw 2, to arrive on 14 Sep 2029"
  expect tab.texts(css(".axis span")) == ["5.50 km/s", "6.90 km/s", "8 Apr 2027", "7 Jun 2027"]
  expect counts(tab) == [10_000, 0, 0, 0] and day_of(tab) < 100.0
  expect chart_at(tab, vec2(0.7, 0.7)).b > 25  // This is outside the loop, on the earlier chart.
  wait(1s)                                     // The chart takes this long to finish zooming in.
  look(tab)
  expect chart_at(tab, vec2(0.3, 0.3)).b > 35 and chart_at(tab, vec2(0.7, 0.7)).b < 25

  circle(tab, [vec2(0.2, 0.5), vec2(0.8, 0.5)])
  tab.pointer_up()
  expect tab.is_visible("The launcher can't be set so finely. Circle more.")

  tab.click("Widen")
  expect tab.texts(css(".axis span")) == ["4.80 km/s", "7.60 km/s", "9 Mar 2027", "7 Jul 2027"]
}

test "the chart takes a tap at once after Widen or Throw again, since it doesn't zoom then" {
  set_time_limit(10m)
  tab = open_game("/?cards=1000")
  for _ in 0..2 {
    tab.press("c")
    wait(2s)
  }

  for (button, afterward) in [("Widen", "Throw 3"), ("Throw again", "Throw 4")] {
    tab.click(button)
    wait(500ms)
    circle(tab, [vec2(0.5, 0.5)])
    tab.pointer_up()
    expect heading(tab).contains(afterward)
    wait(2s)
  }
}

test "a round that's drawn back again is refused, and two rounds throw across the whole patch" {
  set_time_limit(10m)
  tab = open_game()
  wait(2s)
  (a, b, c, d) = (vec2(0.254, 0.75), vec2(0.754, 0.75), vec2(0.754, 0.25), vec2(0.254, 0.25))
  day = day_of(tab)
  circle(tab, [a, b, c, d, a, d, c, b, a])
  tab.pointer_up()
  expect tab.is_visible("The launcher can't be set so finely. Circle more.")
  wait(500ms)
  expect heading(tab).contains("Throw 1") and day_of(tab) > day

  circle(tab, [a, b, c, d, a, b, c, d])
  tab.set_gpu_drawing(true)  // The next chart begins with a picture of this one.
  tab.pointer_up()
  look(tab)
  expect tab.texts(css(".axis span")) == ["5.50 km/s", "6.90 km/s", "8 Apr 2027", "7 Jun 2027"]
  expect counts(tab) == [10_000, 0, 0, 0]
  wait(1s)
  look(tab)
  for place in [vec2(0.1, 0.5), vec2(0.9, 0.5), vec2(0.5, 0.1), vec2(0.5, 0.9), vec2(0.5, 0.5)] {
    expect chart_at(tab, place).b > 35
  }
}

test "a straight diagonal stroke is refused, and the flight goes on" {
  set_time_limit(10m)
  tab = open_game("/?cards=1000")
  wait(1s)
  day = day_of(tab)
  for k in 0..=20 {
    tab.point_at(css("#chart"), F64(60 + k * 7), F64(40 + k * 7))
    if k == 0 { tab.pointer_down() }
  }

  tab.pointer_up()
  expect tab.is_visible("The launcher can't be set so finely. Circle more.")
  wait(500ms)
  expect heading(tab).contains("Throw 1") and day_of(tab) > day
}

test "a touch that the browser cancels rubs out its loop, and throws nothing" {
  set_time_limit(10m)
  tab = open_game()
  plot = tab.bounding_box(css("#chart"))
  tab.finger_down(css("#chart"), plot.width * 0.25, plot.height * 0.25)
  for down in [0.25, 0.75] {
    tab.finger_move(css("#chart"), plot.width * 0.75, plot.height * down)
  }

  expect tab.count(css(".plot polyline")) == 1
  tab.cancel_touch()
  expect tab.count(css(".plot polyline, .toast")) == 0 and heading(tab).contains("Throw 1")
  expect not tab.is_checked("Postmaster aims")
}

test "the chart has no cracks in it, even when it's only minutes wide" {
  set_time_limit(10m)
  tab = open_game()
  for _ in 0..5 {
    circle(tab, [vec2(0.5, 0.5)])
    tab.pointer_up()
    wait(1750ms)
  }

  look(tab)
  expect tab.texts(css(".dates span")) == ["7 May, 23:57", "8 May, 00:02"]
  row = List.filled_by(60, k => chart_at(tab, vec2(0.4 + F32(k) / 300, 0.5)))
  expect row.count(it => it.b < 35) == 0
}

// ## Pointing

test "pointing at a launch shows its card's route in the sky, and its postmarks in order" {
  set_time_limit(10m)
  tab = open_game()
  tab.click("Postmaster aims")
  wait_for_day(tab, Errand.despina.last_day())

  // This is the first card of the batch to go by way of both Jupiter and Saturn.
  throw = Throw.first(:despina, 10_000)
  var index = 4500
  while throw.route_of(index).card.envelope.postmarks().map(it => it.planet)
      != [:earth, :jupiter, :saturn] {
    index += 1
  }

  route = throw.route_of(index)
  look(tab)
  before = sky_near(tab, route.position(1000.0))
  point_on_chart(tab, throw.place_of(index))
  look(tab)
  expect brightness(sky_near(tab, route.position(1000.0))) > max(brightness(before), 500)
  for angle in [0, 2, 4] {
    on_ring = pixel_of(tab, route.position(day_of(tab))) + direction(F32(angle)) * 12
    expect colors_around(tab, on_ring, 1).any(it => min(it.r, min(it.g, it.b)) > 180)
  }

  (pin, plot) = (tab.bounding_box(css(".pin")), tab.bounding_box(css("#chart")))
  expect (pin.y + pin.height / 2.0 - plot.y - F64(throw.place_of(index).y) * plot.height).abs()
    < 1.0

  days = route.card.envelope.postmarks().map(mark => words.date(mark.day))
  expect tab.texts(css(".envelope li"))
    == ["Earth {days[0]}", "Jupiter {days[1]}", "Saturn {days[2]}"]
  expect tab.has_text(css(".envelope .news"), "Lost. It missed by")
  point_on_chart(tab, vec2(0.7, 0.05))
  wait(500ms)
  expect tab.texts(css(".envelope .news")) == ["Crashed into Jupiter."]
}

test "the keyboard can point at a launch on the chart, let it go, and circle it" {
  set_time_limit(10m)
  tab = open_game("/?cards=1000")
  wait(500ms)
  star = ring_of(tab)
  expect tab_to(tab, css("#chart"))
  for (key, moved) in [("left", vec2(-0.025, 0)), ("escape", vec2(0, 0))] {
    tab.press(key)
    wait(250ms)
    expect (ring_of(tab) - star - moved).length() < 0.005
  }

  // These go past the top left corner, and then to the third card of the second column.
  for (key, times) in [("left", 40), ("up", 40), ("right", 1), ("shift+right", 5), ("down", 4)] {
    for _ in 0..times { tab.press(key) }
  }

  wait(750ms)
  expect envelope_of(tab)[0] == "Thrown 13 Mar, 12:00, at 7.3200 km/s"
  expect tab_to(tab, "Circle the ringed card")
  wait(250ms)
  tab.press("enter")
  expect tab.texts(css(".axis span")) == ["7.082 km/s", "7.558 km/s", "9 Mar 2027", "20 Mar 2027"]
}

test "any run of arrows rings the card that's nearest to where they lead" {
  set_time_limit(10m)
  tab = open_game("/?cards=1000")
  tab.press("p")
  wait(500ms)
  tab.focus(css("#chart"))
  throw = Throw.first(:despina, 1000)
  ways = [("left", vec2(-1, 0)), ("right", vec2(1, 0)), ("up", vec2(0, -1)), ("down", vec2(0, 1))]
  var place = throw.place_of(throw.card_at(ring_of(tab))), rng = random.new(1)
  for _ in 0..24 {
    (key, way) = ways[rng.below(4)]
    (chord, step) = if rng.below(2) == 0 {
      (key + "", way / 40)
    } else {
      ("shift+{key}", way / 400)
    }

    for _ in 0..=rng.below(16) {
      tab.press(chord)
      place = (place + step).map(saturate)
    }

    wait(250ms)
    expect throw.card_at(ring_of(tab)) == throw.card_at(place)
  }
}
