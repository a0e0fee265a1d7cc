import shading { direction, vec2 }
import test_tabs { css, wait }
import ./director { scout_index }
import ./planets { Planet }
import ./throw { Throw }
import ./player {
  brightness, circle, counts, day_of, label_of, look, open_game, pixel_of, route_of, sky_near,
  sky_pixel, tab_to, wait_for_day,
}

with test_tabs

// ## The picture

test "the Sun and the planets are drawn in their places, over their names" {
  set_time_limit(10m)
  tab = open_game()
  wait(500ms)
  tab.click("Show all")
  look(tab)
  expect sky_near(tab, vec2(0, 0)).r == 255
  expect tab.texts(css(".label.neptune")) == ["Neptune"]
  neptune = sky_pixel(tab, label_of(tab, :neptune))
  expect neptune.b > 150 and neptune.r < 110
  jupiter = sky_pixel(tab, label_of(tab, :jupiter))
  expect jupiter.r > 140 and jupiter.r > jupiter.b + 25
  expect sky_near(tab, vec2(-3, 0)).b < 60
  expect brightness(sky_near(tab, vec2(-3.7, 0))) > brightness(sky_near(tab, vec2(-3, 0))) + 30

  // Saturn's dashed ring is pink, and is at the edge of its reach.
  saturn = Planet.saturn.position(day_of(tab) + 0.5)
  expect sky_near(tab, saturn * (4.15 / 3.7)).r > sky_near(tab, saturn * (4.35 / 3.7)).r + 20
}

test "cards are drawn where gravity takes them, in the ink of their latest postmark" {
  set_time_limit(10m)
  tab = open_game()
  wait_for_day(tab, 400)
  look(tab)
  plain = sky_near(tab, route_of(170, 5_500_000).position(day_of(tab)))
  expect plain.b > 90 and plain.b > plain.r + 40
  stamped = sky_near(tab, route_of(137, 6_000_000).position(day_of(tab)))
  expect stamped.r > 90 and stamped.r > stamped.b + 30

  // One of the cards that's drawn as an envelope is far brighter than a speck, and is cream.
  sheet = Throw.first(:despina, 10_000).route_of(scout_index(1, 10_000))
  paper = sky_near(tab, sheet.position(day_of(tab) + 0.5))
  expect paper.r > paper.b > 130
}

test "cards that crash into Jupiter leave red embers beside it" {
  set_time_limit(10m)
  tab = open_game()
  circle(tab, [vec2(0.69, 0.04), vec2(0.71, 0.04), vec2(0.71, 0.07), vec2(0.69, 0.07)])
  tab.pointer_up()
  wait(1s)
  while counts(tab)[2] == 0 { wait(250ms) }
  tab.press("p")
  look(tab)

  center = label_of(tab, :jupiter)
  edge = pixel_of(tab, Planet.jupiter.position(day_of(tab) + 0.5) + vec2(0.088, 0))
  rim = List.filled_by(
    126,
    k => sky_pixel(tab, center + direction(F32(k) / 20) * (edge - center).length()),
  )
  expect rim.any(it => it.r > 180 and it.r > it.g + 70)
}

// ## The camera

test "dragging the sky takes the camera, until it's told to follow the cards again" {
  set_time_limit(10m)
  tab = open_game()
  wait(2s)
  expect not tab.is_visible("Follow the cards")
  before = label_of(tab, :earth)
  tab.point_at(css("#sky"), 200.0, 300.0)
  tab.pointer_down()
  tab.point_at(css("#sky"), 260.0, 280.0)
  tab.pointer_up()
  expect (label_of(tab, :earth) - before - vec2(60, -20)).length() < 1
  tab.click("Follow the cards")
  expect not tab.is_visible("Follow the cards")
}

test "the keyboard can move the sky" {
  set_time_limit(10m)
  tab = open_game("/?cards=1000")
  wait(500ms)
  expect tab_to(tab, css("#sky"))
  (before, sky) = (label_of(tab, :earth), tab.bounding_box(css("#sky")))
  for key in ["left", "down"] { tab.press(key) }
  moved = vec2(F32(sky.width), F32(-sky.height)) / 10
  expect (label_of(tab, :earth) - before - moved).length() < 1
  expect tab.is_visible("Follow the cards")
}
