import shading { Vec2, vec2 }
import test_tabs { BrowserTab, TestColor, css, open_blank_tab, open_tab, wait }
import time { Date }
import ./errand { Errand }
import ./launch { Launch }
import ./planets { Planet }
import ./route { Route }
import ./words

with test_tabs

// Drawing in software is slow, so there are few frames, and they're only drawn by `look`.
fn open_game() -> BrowserTab {
  tab = open_blank_tab()
  tab.add_gpu()
  tab.resize(1100, 720)
  tab.set_frame_rate(4)
  tab.visit("/?cards=10000")
  tab.set_gpu_drawing(false)
  tab
}

fn look(tab: BrowserTab) {
  tab.set_gpu_drawing(true)
  wait(500ms)
  tab.set_gpu_drawing(false)
}

// The day that the page says it is.
fn day_of(tab: BrowserTab) -> F64 {
  date = Date.parse(tab.attribute(css("time"), "datetime") else "") else panic("there's no date")
  F64(time.days_between(words.day_zero, date))
}

fn sky_at(tab: BrowserTab, point: Vec2) -> TestColor {
  tab.color_at(css("#sky"), F64(point.x), F64(point.y))
}

test "a browser with no GPU is told so" {
  expect open_tab("/").is_visible("This page needs a browser that has WebGPU.")
}

test "the Sun and the planets are drawn in their places" {
  set_time_limit(2m)
  tab = open_game()
  look(tab)
  (middle, scale) = (vec2(550, 360), F32(360) / 7)
  expect sky_at(tab, middle).r == 255
  neptune = sky_at(tab, middle + Planet.neptune.position(day_of(tab)) * scale)
  expect neptune.b > 150 and neptune.r < 110
  jupiter = sky_at(tab, middle + Planet.jupiter.position(day_of(tab)) * scale)
  expect jupiter.r > 140 and jupiter.r > jupiter.b + 25
  expect sky_at(tab, middle + vec2(3, 0) * scale).b < 60
}

fn route_of(day: i32, speed: i32) -> Route {
  Route.new(Launch { time: day * 86_400, speed }, :despina, Errand.despina.skies())
}

test "cards are drawn where gravity takes them, in the ink of their latest postmark" {
  set_time_limit(2m)
  tab = open_game()
  while day_of(tab) < 400.0 { wait(250ms) }
  look(tab)
  (middle, scale) = (vec2(550, 360), F32(360) / 7)
  plain = sky_at(tab, middle + route_of(170, 5_500_000).position(day_of(tab)) * scale)
  expect plain.b > 90 and plain.b > plain.r + 40
  stamped = sky_at(tab, middle + route_of(137, 6_000_000).position(day_of(tab)) * scale)
  expect stamped.r > 90 and stamped.r > stamped.b + 30
}
