import shading { Vec2, vec2 }
import test_tabs { BrowserTab, TestColor, css, open_blank_tab, open_tab, wait }
import time { Date }
import ./planets { Planet }
import ./words

with test_tabs

// Drawing in software is slow, so there are few frames, and they're only drawn by `look`.
fn open_game() -> BrowserTab {
  tab = open_blank_tab()
  tab.add_gpu()
  tab.resize(1100, 720)
  tab.set_frame_rate(4)
  tab.visit("/")
  tab.set_gpu_drawing(false)
  tab
}

fn look(tab: BrowserTab) {
  tab.set_gpu_drawing(true)
  wait(500ms)
  tab.set_gpu_drawing(false)
}

// The day that the page says it is.
fn day_of(tab: BrowserTab) -> F64 {
  date = Date.parse(tab.attribute(css("time"), "datetime") else "") else panic("there's no date")
  F64(time.days_between(words.day_zero, date))
}

fn sky_at(tab: BrowserTab, point: Vec2) -> TestColor {
  tab.color_at(css("#sky"), F64(point.x), F64(point.y))
}

test "a browser with no GPU is told so" {
  expect open_tab("/").is_visible("This page needs a browser that has WebGPU.")
}

test "the Sun and the planets are drawn in their places" {
  set_time_limit(2m)
  tab = open_game()
  look(tab)
  (middle, scale) = (vec2(550, 360), F32(360) / 7)
  expect sky_at(tab, middle).r == 255
  neptune = sky_at(tab, middle + Planet.neptune.position(day_of(tab)) * scale)
  expect neptune.b > 150 and neptune.r < 110
  jupiter = sky_at(tab, middle + Planet.jupiter.position(day_of(tab)) * scale)
  expect jupiter.r > 140 and jupiter.r > jupiter.b + 25
  expect sky_at(tab, middle + vec2(3, 0) * scale).b < 60
}
