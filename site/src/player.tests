// Steps and questions that the page's tests share.
import colors
import shading { Rgb, Vec2, vec2 }
import test_tabs { BrowserTab, TestColor, css, open_blank_tab, wait }
import time { Date }
import ./errand { Errand }
import ./launch { Launch }
import ./planets { Planet }
import ./reports { initials_of, party_taps }
import ./route { Route }
import ./words

// Drawing in software is slow, so there are few frames, and they're only drawn by `look`.
pub fn open_game(address: Str = "/?cards=10000", has_touch: Bool = false) -> BrowserTab {
  tab = open_blank_tab()
  tab.add_gpu()
  if has_touch { tab.add_touch_screen() }
  tab.resize(1100, 720)
  tab.set_frame_rate(4)
  tab.visit(address)
  tab.set_gpu_drawing(false)
  tab
}

pub fn look(tab: BrowserTab) {
  tab.set_gpu_drawing(true)
  wait(500ms)
  tab.set_gpu_drawing(false)
}

// The day that the page says it is.
pub fn day_of(tab: BrowserTab) -> F64 {
  date = Date.parse(tab.attribute(css("time"), "datetime") else "") else panic("there's no date")
  F64(time.days_between(words.day_zero, date))
}

pub fn wait_for_day(tab: BrowserTab, day: Int) {
  while day_of(tab) < F64(day) { wait(250ms) }
}

// Lets the flight go on to just this date, and pauses there until the GPU has answered.
pub fn pause_on(tab: BrowserTab, date: Date) {
  day = F64(time.days_between(words.day_zero, date))
  if is_paused(tab) { tab.press("p") }
  while day_of(tab) < day - 45.0 { wait(250ms) }

  // Now no frame takes as much as a day.
  tab.set_frame_rate(100)
  while day_of(tab) < day { wait(10ms) }
  tab.press("p")
  tab.set_frame_rate(4)
  wait(1s)
  expect day_of(tab) == day
}

// The followed card's envelope, from top to bottom.
pub fn envelope_of(tab: BrowserTab) -> List<Text> { tab.texts(css(".envelope p, .envelope li")) }

// The pixel that a planet's label hangs from.
pub fn label_of(tab: BrowserTab, planet: Planet) -> Vec2 {
  box = tab.bounding_box(css(".label.{planet.name}"))
  vec2(F32(box.x + box.width / 2.0), F32(box.y))
}

pub fn sky_pixel(tab: BrowserTab, pixel: Vec2) -> TestColor {
  tab.color_at(css("#sky"), F64(pixel.x), F64(pixel.y))
}

// The pixel that shows a place in the solar system. Two planets' labels give the camera away.
pub fn pixel_of(tab: BrowserTab, at: Vec2) -> Vec2 {
  noon = day_of(tab) + 0.5
  (jupiter, neptune) = (Planet.jupiter.position(noon), Planet.neptune.position(noon))
  scale =
    (label_of(tab, :jupiter) - label_of(tab, :neptune)).length() / (jupiter - neptune).length()
  label_of(tab, :jupiter) + (at - jupiter) * scale
}

pub fn brightness(color: TestColor) -> Int { color.r + color.g + color.b }

// The colors of a square of five pixels by five, which are this far apart.
pub fn colors_around(tab: BrowserTab, pixel: Vec2, spacing: F32) -> List<TestColor> {
  List.filled_by(25, k => sky_pixel(tab, pixel + vec2(F32(k % 5 - 2), F32(k / 5 - 2)) * spacing))
}

// The brightest color within two pixels of a place, since a card or a line is only one wide.
pub fn sky_near(tab: BrowserTab, at: Vec2) -> TestColor {
  colors_around(tab, pixel_of(tab, at), 1).max_by(brightness) else panic("there are no colors")
}

pub fn route_of(day: i32, speed: i32) -> Route {
  Route.new(Launch { time: day * 86_400, speed }, :despina, Errand.despina.skies())
}

// The cards that are flying, delivered, crashed and lost, as the page shows them.
pub fn counts(tab: BrowserTab) -> List<Int> {
  tab.texts(css(".counts dd")).filter_map(text => text.replace(",", "").to_int())
}

// A place on the chart runs from (0, 0) to (1, 1).
pub fn chart_at(tab: BrowserTab, place: Vec2) -> TestColor {
  box = tab.bounding_box(css("#chart"))
  tab.color_at(css("#chart"), F64(place.x) * box.width, F64(place.y) * box.height)
}

pub fn point_on_chart(tab: BrowserTab, place: Vec2) {
  box = tab.bounding_box(css("#chart"))
  tab.point_at(css("#chart"), F64(place.x) * box.width, F64(place.y) * box.height)
}

// The place on the chart that the small ring marks.
pub fn ring_of(tab: BrowserTab) -> Vec2 {
  (ring, plot) = (tab.bounding_box(css(".pin")), tab.bounding_box(css("#chart")))
  vec2(
    F32((ring.x + ring.width / 2.0 - plot.x) / plot.width),
    F32((ring.y + ring.height / 2.0 - plot.y) / plot.height),
  )
}

// Returns false if the Tab key never gets there.
pub fn tab_to(tab: BrowserTab, target: Str) -> Bool {
  for _ in 0..20 {
    tab.press("tab")
    if tab.is_focused(target) { return true }
  }

  false
}

// Draws through these places on the chart, and leaves the pointer down.
pub fn circle(tab: BrowserTab, places: [Vec2]) {
  point_on_chart(tab, places[0])
  tab.pointer_down()
  for place in places[1..] { point_on_chart(tab, place) }
}

// Taps each of these places, and lets the chart zoom in on it.
pub fn narrow_by_taps(tab: BrowserTab, places: [Vec2]) {
  for place in places {
    circle(tab, [place])
    tab.pointer_up()
    wait(2s)
  }
}

// The party throw, paused long before the birthday.
pub fn make_party_throw(tab: BrowserTab) {
  narrow_by_taps(tab, party_taps)
  tab.press("p")
}

pub fn heading(tab: BrowserTab) -> Text { tab.texts(css(".desk hgroup"))[0] }

pub fn is_paused(tab: BrowserTab) -> Bool { tab.attribute("Pause", "aria-pressed") == "true" }
pub fn is_hurried(tab: BrowserTab) -> Bool { tab.attribute("Hurry", "aria-pressed") == "true" }

// The color of a swatch in the chart's key.
pub fn swatch(tab: BrowserTab, target: Str) -> TestColor {
  style = tab.attribute(target, "style") else panic("the swatch has no style")
  color = colors.parse(style.replace("background-color:", "").replace(";", "").trim())
    else panic("the swatch has no color")
  TestColor { r: color.red(), g: color.green(), b: color.blue(), a: color.alpha() }
}

// The color that the key's run has over the middle of one of its labels.
pub fn swatch_over(tab: BrowserTab, label: Str) -> TestColor {
  box = tab.bounding_box(css(".timings span", text: label))
  before = tab.bounding_boxes(css(".run i")).count(it => it.x <= box.x + box.width / 2.0)
  swatch(tab, css(".run i:nth-child({before})"))
}

pub fn is_shown_as(color: Rgb, seen: TestColor, within: F32) -> Bool {
  levels = color.to_srgb() * 255
  [levels.r - F32(seen.r), levels.g - F32(seen.g), levels.b - F32(seen.b)].all(
    gap => gap.abs() < within
  )
}

// A row of the list. `way` has its planets' initials, as in "E J Me", or else is "waiting".
pub data Listed { way: Text, cards: Int, delivered: Int }

pub fn list_of(tab: BrowserTab) -> List<Listed> {
  cells = tab.texts(css(".ways tbody td"))
  List.filled_by(cells.size / 3, k => Listed {
    way: way_of(cells[3 * k]),
    cards: number_in(cells[3 * k + 1]),
    delivered: number_in(cells[3 * k + 2]),
  })
}

fn way_of(label: Str) -> Text {
  if label == "Waiting on the launcher" { return "waiting" }
  initials_of(label.split_text(", ").list())
}

fn number_in(text: Str) -> Int {
  text.replace(",", "").to_int() else panic("{text} isn't a number")
}

// A GPU may round differently, which moves a few cards from one row to another.
pub fn Listed.is_about(self, way: Str, cards: Int, delivered: Int = 0, within: Int = 3) -> Bool {
  @way == way
    and (@cards - cards).abs() <= within
    and (@delivered == 0) == (delivered == 0)
    and (@delivered - delivered).abs() <= within
}

// Hurries to the end of the flight, and waits for its last counts.
pub fn finish_flight(tab: BrowserTab, errand: Errand = :despina) {
  tab.press("h")
  wait_for_day(tab, errand.last_day())
  tab.press("h")
  wait(500ms)
}

// The album's entries, as in "Despina's E J N". It's left closed.
pub fn album_of(tab: BrowserTab) -> List<Text> {
  tab.press("a")
  found = Errand.all.flat_map(errand => {
    page = ".album section:nth-of-type({Int(errand) + 1})"
    List.filled_by(tab.count(css("{page} article")), k => {
      planets = tab.texts(css("{page} ul > :nth-child({k + 1}) strong"))
      "{tab.texts(css("{page} h3"))[0]}'s {way_of(planets.join(", "))}"
    })
  })

  tab.press("escape")
  found
}

// The rows that are marked as being in the album.
pub fn kept_rows(tab: BrowserTab) -> List<Text> {
  tab.texts(css(".ways tr:has(.kept) button")).map(label => way_of(label))
}

pub fn chosen_in(tab: BrowserTab) -> List<Text> { tab.texts(css(".ways [aria-pressed=true]")) }

// Whether any of these buttons overlaps another, or the bar, its handle or its cake.
pub fn covers_a_control(tab: BrowserTab, buttons: Str) -> Bool {
  var others = tab.bounding_boxes(css(".bar, .handle, .cake"))
  for button in tab.bounding_boxes(buttons) {
    if others.any(it => it.overlaps(button)) { return true }
    others.push(button)
  }

  false
}

// Presses the cake, for a flight that delivers.
pub fn go_to_birthday(tab: BrowserTab) {
  tab.click(css(".cake"))
  wait(500ms)
  expect counts(tab)[1] > 0
}
