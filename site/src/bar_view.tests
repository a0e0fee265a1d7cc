import shading { vec2 }
import test_tabs { BrowserTab, css, open_tab, wait }
import ./errand { Errand }
import ./planets { Planet }
import ./player {
  album_of, chosen_in, counts, covers_a_control, day_of, envelope_of, finish_flight, heading,
  is_hurried, is_paused, list_of, look, make_party_throw, open_game, sky_near, tab_to,
}

with test_tabs

fn date_in(tab: BrowserTab) -> Text { tab.attribute(css("time"), "datetime") else "" }

// The place in the bar that's this share of the way along its line, and this many pixels below it.
fn place_on_bar(tab: BrowserTab, share: F64, below: F64) -> (F64, F64) {
  (strip, line) = (tab.bounding_box(css(".bar")), tab.bounding_box(css(".bar .line")))
  (line.x - strip.x + line.width * share, line.y - strip.y + line.height / 2.0 + below)
}

fn point_on_bar(tab: BrowserTab, share: F64, below: F64 = 0.0) {
  (x, y) = place_on_bar(tab, share, below)
  tab.point_at(css(".bar"), x, y)
}

fn touch_bar(tab: BrowserTab, share: F64, below: F64 = 0.0, finger: Int = 1) {
  (x, y) = place_on_bar(tab, share, below)
  tab.finger_down(css(".bar"), x, y, finger: finger)
}

fn press_bar(tab: BrowserTab, share: F64) {
  point_on_bar(tab, share)
  tab.pointer_down()
  tab.pointer_up()
}

// A GPU may round differently, which moves a few cards from one count to another.
fn has_counts(tab: BrowserTab, wanted: [Int]) -> Bool {
  shown = counts(tab)
  shown.size == 4 and [0, 1, 2, 3].all(k => (shown[k] - wanted[k]).abs() <= 3)
}

test "a press on the bar goes to that date, the keys go on from there, and it stays paused" {
  set_time_limit(30m)
  tab = open_game("/")
  tab.click("Postmaster aims")
  tab.click("Pause")
  press_bar(tab, 0.5)
  wait(1s)
  expect date_in(tab) == "2028-08-10" and is_paused(tab) and has_counts(tab, [84_289, 0, 15_711, 0])
  [earth, jupiter, both, saturn] = list_of(tab) else panic("there aren't four rows")
  expect earth.is_about("E", 61_434) and jupiter.is_about("E J", 37_558)
  expect both.is_about("E J S", 921) and saturn.is_about("E S", 87)

  expect tab.is_focused(css(".bar"))
  tab.press("right")
  wait(500ms)
  expect date_in(tab) == "2028-08-11" and (counts(tab)[2] - 15_735).abs() <= 3
  expect not tab.is_visible("Follow the cards")
  tab.press("PageUp")
  wait(500ms)
  expect date_in(tab) == "2028-09-10" and (counts(tab)[2] - 16_406).abs() <= 3
  expect list_of(tab).any(row => row.is_about("E J S", 1277))

  for key in ["End", "right", "PageUp"] {
    tab.press(key)
    wait(500ms)
    expect date_in(tab) == "2030-01-12" and has_counts(tab, [0, 0, 20_414, 79_586])
    expect list_of(tab).size == 24 and list_of(tab)[0].is_about("E J N", 148) and is_paused(tab)
  }
}

test "the keys go back too, a screen reader hears the date, and How to play tells of the bar" {
  tab = open_tab("/?cards=1000")
  expect tab_to(tab, css("[role=slider]")) and tab.name_of(css(".bar")) == "Date"
  for (key, date) in [
    ("End", "12 Jan 2030"), ("PageDown", "13 Dec 2029"), ("left", "12 Dec 2029"),
    ("alt+right", "12 Dec 2029"), ("Home", "9 Mar 2027"), ("left", "9 Mar 2027"),
    ("right", "10 Mar 2027"), ("PageDown", "9 Mar 2027"),
  ] {
    tab.press(key)
    expect tab.attribute(css(".bar"), "aria-valuetext") == date and tab.texts(css("time")) == [date]
  }

  tab.press("PageUp")
  values = ["min", "now", "max"].map(it => tab.attribute(css(".bar"), "aria-value{it}") else "")
  expect values == ["67", "97", "1107"]
  tab.press("?")
  expect tab.has_text(css("dialog"), "Press or drag the bar under the sky")
}

test "End leaves the postmaster on, and after his usual wait he circles the best card" {
  set_time_limit(30m)
  tab = open_game("/")
  expect tab_to(tab, css(".bar"))
  tab.press("End")
  wait(4500ms)
  expect tab.is_checked("Postmaster aims") and tab.count(css(".plot polyline")) == 0
  wait(2250ms)
  expect tab.bounding_box(css(".plot polyline")).overlaps(tab.bounding_box(css(".pin")))
  expect heading(tab).contains("Throw 1")
  wait(1s)
  expect heading(tab).contains("Throw 2") and tab.is_checked("Postmaster aims")
}

test "the date stays where she holds it, and follows a drag off the bar as far as either end" {
  set_time_limit(30m)
  tab = open_game("/")
  tab.click("Postmaster aims")
  wait(1s)
  point_on_bar(tab, 0.5)
  tab.pointer_down()
  wait(3s)
  expect date_in(tab) == "2028-08-10" and not is_paused(tab)
  for (share, date) in [(0.75, "2029-04-27"), (1.2, "2030-01-12"), (-0.2, "2027-03-09")] {
    point_on_bar(tab, share, below: -100.0)
    wait(500ms)
    expect date_in(tab) == date and not tab.is_visible("Follow the cards")
    (handle, line) = (tab.bounding_box(css(".handle")), tab.bounding_box(css(".bar .line")))
    expect (handle.x + handle.width / 2.0 - line.x - line.width * share.clamp(0.0, 1.0)).abs() < 1.0
  }

  expect counts(tab) == [100_000, 0, 0, 0]
  tab.pointer_up()
  point_on_bar(tab, 0.9)
  wait(1s)
  expect 90.0 < day_of(tab) < 160.0 and not tab.is_visible("Follow the cards")
}

test "on a phone, a tap just under the line goes there, and the flight goes on with her choice" {
  set_time_limit(30m)
  tab = open_game("/")
  tab.resize(390, 800)
  while tab.count(css(".ways button")) == 0 { wait(250ms) }
  tab.click(css(".ways button", text: "Earth"))
  strip = tab.bounding_box(css(".bar"))
  expect strip.height >= 24.0 and strip.width > 300.0
  expect not covers_a_control(tab, css(".sky button"))
  touch_bar(tab, 0.5, below: 10.0)
  tab.finger_up()
  expect date_in(tab) == "2028-08-10"
  wait(500ms)
  expect 600.0 < day_of(tab) < 640.0 and chosen_in(tab) == ["Earth"]
  finish_flight(tab)
  expect has_counts(tab, [0, 0, 20_414, 79_586]) and chosen_in(tab) == ["Earth"]
}

test "on small screens, a tap on the bar's middle or its cake goes to that date" {
  set_time_limit(30m)
  has_touch = each(true, false)
  tab = open_game(has_touch: has_touch)
  tab.press("p")
  for (width, height) in [
    (568, 320), (640, 360), (667, 375), (740, 360), (844, 390), (683, 650), (744, 1133),
    (820, 1180),
  ] {
    tab.resize(width, height)
    length = tab.bounding_box(css(".bar")).width
    expect length >= 200.0
    if has_touch { tab.tap(css(".bar")) } else { tab.click(css(".bar")) }
    expect (day_of(tab) - 587.0).abs() <= 1040.0 / length  // That's 10 Aug 2028.
    if has_touch { tab.tap(css(".cake")) } else { tab.click(css(".cake")) }
    expect date_in(tab) == "2029-09-14" and not tab.is_visible("Follow the cards")
    expect not covers_a_control(tab, css(".sky button"))
  }
}

fn has_hat(tab: BrowserTab) -> Bool {
  look(tab)
  above = vec2(0.5, -1.25) * Planet.neptune.radius
  sky_near(tab, Planet.neptune.position(day_of(tab) + 0.5) + above).r == 255
}

test "the cake goes to the birthday and its party, and going back takes the party away" {
  set_time_limit(60m)
  tab = open_game("/")
  make_party_throw(tab)
  tab.click(css(".cake"))
  wait(2s)
  expect date_in(tab) == "2029-09-14" and heading(tab).contains("Throw 3")
  expect (counts(tab)[1] - 155).abs() <= 10 and has_hat(tab)
  expect album_of(tab) == ["Despina's E J S N", "Despina's E J S U N"]

  press_bar(tab, 915.0 / 1040.0)
  expect date_in(tab) == "2029-09-09" and not tab.has_text(css(".advice"), "Despina writes")
  wait(1s)
  expect counts(tab)[1] == 0 and not has_hat(tab)
}

test "going back shows just what the page showed on that date before" {
  set_time_limit(30m)
  tab = open_game()
  tab.click("Pause")
  shares = [0.0, 0.05, 0.5, 0.9, 0.9999]
  seen = shares.map(share => shown_at(tab, share))
  for k in [3, 1, 2, 0, 4] { expect shown_at(tab, shares[k]) == seen[k] }
  expect Set.of(seen).size == 5
}

fn shown_at(tab: BrowserTab, share: F64) -> List<Text> {
  press_bar(tab, share)
  wait(1s)
  envelope_of(tab) + tab.texts(css("time, .counts dd, .ways td, .axis span, .advice"))
}

test "an unsteady press on the cake keeps to the birthday, and a drag from it follows her" {
  set_time_limit(10m)
  tab = open_game("/?cards=1000")
  tab.click("Next birthday")
  birthday = F64(Errand.galatea.birthday)
  tab.finger_down(css(".cake"), 5.0, 12.0)
  tab.finger_move(css(".cake"), 9.0, 14.0)
  wait(1s)
  expect day_of(tab) == birthday
  (x, y) = place_on_bar(tab, 0.5, -50.0)
  tab.finger_move(css(".bar"), x, y)
  expect day_of(tab) == birthday - 410.0
  tab.finger_move(css(".cake"), 5.0, 12.0)
  expect birthday - 30.0 < day_of(tab) < birthday
  tab.finger_up()

  tab.hover(css(".cake"))
  tab.pointer_down()
  expect day_of(tab) == birthday
  point_on_bar(tab, 0.5, below: -100.0)
  wait(1s)
  expect day_of(tab) == birthday - 410.0
  tab.pointer_up()

  // Under the cake, the line is like any other part of it.
  press_bar(tab, 943.0 / 1060.0)
  expect day_of(tab) == birthday + 3.0
}

test "a second finger can't take the bar, and the days go on however the first one leaves it" {
  set_time_limit(10m)
  tab = open_game("/?cards=1000")
  tab.press("h")
  touch_bar(tab, 0.5)
  touch_bar(tab, 0.2, finger: 2)
  tab.finger_up(finger: 2)
  wait(1s)
  expect date_in(tab) == "2028-08-10"
  tab.cancel_touch()
  wait(500ms)
  expect day_of(tab) > 587.0 + 150.0 and is_hurried(tab)

  // A dialog makes the rest of the page deaf.
  point_on_bar(tab, 0.5)
  tab.pointer_down()
  tab.press("?")
  tab.point_at(css("dialog"), 50.0, 50.0)
  tab.pointer_up()
  tab.press("escape")
  day = day_of(tab)
  wait(500ms)
  expect day_of(tab) > day
}
