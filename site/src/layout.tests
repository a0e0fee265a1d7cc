// What fits in windows of each size, as style.css lays them out.
import random
import shading { vec2 }
import test_tabs { BoundingBox, BrowserTab, css, open_blank_tab, open_tab, wait }
import ./player { counts, covers_a_control, finish_flight, narrow_by_taps, open_game }

with test_tabs

fn is_inside(part: BoundingBox, whole: BoundingBox) -> Bool {
  whole.x <= part.x
    and part.x + part.width <= whole.x + whole.width
    and whole.y <= part.y
    and part.y + part.height <= whole.y + whole.height
}

// What would get in her way in a window of this size.
fn faults_at(tab: BrowserTab, width: Int, height: Int) -> List<Text> {
  tab.resize(width, height)
  sky = tab.bounding_box(css(".sky"))
  var faults = List<Text>()
  if tab.bounding_box(css(".bar")).width < 200.0 { faults.push("the bar is short") }
  if not tab.bounding_boxes(css(".sky button, .bar, .handle, .cake"))
      .all(it => is_inside(it, sky)) {
    faults.push("a control is cut off")
  }

  if covers_a_control(tab, css(".sky button, .desk button")) {
    faults.push("a button covers a control")
  }

  if tab.overflows_horizontally(css("html, .desk, .ways")) { faults.push("it scrolls") }
  faults.map(fault => "at {width} by {height}, {fault}")
}

test "each of the windows that style.css names has the layout that it says" {
  tab = open_tab("/?cards=1000")
  for (width, height, wanted) in [
    (1100, 720, "tray under sky"),
    (1024, 768, ""),
    (844, 390, "own row"),
    (667, 375, "own row, small print"),
    (390, 800, "own row, desk under sky"),
    (360, 640, "own row, desk under sky, small print"),
  ] {
    tab.resize(width, height)
    [bar, pause, desk, tray, count] = [
      css(".bar"), "Pause", css(".desk"), css(".tray"), css(".lost dd"),
    ].map(it => tab.bounding_box(it)) else panic("there are five parts")
    traits = [
      ("tray under sky", tray.x < desk.x),
      ("own row", bar.y + bar.height <= pause.y),
      ("desk under sky", desk.y > 0.0),
      ("small print", count.height < 20.0),
    ]

    expect traits.filter(it => it.1).map(it => it.0).join(", ") == wanted
  }
}

// Every few widths are tried at the least height and at a drawn one.
test "in a window of any size, the bar is long enough and no control is in another's way" {
  set_time_limit(30m)
  (has_touch, end) = each((true, "Home"), (false, "End"))
  tab = open_blank_tab()
  if has_touch { tab.add_touch_screen() }
  tab.visit("/?cards=1000")
  tab.press_in(css(".bar"), end)
  tab.click("Zoom in")
  tab.store_file("album/damaged", "nonsense".bytes)
  wait(1s)
  expect tab.is_visible("Follow the cards") and tab.count(css(".alert, .toast")) == 2

  var rng = random.new(1), faults = List<Text>()
  for width in 320..=1400 by 8 {
    least = if width < 568 { 568 } else { 320 }
    for (wider, taller) in [(0, 0), (1, rng.below(900))] {
      faults += faults_at(tab, width + wider, least + taller)

      // There's a notice of the missing GPU, and another of the damaged album.
      notices = tab.bounding_boxes(css(".alert, .toast"))
      controls = tab.bounding_boxes(css(".sky button, .bar, .cake"))
      if notices.any(notice => controls.any(it => it.overlaps(notice))) {
        faults.push("at {width + wider} by {least + taller}, a notice covers a control")
      }
    }
  }

  expect faults == []
}

test "the narrowest desks have room for a full batch's counts" {
  set_time_limit(30m)
  tab = open_game("/", has_touch: true)
  tab.press("p")
  sizes = [(320, 568), (344, 700), (369, 700), (568, 320), (640, 360), (667, 375)]
  for key in ["Home", "End"] {
    tab.press_in(css(".bar"), key)
    wait(500ms)
    expect counts(tab).sum() == 100_000
    expect sizes.flat_map(((width, height)) => faults_at(tab, width, height)) == []
  }
}

test "on a phone, the sky and the whole chart are both in view" {
  tab = open_tab("/?cards=1000")
  tab.resize(390, 800)
  (sky, plot) = (tab.bounding_box(css("#sky")), tab.bounding_box(css("#chart")))
  expect sky.width == 390.0 and not sky.overlaps(plot) and plot.y + plot.height < 800.0
  expect not tab.overflows_horizontally(css(".desk"))
  key = tab.bounding_box(css("figcaption"))
  expect key.y + key.height < 800.0 and not tab.overflows_horizontally(css("html"))
}

// Whether all of it is in a window of this size.
fn is_in_view(tab: BrowserTab, target: Str, width: Int, height: Int) -> Bool {
  box = tab.bounding_box(target)
  box.x >= 0.0
    and box.x + box.width <= F64(width)
    and box.y >= 0.0
    and box.y + box.height <= F64(height)
}

fn expect_room(tab: BrowserTab) {
  parts = [css("#sky"), css(".chart"), css(".ways"), css(".advice"), css(".envelope")]
  for (width, height) in [(1280, 760), (1100, 720)] {
    tab.resize(width, height)
    for k, part in parts {
      expect is_in_view(tab, part, width, height)
      expect parts[..k].all(other => not tab.bounding_box(other).overlaps(tab.bounding_box(part)))
    }

    (list, fifth) = (tab.bounding_box(css(".ways")), tab.bounding_boxes(css(".ways tbody tr"))[4])
    expect fifth.y + fifth.height <= list.y + list.height
  }

  // On a phone, the desk scrolls down to them.
  tab.resize(390, 800)
  for part in ["html", ".desk", ".ways"] { expect not tab.overflows_horizontally(css(part)) }
  tab.scroll_by(css(".counts"), 0.0, 2000.0)
  expect is_in_view(tab, css(".ways"), 390, 800) and is_in_view(tab, css(".envelope"), 390, 800)
}

test "the chart, the first rows and the whole envelope are in view together" {
  set_time_limit(30m)
  tab = open_game()
  finish_flight(tab)
  expect tab.count(css(".envelope li")) == 5
  expect_room(tab)
}

test "there's room for an envelope with six postmarks too" {
  set_time_limit(30m)
  tab = open_game("/?cards=5000")
  for _ in 0..4 { tab.click("Next birthday") }
  narrow_by_taps(tab, [vec2(0.77875, 0.042), vec2(0.5, 0.33)])
  finish_flight(tab, :thalassa)
  longest = tab.texts(css(".ways button")).max_by(label => label.split(',').list().size)
  tab.click(longest else panic("the list is empty"))
  tab.scroll_by(css(".ways"), 0.0, -2000.0)
  wait(750ms)
  expect tab.count(css(".envelope li")) == 6
  expect_room(tab)
}
