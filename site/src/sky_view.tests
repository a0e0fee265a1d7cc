import random
import test_tabs { BoundingBox, BrowserTab, css, open_blank_tab, wait }
import ./player { counts, covers_a_control, open_game }

with test_tabs

fn is_inside(part: BoundingBox, whole: BoundingBox) -> Bool {
  whole.x <= part.x
    and part.x + part.width <= whole.x + whole.width
    and whole.y <= part.y
    and part.y + part.height <= whole.y + whole.height
}

// What would get in her way in a window of this size.
fn faults_at(tab: BrowserTab, width: Int, height: Int) -> List<Text> {
  tab.resize(width, height)
  sky = tab.bounding_box(css(".sky"))
  var faults = List<Text>()
  if tab.bounding_box(css(".bar")).width < 200.0 { faults.push("the bar is short") }
  if not tab.bounding_boxes(css(".sky button, .bar, .handle, .cake"))
      .all(it => is_inside(it, sky)) {
    faults.push("a control is cut off")
  }

  if covers_a_control(tab, css(".sky button, .desk button")) {
    faults.push("a button covers a control")
  }

  if tab.overflows_horizontally(css("html, .desk, .ways")) { faults.push("it scrolls") }
  faults.map(fault => "at {width} by {height}, {fault}")
}

// Every few widths are tried at the least height and at a drawn one.
test "in a window of any size, the bar is long enough and no control is in another's way" {
  set_time_limit(30m)
  (has_touch, end) = each((true, "Home"), (false, "End"))
  tab = open_blank_tab()
  if has_touch { tab.add_touch_screen() }
  tab.visit("/?cards=1000")
  tab.press_in(css(".bar"), end)
  tab.click("Zoom in")
  tab.store_file("album/damaged", "nonsense".bytes)
  wait(1s)
  expect tab.is_visible("Follow the cards") and tab.count(css(".alert, .toast")) == 2

  var rng = random.new(1), faults = List<Text>()
  for width in 320..=1400 by 8 {
    least = if width < 568 { 568 } else { 320 }
    for (wider, taller) in [(0, 0), (1, rng.below(900))] {
      faults += faults_at(tab, width + wider, least + taller)

      // There's a notice of the missing GPU, and another of the damaged album.
      notices = tab.bounding_boxes(css(".alert, .toast"))
      controls = tab.bounding_boxes(css(".sky button, .bar, .cake"))
      if notices.any(notice => controls.any(it => it.overlaps(notice))) {
        faults.push("at {width + wider} by {least + taller}, a notice covers a control")
      }
    }
  }

  expect faults == []
}

test "the narrowest desks have room for a full batch's counts" {
  set_time_limit(30m)
  tab = open_game("/", has_touch: true)
  tab.press("p")
  sizes = [(320, 568), (344, 700), (369, 700), (568, 320), (640, 360), (667, 375)]
  for key in ["Home", "End"] {
    tab.press_in(css(".bar"), key)
    wait(500ms)
    expect counts(tab).sum() == 100_000
    expect sizes.flat_map(((width, height)) => faults_at(tab, width, height)) == []
  }
}
