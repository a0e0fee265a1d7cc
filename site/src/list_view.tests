import test_tabs { BrowserTab, css, role, wait }
import time { Date }
import ./player {
  Listed, counts, finish_flight, list_of, open_game, pause_on, tab_to, wait_for_day,
}

with test_tabs

test "Despina's first batch is listed by the ways that its cards went" {
  set_time_limit(15m)
  tab = open_game("/")
  tab.click("Postmaster aims")
  pause_on(tab, Date { year: 2027, month: 5, day: 7 })
  expect tab.texts(css(".ways tbody tr")) == ["Waiting on the launcher 50,000 0", "Earth 50,000 0"]
  expect counts(tab) == [100_000, 0, 0, 0]

  finish_flight(tab)
  rows = list_of(tab)
  expect rows.size == 24 and rows.sum(row => row.cards) == 100_000
  expect rows.all(row => row.delivered == 0 and row.way != "waiting")
  for k, (way, cards) in [
    ("E J N", 148), ("E J S U N", 83), ("E J S N", 35), ("E", 54_357), ("E J", 38_531),
  ] {
    expect rows[k].is_about(way, cards)
  }

  for (way, cards) in [("E E", 687), ("E J V Me", 19), ("E J Me V", 5)] {
    expect rows.count(row => row.is_about(way, cards)) == 1
  }
}

test "the rows total the batch at every frame, and none is left over from the last throw" {
  set_time_limit(10m)
  tab = open_game("/?cards=1000")
  wait(500ms)
  while counts(tab)[0] > 0 {
    expect list_of(tab).sum(row => row.cards) == 1000
    wait(250ms)
  }

  expect list_of(tab).size > 5
  tab.click("Throw again")
  expect tab.texts(css(".ways tbody tr")) == ["Waiting on the launcher 1,000 0"]
}

// Whether all of it is in a window of this size.
fn is_in_view(tab: BrowserTab, target: Str, width: Int, height: Int) -> Bool {
  box = tab.bounding_box(target)
  box.x >= 0.0
    and box.x + box.width <= F64(width)
    and box.y >= 0.0
    and box.y + box.height <= F64(height)
}

test "the chart, the first rows and the whole envelope are in view together" {
  set_time_limit(10m)
  tab = open_game()
  finish_flight(tab)
  expect tab.count(css(".postcard li")) == 5
  parts = [css("#sky"), css(".chart"), css(".ways"), css(".advice"), css(".postcard")]
  for (width, height) in [(1280, 760), (1100, 720)] {
    tab.resize(width, height)
    for k, part in parts {
      expect is_in_view(tab, part, width, height)
      expect parts[..k].all(other => not tab.bounding_box(other).overlaps(tab.bounding_box(part)))
    }

    (list, fifth) = (tab.bounding_box(css(".ways")), tab.bounding_boxes(css(".ways tbody tr"))[4])
    expect fifth.y + fifth.height <= list.y + list.height
  }

  // On a phone, the desk scrolls down to them.
  tab.resize(390, 800)
  for part in ["html", ".desk", ".ways"] { expect not tab.overflows_horizontally(css(part)) }
  tab.scroll_by(css(".counts"), 0.0, 2000.0)
  expect is_in_view(tab, css(".ways"), 390, 800) and is_in_view(tab, css(".postcard"), 390, 800)
}

fn chosen_in(tab: BrowserTab) -> List<Text> { tab.texts(css(".ways [aria-pressed=true]")) }

test "a row is chosen by pointer, finger or keyboard, until she lets go or calls the postmaster" {
  set_time_limit(10m)
  tab = open_game("/?cards=1000")
  wait(1s)
  expect tab.is_visible("Waiting on the launcher") and tab.texts(css(".ways button")) == ["Earth"]
  finish_flight(tab)
  before = (counts(tab), list_of(tab))

  // Anywhere in a row will do, such as on its last number.
  first = tab.texts(css(".ways button"))[0]
  tab.point_at(css(".ways tbody tr:first-child"), 340.0, 12.0)
  tab.pointer_down()
  tab.pointer_up()
  expect chosen_in(tab) == [first] and not tab.is_checked("Postmaster aims")
  tab.tap(role(:button, "Earth, Jupiter"))
  wait(750ms)
  expect chosen_in(tab) == ["Earth, Jupiter"] and (counts(tab), list_of(tab)) == before
  expect tab.texts(css(".postcard strong")) == ["Earth", "Jupiter"]
  expect tab.has_text(css(".advice"), "marks the nearest that went your way.")
  tab.press("space")
  expect chosen_in(tab).is_empty() and not tab.is_checked("Postmaster aims")

  for ender in ["Postmaster aims", "Next birthday"] {
    tab.focus("Next birthday")
    expect tab_to(tab, role(:button, "Earth"))
    tab.press("enter")
    expect chosen_in(tab) == ["Earth"]
    tab.click(ender)
    expect chosen_in(tab).is_empty()
  }
}

test "a row keeps the focus as it moves up or down, and a chosen one through a new throw" {
  set_time_limit(10m)
  tab = open_game()
  tab.click("Postmaster aims")
  for (label, day) in [("Earth", 150), ("Earth, Jupiter, Saturn", 520)] {
    tab.click("Throw again")
    wait_for_day(tab, day)
    tab.focus(role(:button, label))
    var places = Set<Int?>()
    while counts(tab)[0] > 0 {
      wait(500ms)
      expect tab.is_focused(role(:button, label))
      places.add(tab.texts(css(".ways button")).find(label))
    }

    expect places.size > 2
  }

  tab.press("enter")
  tab.press("r")
  wait(1s)
  expect tab.is_focused(role(:button, "Earth, Jupiter, Saturn"))
  expect list_of(tab).last() == Listed { way: "E J S", cards: 0, delivered: 0 }
}
