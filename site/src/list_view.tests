import shading { Vec2, vec2 }
import test_tabs { BrowserTab, TestColor, css, role, wait }
import time { Date }
import ./director { scout_index }
import ./envelope { Day, Fate }
import ./launch { Launch }
import ./reports { flown_alone, way }
import ./throw { Throw }
import ./player {
  Listed, album_of, brightness, chart_at, chosen_in, counts, day_of, envelope_of, finish_flight,
  heading, kept_rows, list_of, look, make_party_throw, open_game, pause_on, point_on_chart,
  route_of, sky_near, tab_to, wait_for_day,
}

with test_tabs

// These follow one another, since a full batch takes so long to fly.
test "Despina's first batch is listed by the ways that its cards went, and one of them is pursued" {
  set_time_limit(100m)
  tab = open_game("/")
  tab.click("Postmaster aims")
  pause_on(tab, Date { year: 2027, month: 5, day: 7 })
  expect tab.texts(css(".ways tbody tr")) == ["Waiting on the launcher 50,000 0", "Earth 50,000 0"]
  expect counts(tab) == [100_000, 0, 0, 0]

  finish_flight(tab)
  rows = list_of(tab)
  expect rows.size == 24 and rows.sum(row => row.cards) == 100_000
  expect rows.all(row => row.delivered == 0 and row.way != "waiting")
  for k, (initials, cards) in [
    ("E J N", 148), ("E J S U N", 83), ("E J S N", 35), ("E", 54_357), ("E J", 38_531),
  ] {
    expect rows[k].is_about(initials, cards)
  }

  for (initials, cards) in [("E E", 687), ("E J V Me", 19), ("E J Me V", 5)] {
    expect rows.count(row => row.is_about(initials, cards)) == 1
  }

  choose_by_way_of_saturn(tab)
  throw_again_with_the_choice(tab)
  circle_the_chosen_card(tab)
}

const by_saturn = "Earth, Jupiter, Saturn, Neptune"

fn is_gray(color: TestColor) -> Bool { color.r == color.g == color.b and color.b < 40 }

fn choose_by_way_of_saturn(tab: BrowserTab) {
  (rows, ended) = (list_of(tab), counts(tab))
  expect ended[..2] == [0, 0] and (ended[2] - 20_414).abs() <= 3 and ended.sum() == 100_000
  expect not tab.is_visible("the rest are dimmed")
  tab.click(by_saturn)
  wait(250ms)
  look(tab)
  expect counts(tab) == ended and list_of(tab) == rows and tab.is_visible("the rest are dimmed")
  expect envelope_of(tab)[0] == "Thrown 12 May, 08:24, at 5.5000 km/s"
  expect envelope_of(tab).last() == "Crashed into Neptune, 19 days early."

  // All 35 are in this stretch of the batch, among those that reach Neptune by other ways.
  throw = Throw.first(:despina, 100_000)
  near = List.filled_by(12_000, k => 47_000 + k).filter(k => throw.place_of(k).y > 0.55)
  ways = near.map(k => Itinerary.of(throw.route_of(k).card.envelope.postmarks()))
  var lit = List<Vec2>(), others = List<Vec2>()
  for k, index in near {
    if ways[k] == way("E J S N") { lit.push(throw.place_of(index)) }
    if ways[k] == way("E J N") { others.push(throw.place_of(index)) }
  }

  expect lit.size == 35 and lit.all(place => brightness(chart_at(tab, place)) > 150)
  others.retain(place => lit.all(it => (it - place).length() > 0.01))
  expect others.size > 20 and others.all(place => is_gray(chart_at(tab, place)))

  point_on_chart(tab, vec2(0.7, 0.05))
  wait(750ms)
  expect is_gray(chart_at(tab, vec2(0.7, 0.05)))
  expect envelope_of(tab).last() == "Crashed into Jupiter."
}

fn throw_again_with_the_choice(tab: BrowserTab) {
  tab.click("Throw again")
  tab.press("h")
  wait_for_day(tab, 600)
  tab.press("h")
  pause_on(tab, Date { year: 2029, month: 1, day: 1 })
  look(tab)
  rows = list_of(tab)
  expect chosen_in(tab) == [by_saturn]
    and rows.has(Listed { way: "E J S N", cards: 0, delivered: 0 })
  expect rows.any(row => row.is_about("E S", 476)) and rows.any(row => row.is_about("E J S U", 118))

  // A tile is only looked at if its neighbors are like it, since they share its pixel.
  throw = Throw.first(:despina, 100_000)
  var seen = Set<(Itinerary, Fate)>()
  for k in 300..99_700 by 97 {
    kinds = [0, -1, 1, -250, 250].map(step => kind_on(731, throw.spread.launches[k + step]))
    if kinds.any(it => it != kinds[0]) { continue }
    is_lit = kinds[0].1 == :flying and [way("E"), way("E J"), way("E J S")].has(kinds[0].0)
    expect is_gray(chart_at(tab, throw.place_of(k))) != is_lit
    seen.add(kinds[0])
  }

  expect ["E", "E J", "E J S", "E S"].all(it => seen.has((way(it), :flying)))
  expect seen.has((way("E J"), :crashed))
}

fn kind_on(day: Day, launch: Launch) -> (Itinerary, Fate) {
  envelope = flown_alone(launch, :despina, day).envelope
  (Itinerary.of(envelope.postmarks()), envelope.fate)
}

fn circle_the_chosen_card(tab: BrowserTab) {
  finish_flight(tab)
  tab.press("c")
  finish_flight(tab)
  rows = list_of(tab)
  expect heading(tab).contains("Throw 2") and rows.size == 7
  expect rows[0].is_about("E J S U N", 4415, delivered: 4, within: 10)
  expect rows[1].is_about("E J S N", 1805, within: 10)
    and rows[2].is_about("E J N", 1115, within: 10)
  expect rows.sum(row => row.delivered) == counts(tab)[1] and chosen_in(tab) == [by_saturn]
  expect tab.has_text(css(".advice"), "Those came by another way")
  expect album_of(tab) == ["Despina's E J S U N"] and kept_rows(tab) == ["E J S U N"]
}

test "in the sky, cards that can't join the chosen way are dimmed until she lets go" {
  set_time_limit(30m)
  tab = open_game()
  wait_for_day(tab, 400)
  tab.press("p")
  wait(500ms)

  // The first has passed no planet. The others have passed Jupiter, and the last is an envelope.
  sheet = Throw.first(:despina, 10_000).route_of(scout_index(17, 10_000))
  places = [
    route_of(170, 5_500_000).position(day_of(tab)),
    route_of(137, 6_000_000).position(day_of(tab)),
    sheet.position(day_of(tab) + 0.5),
  ]

  look(tab)
  before = places.map(at => brightness(sky_near(tab, at)))
  for are_lit in [[true, false, false], [true, true, true]] {
    tab.click(role(:button, "Earth"))
    look(tab)
    for k, at in places {
      expect (brightness(sky_near(tab, at)) * 3 > before[k] * 2) == are_lit[k]
    }
  }
}

test "the rows total the batch at every frame, and none is left over from the last throw" {
  set_time_limit(30m)
  tab = open_game("/?cards=1000")
  wait(500ms)
  while counts(tab)[0] > 0 {
    expect list_of(tab).sum(row => row.cards) == 1000
    wait(250ms)
  }

  expect list_of(tab).size > 5
  tab.click("Throw again")
  expect tab.texts(css(".ways tbody tr")) == ["Waiting on the launcher 1,000 0"]
}

test "a row is chosen by pointer, finger or keyboard, until she lets go or calls the postmaster" {
  set_time_limit(30m)
  tab = open_game("/?cards=1000")
  wait(1s)
  expect tab.is_visible("Waiting on the launcher") and tab.texts(css(".ways button")) == ["Earth"]
  finish_flight(tab)
  before = (counts(tab), list_of(tab))

  // Anywhere in a row will do, such as on its last number.
  first = tab.texts(css(".ways button"))[0]
  tab.point_at(css(".ways tbody tr:first-child"), 340.0, 12.0)
  tab.pointer_down()
  tab.pointer_up()
  expect chosen_in(tab) == [first] and not tab.is_checked("Postmaster aims")
  tab.tap(role(:button, "Earth, Jupiter"))
  wait(750ms)
  expect chosen_in(tab) == ["Earth, Jupiter"] and (counts(tab), list_of(tab)) == before
  expect tab.texts(css(".envelope strong")) == ["Earth", "Jupiter"]
  expect tab.has_text(css(".advice"), "marks the nearest that went your way.")
  tab.press("space")
  expect chosen_in(tab).is_empty() and not tab.is_checked("Postmaster aims")

  for ender in ["Postmaster aims", "Next birthday"] {
    tab.focus("Next birthday")
    expect tab_to(tab, role(:button, "Earth"))
    tab.press("enter")
    expect chosen_in(tab) == ["Earth"]
    tab.click(ender)
    expect chosen_in(tab).is_empty()
  }
}

test "after the chart's arrows, choosing a row moves the ring to its best card" {
  set_time_limit(30m)
  tab = open_game()
  make_party_throw(tab)
  tab.click(css(".cake"))
  wait(500ms)
  for is_by_keyboard in [true, false] {
    tab.press_in(css("#chart"), "right")
    wait(750ms)
    expect envelope_of(tab).last() == "On its way to Despina."
    for label in ["Earth, Jupiter, Saturn, Uranus, Neptune", by_saturn] {
      row = role(:button, label)
      if is_by_keyboard { tab.press_in(row, "enter") } else { tab.click(row) }
      wait(750ms)
      expect tab.texts(css(".envelope strong")).join(", ") == label
      expect envelope_of(tab).last() == "Delivered on Despina's birthday!"
    }

    tab.click(role(:button, by_saturn))
    wait(500ms)
  }
}

test "a row keeps the focus as it moves up or down, and a chosen one through a new throw" {
  set_time_limit(30m)
  tab = open_game()
  tab.click("Postmaster aims")
  for (label, day) in [("Earth", 150), ("Earth, Jupiter, Saturn", 520)] {
    tab.click("Throw again")
    wait_for_day(tab, day)
    tab.focus(role(:button, label))
    var places = Set<Int?>()
    while counts(tab)[0] > 0 {
      wait(500ms)
      expect tab.is_focused(role(:button, label))
      places.add(tab.texts(css(".ways button")).find(label))
    }

    expect places.size > 2
  }

  tab.press("enter")
  tab.press("r")
  wait(1s)
  expect tab.is_focused(role(:button, "Earth, Jupiter, Saturn"))
  expect list_of(tab).last() == Listed { way: "E J S", cards: 0, delivered: 0 }
}
