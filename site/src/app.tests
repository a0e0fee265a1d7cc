// The game as a whole. Each part of the page has its own tests, beside its view.
import shading { vec2 }
import test_tabs { becomes_true, css, open_tab, wait }
import ./envelope { Fate }
import ./errand { Errand }
import ./planets { Planet }
import ./reports { party_taps }
import ./route { Route }
import ./throw { Throw }
import ./tile
import ./player {
  album_of, chart_at, colors_around, counts, day_of, go_to_birthday, heading, label_of, list_of,
  look, make_party_throw, narrow_by_taps, open_game, sky_near, wait_for_day,
}

with test_tabs

test "a browser with no GPU is told so" {
  expect open_tab("/").is_visible("This page needs a browser that has WebGPU.")
}

test "the flight goes on where it was if the GPU is taken away and comes back" {
  set_time_limit(10m)
  tab = open_game()
  wait_for_day(tab, 450)
  (day, crashed) = (day_of(tab), counts(tab)[2])
  tab.lose_gpu(missing_for: 1s)
  wait(3s)
  look(tab)
  expect day < day_of(tab) < day + 200.0
  expect 0 < crashed < counts(tab)[2] and counts(tab).sum() == 10_000
  expect sky_near(tab, vec2(0, 0)).r == 255
}

test "the counts total the batch at every frame, and the chart shows how each card did" {
  set_time_limit(10m)
  tab = open_game()
  wait(1s)
  expect counts(tab) == [10_000, 0, 0, 0]
  expect tab.texts(css(".axis span")) == ["4.80 km/s", "7.60 km/s", "9 Mar 2027", "7 Jul 2027"]
  while counts(tab)[0] > 0 {
    wait(250ms)
    expect counts(tab).sum() == 10_000
  }

  expect day_of(tab) == F64(Errand.despina.last_day())
  expect 100 < counts(tab)[2] < counts(tab)[3]

  look(tab)
  throw = Throw.first(:despina, 10_000)
  for k in 40..10_000 by 331 {
    card = Route.new(throw.spread.launches[k], :despina, Errand.despina.skies()).card
    expected = tile.color_of(card, Errand.despina.birthday).to_srgb() * 255
    x = (F32(card.launch.time) / 86_400 - 67) / 120
    seen = chart_at(tab, vec2(x, (7.6 - F32(card.launch.speed) / 1e6) / 2.8))
    expect (F32(seen.r) - expected.r).abs() < 3 and (F32(seen.b) - expected.b).abs() < 3
  }
}

test "in the last season too, the GPU's cards meet the fates that the CPU's do" {
  set_time_limit(10m)
  tab = open_game("/?cards=1000")
  tab.click("Postmaster aims")
  for _ in 0..4 { tab.click("Next birthday") }
  tab.press("h")
  wait_for_day(tab, Errand.thalassa.last_day())
  wait(1s)

  throw = Throw.first(:thalassa, 1000)
  fates = List.filled_by(1000, k => throw.route_of(k).card.envelope.fate)
  expect counts(tab).sum() == 1000 and fates.count(it => it == :crashed) > 10

  // A GPU may round differently, which matters to a card that grazes a planet.
  for k, fate in Fate.all {
    expect (counts(tab)[k] - fates.count(it => it == fate)).abs() <= 1
  }
}

test "the address sets the size of a batch, from 1,000 to 100,000 cards" {
  set_time_limit(10m)
  (asked, size) = each(
    ("5", "1,000"),
    ("-3", "1,000"),
    ("1234", "1,234"),
    ("999999", "100,000"),
    ("lots", "100,000"),
  )

  expect open_tab("/?cards={asked}").has_text(css(".advice"), "so here go {size} copies")
}

test "the five birthdays come round in order" {
  tab = open_tab("/?cards=10000")
  for (friend, birthday) in [
    ("Galatea", "25 Mar 2035"), ("Proteus", "19 Sep 2039"), ("Larissa", "2 Jun 2044"),
    ("Thalassa", "20 Oct 2055"), ("Despina", "14 Sep 2029"),
  ] {
    tab.press("n")
    expect heading(tab) == "For {friend}, on Neptune Throw 1, to arrive on {birthday}"
  }
}

test "the next birthday has its own friend and season" {
  tab = open_tab("/?cards=1000")
  tab.click("Next birthday")
  expect heading(tab) == "For Galatea, on Neptune Throw 1, to arrive on 25 Mar 2035"
  expect tab.texts(css(".dates span")) == ["27 Aug 2032", "25 Dec 2032"]
  expect tab.is_checked("Postmaster aims")
  tab.click("Postmaster aims")
  expect not tab.is_checked("Postmaster aims")
}

test "two taps narrow a full batch until cards arrive on the birthday, and Neptune has a party" {
  set_time_limit(60m)
  tab = open_game("/")
  narrow_by_taps(tab, party_taps)

  birthday = Errand.despina.birthday
  wait_for_day(tab, birthday - 8)
  look(tab)
  expect day_of(tab) < F64(birthday) and counts(tab)[1] == 0
  above = vec2(0.5, -1.25) * Planet.neptune.radius
  expect sky_near(tab, Planet.neptune.position(day_of(tab) + 0.5) + above).r < 240

  wait_for_day(tab, birthday + 5)
  look(tab)
  expect 100 < counts(tab)[1] < 1000 and counts(tab).sum() == 100_000
  expect tab.has_text(css(".advice"), "Despina writes: “I've run out of mantelpiece")
  expect tab.texts(css(".envelope strong")) == ["Earth", "Jupiter", "Saturn", "Uranus", "Neptune"]
  expect tab.texts(css(".envelope .news")) == ["Delivered on Despina's birthday!"]
  expect List
    .filled_by(100, k => chart_at(tab, vec2(0.45 + F32(k) / 1000, 0.5)))
    .any(it => it.b == 255)

  // Only the hat and the confetti are both bright red and short of blue.
  expect sky_near(tab, Planet.neptune.position(day_of(tab) + 0.5) + above).r == 255
  beside = label_of(tab, :neptune) + vec2(-115, 30)
  expect [9, 12, 15, 17, 19, 21].any(
    spacing => colors_around(tab, beside, F32(spacing)).any(it => it.r > 245 and it.b < 170)
  )
}

test "the more cards that arrive, the more the friend has to say" {
  set_time_limit(30m)
  tab = open_game()
  make_party_throw(tab)
  go_to_birthday(tab)
  expect (counts(tab)[1] - 16).abs() <= 3
  expect tab.is_visible("Despina writes: “You remembered! They're all on the mantelpiece.”")

  tab.press("n")
  narrow_by_taps(tab, [vec2(0.6271, 0.1061), vec2(0.5, 0.5)])
  tab.press("p")
  go_to_birthday(tab)
  expect (counts(tab)[1] - 122).abs() <= 3
  expect list_of(tab).filter(row => row.delivered > 0).map(row => row.way) == ["E J N"]
  expect tab.is_visible("Galatea writes: “I've run out of mantelpiece.”")
}

test "README.md's steps get a first card delivered" {
  set_time_limit(30m)
  tab = open_game()
  tab.click("Postmaster aims")
  bar = tab.bounding_box(css(".bar"))
  for number in 1..=3 {
    tab.point_at(css(".bar"), bar.width - 2.0, bar.height / 2.0)
    tab.pointer_down()
    tab.pointer_up()
    wait(2s)
    expect heading(tab).contains("Throw {number}")
    expect tab.has_text(css(".advice"), "None arrived on the day.") == (number < 3)
    if number < 3 { tab.press("c") }
  }

  expect (counts(tab)[1] - 21).abs() <= 3
  expect tab.is_visible("Despina writes: “You remembered! They're all on the mantelpiece.”")
  expect album_of(tab) == ["Despina's E J S N", "Despina's E J S U N"]
}

test "left alone, the postmaster draws a loop around the best card and throws again" {
  set_time_limit(10m)
  tab = open_game("/?cards=1000")
  tab.press("h")
  expect tab.has_text(css(".advice"), "so here go 1,000 copies")
  expect becomes_true(20s, () => tab.count(css(".plot polyline")) == 1)
  wait(1500ms)
  expect tab.has_text(css(".advice"), "None arrived on the day.")
  expect tab.bounding_box(css(".plot polyline")).overlaps(tab.bounding_box(css(".pin")))
  wait(1s)
  expect tab.texts(css(".advice")) == ["All 1,000 cards of this batch come from inside the loop."]
}
