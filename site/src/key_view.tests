import test_tabs { css, open_tab }
import ./errand { Errand }
import ./throw { Throw }
import ./tile
import ./player { is_shown_as, swatch, swatch_over }

with test_tabs

test "the key runs from very early to very late, with each hue over its words" {
  tab = open_tab("/?cards=1000")
  labels = tab.texts(css(".timings span"))
  expect labels == ["very early", "3 weeks early", "on the day", "3 weeks late", "very late"]
  [blue, green, gold, red, pink] =
    labels.map(label => swatch_over(tab, label)) else panic("a label is missing")
  expect blue.b > blue.g > blue.r and green.g > green.b > green.r and gold.r > gold.g > gold.b + 100
  expect red.r > max(red.g, red.b) + 100 and pink.r > pink.b > pink.g + 100
  for (seen, days_late) in [(green, -21), (gold, 0), (red, 21)] {
    expect is_shown_as(tile.shade(0, F32(days_late), is_helped: true), seen, within: 1)
  }
}

test "the key's dim blue and dim violet are those of far cards that passed no planet, or one" {
  tab = open_tab("/?cards=1000")
  expect tab.texts(css(".key")) == ["delivered", "crashed", "passed no planet", "passed a planet"]
  throw = Throw.first(:despina, 1000)
  far = List
    .filled_by(1000, k => throw.route_of(k).card)
    .filter(card => card.envelope.fate == :lost and card.nearest.distance > 2.4)
  for postmarks in [1, 2] {
    seen = swatch(tab, css("figcaption p:nth-last-child(2) .key:nth-child({postmarks + 1}) i"))
    cards = far.filter(card => card.envelope.postmarks().size == postmarks)
    expect cards.size > 50
    expect cards.any(
      card => is_shown_as(tile.color_of(card, Errand.despina.birthday), seen, within: 3)
    )
  }
}

test "the key has white for a delivery, and dark red for a crash" {
  tab = open_tab("/?cards=1000")
  seen = [2, 3].map(k => swatch(tab, css("figcaption p:first-child .key:nth-child({k}) i")))
  expect seen.map(it => [it.r, it.g, it.b]) == [[255, 255, 255], [0x47, 0x0a, 0x12]]
}
