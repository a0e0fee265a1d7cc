import ./throw { Throw }

test "a nearer card is never darker, apart from the contours" (nearer: u16, extra: u16) {
  expect brightness(F32(nearer) / 9000) >= brightness((F32(nearer) + F32(extra)) / 9000)
}

test "an early card is blue, a punctual one gold and a late one pink" {
  (early, punctual, late) = (timing_color(-100), timing_color(0), timing_color(100))
  expect early.b > early.g > early.r
  expect punctual.r > punctual.g > punctual.b
  expect late.r > late.b > late.g
}

test "the tiles of a real batch have the colors that the key gives" {
  throw = Throw.first(:galatea, 2000)
  var early = 0, late = 0, crashed = 0
  for index in 1000..1500 {
    card = throw.route_of(index).card
    color = color_of(card, throw.errand.birthday)
    days_late = card.nearest.day - throw.errand.birthday
    if card.envelope.fate == :crashed and card.nearest.distance > 0 {
      expect color.b < color.r < 0.02
      crashed += 1
    } else if card.nearest.distance < 1 and days_late.abs() > 30 {
      expect (color.r > color.g) == (days_late > 0)
      if days_late > 0 { late += 1 } else { early += 1 }
    }
  }

  expect early > 0 and late > 0 and crashed > 0
}

test "a dimmed tile is darker than it was, and than any lit one but a wreck" (level: u8, far: u16) {
  color = rgb(0.3, 1, 0.5) * ((F32(level) + 1) / 200)
  expect 0 < dimmed(color).g < color.g / 4
  lit = shade(F32(far) / 7000, F32(level) - 128, is_helped: level % 2 == 0)
  expect dimmed(white).b < max(lit.r, max(lit.g, lit.b))
}
