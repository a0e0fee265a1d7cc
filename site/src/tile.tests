test "a nearer card is never darker, apart from the contours" (nearer: u16, extra: u16) {
  expect brightness(F32(nearer) / 9000) >= brightness((F32(nearer) + F32(extra)) / 9000)
}

test "an early card is blue, a punctual one gold and a late one pink" {
  (early, punctual, late) = (timing_color(-100), timing_color(0), timing_color(100))
  expect early.b > early.g > early.r
  expect punctual.r > punctual.g > punctual.b
  expect late.r > late.b > late.g
}
