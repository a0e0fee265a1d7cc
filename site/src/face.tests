import ./launch { Launch, Second, Speed }
import ./route { Route }

test "the last line says how early or late a card reached Neptune" {
  errand = Errand.galatea
  skies = errand.skies()
  var seen = Set<Text>()
  for k in 0..121 {
    choice = Launch {
      time: Second(184_917_526 + (k / 11 - 5) * 3000),
      speed: Speed(7_302_796 + (k % 11 - 5) * 3000),
    }

    card = Route.new(choice, errand, skies).card
    (news, days_late) = (Face.of(card, errand, errand.last_day()).news, card.day - errand.birthday)
    if card.envelope.fate == :crashed and days_late.abs() > 1 {
      side = if days_late < 0 { "early" } else { "late" }
      expect news == "Crashed into Neptune, {days_late.abs()} days {side}."
    }

    seen.add(news)
  }

  expect seen.has("Crashed into Neptune, 2 days early.")
  expect seen.has("Delivered on Galatea's birthday!")
  expect seen.has("Crashed into Neptune, 2 days late.")
}

test "a card that's lost tells of its nearest approach, and not of the day it was given up" {
  choice = Launch { time: 11_260_036, speed: 5_454_635 }
  card = Route.new(choice, :despina, Errand.despina.skies()).card
  expect Face.of(card, :despina, card.day).news == "Lost. It missed by 4 million km, 6 days late."
}
