import ./reports { by_way_of, way }

type Planets = List<Planet> where it.size <= 8

test "an itinerary gives back its planets, in order and with repeats" (planets: Planets) {
  expect by_way_of(planets).planets() == planets
}

test "eight postmarks fit, even if they're all the last planet's" {
  expect way("NNNNNNNN").planets() == List.filled(8, Planet.neptune)
}

test "an itinerary is named by its planets, unless it has none yet" {
  expect way("EEJ").label() == "Earth, Earth, Jupiter"
  expect way("").label() == "Waiting on the launcher"
}
