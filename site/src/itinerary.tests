import ./envelope { Encounter }
import ./reports { by_way_of, way }

type Planets = List<Planet> where it.size <= 8

test "an itinerary gives back its planets, in order and with repeats" (planets: Planets) {
  expect by_way_of(planets).planets() == planets
}

test "eight postmarks fit, even if they're all the last planet's" {
  expect way("N N N N N N N N").planets() == List.filled(8, Planet.neptune)
}

test "an itinerary is named by its planets, unless it has none yet" {
  expect way("E E J").label() == "Earth, Earth, Jupiter"
  expect way("").label() == "Waiting on the launcher"
}

// With so few planets, one itinerary often begins another.
type Stop = earth | mercury | neptune
type Stops = List<Stop> where it.size <= 7

fn planets_at(stops: [Stop]) -> List<Planet> {
  stops.map(stop => Planet.from_name(stop.name) else panic("there's no such planet"))
}

test "a card is lit if it went the chosen way, or is flying and still could" (
  passed: Stops,
  wanted: Stops,
  has_left: Bool,
) {
  var envelope = Envelope.posted_on(0)
  for planet in planets_at(passed) {
    for encounter in [Encounter.nothing, :passed(planet)] { envelope.record(encounter, 1, 500) }
  }

  if has_left { envelope.record(:left_system, 2, 500) }
  could_join =
    envelope.fate == :flying and passed.size < wanted.size and wanted[..passed.size] == passed
  expect is_lit(envelope, by_way_of([Planet.earth] + planets_at(wanted)))
    == (passed == wanted or could_join)
  expect is_lit(envelope, none)
}
