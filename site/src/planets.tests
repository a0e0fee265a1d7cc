test "Earth goes round in a year, and Neptune in sixteen" {
  expect (Planet.earth.position(365.25) - Planet.earth.position(0.0)).length() < 0.0001
  expect (Planet.earth.position(182.625) + Planet.earth.position(0.0)).length() < 0.0001
  expect (Planet.neptune.position(16.191 * 365.25) - Planet.neptune.position(0.0)).length() < 0.001
}

test "each planet goes at the speed that the Sun's pull holds in a circle" (
  planet: Planet,
  day: u16,
) {
  moved = planet.position(F64(day) + 0.5) - planet.position(F64(day) - 0.5)
  expect (moved - planet.velocity(F64(day))).length() < moved.length() * 0.001
  expect (moved.length_squared() * planet.orbit / sun_pull - 1).abs() < 0.002
}

// A card is tested against the planet whose lane it's in at noon, so each lane needs room for half
// a day's flight on both sides of the planet's reach.
test "a planet's reach is well inside its own lane" (planet: Planet) {
  half_day = (3 * sun_pull / (planet.orbit - planet.reach)).sqrt() / 2
  expect lane_of(vec2(planet.orbit - planet.reach - half_day, 0)) == planet
  expect lane_of(vec2(0, planet.orbit + planet.reach + half_day)) == planet
}

test "just outside Jupiter, its pull is added to the Sun's" {
  outward = Planet.jupiter.position(0.0) / 2.4
  expected = outward * (-sun_pull * (1 / (2.5 * 2.5) + 0.012 / (0.1 * 0.1)))
  expect (Sky.on(0).gravity(outward * 2.5, 0) - expected).length() < expected.length() * 0.001
}
