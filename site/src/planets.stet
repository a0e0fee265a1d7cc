// A storybook solar system. Its planets are closer, larger and heavier than the real ones, so that
// a flyby can be seen, but they keep Kepler's periods. Lengths are in Earth orbits (AU), masses are
// in Suns, and times are in days.
import json { Json }
import math { tau }
import shading { Vec2, vec2 }

// A card that comes within a planet's `reach` has passed it closely. `phase` is how much of a turn
// the planet has made on day 0.
pub table Planet | label: Str | orbit: F32 | radius: F32 | reach: F32 | mass: F32 | phase: F64 {
  mercury        | "Mercury"  | 0.42       | 0.020       | 0.06       | 0.00001   | 0.10
  venus          | "Venus"    | 0.70       | 0.036       | 0.09       | 0.00008   | 0.55
  earth          | "Earth"    | 1.00       | 0.040       | 0.11       | 0.0001    | 0.28
  mars           | "Mars"     | 1.45       | 0.028       | 0.11       | 0.00006   | 0.80
  jupiter        | "Jupiter"  | 2.40       | 0.085       | 0.45       | 0.012     | 0.77
  saturn         | "Saturn"   | 3.70       | 0.070       | 0.45       | 0.008     | 0.97
  uranus         | "Uranus"   | 5.00       | 0.055       | 0.40       | 0.004     | 0.08
  neptune        | "Neptune"  | 6.40       | 0.055       | 0.40       | 0.002     | 0.17
}

pub Planet is Json

pub const planet_count = 8
pub const sun_radius: F32 = 0.2

// Beyond this distance from the Sun, a card has left the solar system.
pub const outer_edge: F32 = 9.0

pub const kilometers_per_au = 149_597_871.0

const earth_turn_rate = tau / 365.25

// The Sun's pull at a distance of 1, which is what holds Earth to a year of 365.25 days.
pub const sun_pull = F32(earth_turn_rate * earth_turn_rate)

// The angle that the planet goes through in a day.
fn Planet.turn_rate(self) -> F64 { earth_turn_rate / F64(@orbit).pow(1.5) }

// The angle is an F64, so that planets move as smoothly after decades as on the first day.
pub fn Planet.position(self, day: F64) -> Vec2 {
  angle = @phase * tau + @turn_rate() * day
  vec2(F32(angle.cos()), F32(angle.sin())) * @orbit
}

pub fn Planet.velocity(self, day: F64) -> Vec2 {
  @position(day).perpendicular() * F32(@turn_rate())
}

// The planet whose orbit is nearest to a place. The orbits are so far apart that no other planet
// can be within reach of it.
pub fn lane_of(at: Vec2) -> Planet {
  distance = at.length()
  var lane: i32 = 0
  for outer in 1..planet_count {
    border = (Planet.all[outer - 1].orbit + Planet.all[outer].orbit) / 2
    lane += if distance > border { 1 } else { 0 }
  }

  Planet.all[lane]
}

// Where the planets are as a day begins, and how far they move before it ends.
pub type Sky { starts: [Vec2; planet_count], moves: [Vec2; planet_count] }

pub fn Sky.on(day: Int) -> Sky {
  var sky = Sky { starts: [vec2(0, 0); planet_count], moves: [vec2(0, 0); planet_count] }
  for k, planet in Planet.all {
    sky.starts[k] = planet.position(F64(day))
    sky.moves[k] = planet.position(F64(day) + 1.0) - sky.starts[k]
  }

  sky
}

// `time` runs from 0.0 to 1.0 through the day.
pub inline fn Sky.position(self, planet: Planet, time: F32) -> Vec2 {
  @starts[Int(planet)] + @moves[Int(planet)] * time
}

// The acceleration that the Sun and all the planets give to something at this place.
pub inline fn Sky.gravity(self, at: Vec2, time: F32) -> Vec2 {
  var total = pull(at * -1, 1)
  for planet in Planet.all { total += pull(@position(planet, time) - at, planet.mass) }
  total
}

fn pull(toward: Vec2, mass: F32) -> Vec2 { toward * (sun_pull * mass / toward.length().powi(3)) }
