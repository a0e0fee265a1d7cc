// Chooses where the camera looks and how fast the days go by. The cards themselves stay on the GPU,
// so the director flies a few scouts ahead of them to learn where they'll be.
import shading { Vec2, mix, random, smoothstep, vec2 }
import ./planets { Planet }
import ./route { Route }
import ./throw { Throw }

const scout_count = 55
const closest_radius: F32 = 0.55
const widest_radius: F32 = 5.2

// The planets that are worth moving in for.
const landmarks: [Planet; _] = [:earth, :jupiter, :saturn, :uranus, :neptune]

// A circle of the sky to show.
pub data Shot { center: Vec2, radius: F32 }

pub fn Shot.mix(self, other: Shot, amount: F32) -> Shot {
  Shot { center: @center.mix(other.center, amount), radius: mix(@radius, other.radius, amount) }
}

// `hope` goes from 0.0 to 1.0 as the scouts come nearer to a delivery. `star` is the index in the
// batch of the scout with the best story, which is a near miss by way of several planets.
pub type Director { pub readonly star: Size, scouts: List<Route>, birthday: F64, hope: F32 }

pub fn Director.new(throw: Throw) -> Director {
  (birthday, size) = (throw.errand.birthday, throw.spread.launches.size)
  scouts = List.filled_by(scout_count, k => throw.route_of(scout_index(k, size)))
  misses = scouts.map(scout => scout.card.nearest.miss(birthday))
  stories = List.filled_by(scout_count, k => {
    (misses[k] - F32(scouts[k].card.envelope.postmarks().size), k)
  })

  Director {
    star: scout_index(stories.sorted()[0].1, size),
    scouts,
    birthday: F64(birthday) + 0.5,
    hope: smoothstep(1.6, 0.15, misses.sorted()[scout_count / 4]),
  }
}

// Any regular step would line the scouts up with the batch's columns.
pub fn scout_index(scout: Size, batch_size: Size) -> Size {
  (random(scout + 1000) * F32(batch_size)).to_int_clamped(0, batch_size - 1)
}

// Follows the batch out, closes in on Neptune for the birthday, and then stands back.
pub fn Director.shot(self, day: F64) -> Shot {
  late = F32(day - @birthday)
  neptune = Planet.neptune.position(day)
  arrival = Shot { center: neptune * mix(0.86, 1, @hope), radius: mix(2.2, 0.3, @hope) }
  overview = Shot { center: neptune * 0.4, radius: widest_radius }
  @steady_shot(day)
    .mix(arrival, smoothstep(-130, -12, late))
    .mix(overview, smoothstep(18, 120, late))
}

// Days a second. Time slows for a close flyby, and almost stops on the birthday.
pub fn Director.pace(self, day: F64) -> F32 {
  cruising = (@shot(day).radius * 50).clamp(38, 85)
  late = F32(day - @birthday)
  mix(mix(20, 3.5, @hope), cruising, smoothstep(0, -30, late) + smoothstep(0, 60, late))
}

// The mean of the shots for some weeks on either side, which smooths away their jolts.
fn Director.steady_shot(self, day: F64) -> Shot {
  var mean = @shot_of_scouts(day - 32.0)
  for k in 1..=8 {
    mean = mean.mix(@shot_of_scouts(day + F64(k - 4) * 8.0), 1 / F32(k + 1))
  }

  mean
}

// Takes in most of the scouts, and the nearest landmark.
fn Director.shot_of_scouts(self, day: F64) -> Shot {
  places = @scouts.map(scout => scout.position(day))
  var middle = vec2(0, 0)
  for place in places { middle += place / scout_count }
  scatter = (places.sum(place => (place - middle).length_squared()) / scout_count).sqrt()

  var gap = widest_radius
  for planet in landmarks { gap = min(gap, (planet.position(day) - middle).length()) }
  Shot {
    center: middle,
    radius: max(scatter * 2.1, gap * 1.3).clamp(closest_radius, widest_radius),
  }
}
