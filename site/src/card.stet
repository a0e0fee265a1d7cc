// One card's flight. The same code moves a whole batch on the GPU, and a few cards on the CPU.
import shading { Vec2, saturate }
import ./envelope { Day, Encounter, Envelope, Postmark, days_of_grace }
import ./launch { Launch, seconds_per_day }
import ./planets { Planet, Sky }

// The launcher is on a tower on Earth's leading side, this far from the center.
const tower_top: F32 = 0.05

const au_per_day_per_speed = F32(F64(seconds_per_day) / planets.kilometers_per_au / 1_000_000.0)

// How near a card has come to Neptune's surface, and on which day.
pub data Approach { distance: F32, day: Day }

// One number for missing in both place and time. A day counts for about as far as a card flies in
// one, so this is zero only for a delivery.
pub fn Approach.miss(self, birthday: Day) -> F32 { @distance + F32(@day - birthday).abs() * 0.004 }

// Only `fly` can change a card. `at` and `velocity` are as they were at the end of `day`.
pub type Card {
  pub readonly launch: Launch,
  pub readonly day: Day,
  pub readonly at: Vec2,
  pub readonly velocity: Vec2,
  pub readonly nearest: Approach,
  pub readonly envelope: Envelope,
}

// `sky` is that of the launch's day.
pub fn Card.thrown(launch: Launch, sky: Sky) -> Card {
  claim result.launch == launch and result.envelope.fate == :flying
  claim result.envelope.postmarks() == [Postmark { planet: :earth, day: launch.day() }]

  earth = sky.position(:earth, launch.time_of_day())
  forward = earth.perpendicular() / earth.length()
  earth_speed = planets.sun_pull.sqrt()
  Card {
    launch,
    day: launch.day(),
    at: earth + forward * tower_top,
    velocity: forward * (earth_speed + F32(launch.speed) * au_per_day_per_speed),
    nearest: Approach { distance: planets.outer_edge, day: launch.day() },
    envelope: Envelope.posted_on(launch.day()),
  }
}

// Takes the card through one day. A card that hasn't been thrown yet waits on the launcher.
pub fn Card.fly(edit self, day: Day, sky: Sky, birthday: Day) {
  spec is_aloft = old @envelope.fate == :flying and day >= old @launch.day()

  // A card that's waiting, or has met its fate, is left alone. Any other flies to the day's end.
  claim if not is_aloft { identical(self, old self) }
  claim if is_aloft { @day == day and @launch == old @launch }

  // Gravity is all that changes its velocity, and its velocity is all that moves it.
  spec began = if day == old @launch.day() { old @launch.time_of_day() } else { F32(0) }
  spec half = (1 - began) / 2
  spec halfway = old @at + old @velocity * half
  claim if is_aloft {
    identical(@velocity, old @velocity + sky.gravity(halfway, began + half) * (1 - began))
      and identical(@at, halfway + @velocity * half)
  }

  // Its envelope is told just what it met on the way.
  claim if is_aloft {
    met = Leg { from: old @at, to: @at, start: began }.encounter(sky)
    identical(@envelope, recorded(old @envelope, met, day, birthday))
  }

  // Whatever the sky is like, no card arrives on the wrong day, or is waited for forever.
  claim if is_aloft and @envelope.fate == :delivered { day == birthday }
  claim if is_aloft and day >= birthday + days_of_grace { @envelope.fate != :flying }

  if @envelope.fate != :flying or day < @launch.day() { return }

  // On its first day, a card only has the hours that are left after its launch.
  start: F32 = if day == @launch.day() { @launch.time_of_day() } else { 0 }
  (from, span) = (@at, 1 - start)

  // Applying all of the day's gravity at its midpoint keeps an orbit's energy from drifting.
  midpoint = from + @velocity * (span / 2)
  @velocity += sky.gravity(midpoint, start + span / 2) * span
  @at = midpoint + @velocity * (span / 2)
  @day = day

  leg = Leg { from, to: @at, start }
  @envelope.record(leg.encounter(sky), day, birthday)
  distance = max(leg.distance_to(:neptune, sky) - Planet.neptune.radius, 0)
  if distance < @nearest.distance { @nearest = Approach { distance, day } }
}

// `Envelope.record`, in a form that a claim can call.
fn recorded(take envelope: Envelope, encounter: Encounter, day: Day, birthday: Day) -> Envelope {
  envelope.record(encounter, day, birthday)
  envelope
}

// A day's flight, which began when `start` of the day had gone by.
data Leg { from: Vec2, to: Vec2, start: F32 }

fn Leg.encounter(self, sky: Sky) -> Encounter {
  planet = planets.lane_of((@from + @to) / 2)
  distance = @distance_to(planet, sky)
  if distance <= planet.radius { return :struck(planet) }
  if distance <= planet.reach { return :passed(planet) }
  if least_length(@from, @to) <= planets.sun_radius { return :struck_sun }
  if @to.length() > planets.outer_edge { :left_system } else { :nothing }
}

// This covers the whole leg, so a card can't slip past a planet between one midnight and the next.
fn Leg.distance_to(self, planet: Planet, sky: Sky) -> F32 {
  least_length(@from - sky.position(planet, @start), @to - sky.position(planet, 1))
}

// How near the line between two points comes to the origin.
pub fn least_length(from: Vec2, to: Vec2) -> F32 {
  along = to - from
  (from + along * saturate(-from.dot(along) / max(along.length_squared(), 1e-20))).length()
}
