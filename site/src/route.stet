// The whole flight of one card, worked out on the CPU.
import shading { Vec2 }
import ./card { Card }
import ./errand { Errand }
import ./launch { Launch }
import ./planets { Sky }

// `midnights` has the card's place at the end of each day, and `card` is as it ended up.
pub type Route { pub readonly card: Card, midnights: List<Vec2> }

// `skies` are the errand's.
pub fn Route.new(launch: Launch, errand: Errand, skies: [Sky]) -> Route {
  var card = Card.thrown(launch, skies[launch.day() - errand.opens]), midnights = List<Vec2>()
  for day in launch.day()..=errand.last_day() {
    card.fly(day, skies[day - errand.opens], errand.birthday)
    midnights.push(card.at)
    if card.envelope.fate != :flying { break }
  }

  Route { card, midnights }
}

// Before its flight a card is on Earth, and afterward it's where it stopped.
pub fn Route.position(self, day: F64) -> Vec2 {
  elapsed = day - F64(@card.launch.day() + 1)
  if elapsed < 0.0 { return planets.Planet.earth.position(day) }

  whole = elapsed.to_int_clamped()
  next = @midnights.get(whole + 1) else return @card.at
  @midnights[whole].mix(next, F32(elapsed - F64(whole)))
}
