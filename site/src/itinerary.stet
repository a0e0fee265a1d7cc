// The planets of a card's postmarks so far, in order, with repeats.
import ./card { Card }
import ./envelope { Day, Envelope, Postmark, postmark_spaces }
import ./planets { Planet, planet_count }

// It's one number, so that a whole batch's are quick to read back from the GPU. Each planet is a
// digit from 1 to 8, in base 8, and the latest is last.
pub data Itinerary { code: Code }
pub type Code = i32 where it >= 0

// A card that isn't yet thrown has no postmarks.
pub const waiting = Itinerary { code: 0 }

pub fn Itinerary.of(postmarks: [Postmark]) -> Itinerary {
  require postmarks.size <= postmark_spaces
  claim result.planets() == postmarks.map(mark => mark.planet)

  var itinerary = waiting
  for mark in postmarks { itinerary = itinerary.then(mark.planet) }
  itinerary
}

// The one that the card's envelope gives on a day.
pub fn Itinerary.on(today: Day, card: Card) -> Itinerary {
  if today < card.launch.day() { waiting } else { Itinerary.of(card.envelope.postmarks()) }
}

fn Itinerary.then(self, planet: Planet) -> Itinerary {
  Itinerary { code: @code * planet_count + i32(Int(planet)) + 1 }
}

fn Itinerary.without_latest(self) -> Itinerary { Itinerary { code: (@code - 1) / planet_count } }

pub fn Itinerary.planets(self) -> List<Planet> {
  decreases @code

  if self == waiting { return [] }
  @without_latest().planets() + [Planet.all[(@code - 1) % planet_count]]
}

// Whether the other is this one, or goes on from it.
fn Itinerary.begins(self, other: Itinerary) -> Bool {
  var part = other
  while part.code > @code { part = part.without_latest() }
  part == self
}

// Whether a card has gone the chosen way, or still could. With no choice, every card is lit.
pub fn is_lit(envelope: Envelope, chosen: Itinerary?) -> Bool {
  wanted = chosen else return true
  so_far = Itinerary.of(envelope.postmarks())
  if envelope.fate == :flying { so_far.begins(wanted) } else { so_far == wanted }
}

pub fn Itinerary.names(self) -> List<Text> { @planets().map(planet => Text(planet.label)) }

pub fn Itinerary.label(self) -> Text {
  if self == waiting { "Waiting on the launcher" } else { @names().join(", ") }
}
