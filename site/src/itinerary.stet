// The planets of a card's postmarks so far, in order, with repeats.
import ./card { Card }
import ./envelope { Day, Envelope, Postmark, postmark_spaces }
import ./planets { Planet, planet_count }

// It's one number, so that a whole batch's are quick to read back from the GPU. Each planet is a
// digit from 1 to 8, in base 8, and the latest is last.
pub data Itinerary { code: Code }
pub type Code = i32 where it >= 0

// A card that isn't yet thrown has no postmarks.
pub const waiting = Itinerary { code: 0 }

// The planets that a code stands for.
spec fn decoded(code: Int) -> [Planet] {
  decreases code

  if code <= 0 { return [] }
  decoded((code - 1) / 8) + [Planet.all[(code - 1) % 8]]
}

// No two codes stand for the same planets, so cards that went the same way can't have two rows.
pub proof fn codes_differ(one: Int, other: Int) {
  require one >= 0 and other >= 0
  claim (decoded(one) == decoded(other)) == (one == other)
  decreases one

  if one > 0 and other > 0 {
    codes_differ((one - 1) / 8, (other - 1) / 8)
    prove Int(decoded(one)[decoded(one).size - 1]) == (one - 1) % 8
    prove Int(decoded(other)[decoded(other).size - 1]) == (other - 1) % 8
  }
}

pub fn Itinerary.of(postmarks: [Postmark]) -> Itinerary {
  require postmarks.size <= postmark_spaces
  claim decoded(result.code) == postmarks.map(mark => mark.planet)

  var itinerary = waiting
  for mark in postmarks { itinerary = itinerary.then(mark.planet) }

  itinerary
}

// The one that the card's envelope gives on a day.
pub fn Itinerary.on(today: Day, card: Card) -> Itinerary {
  claim if today < card.launch.day() {
    result == waiting
  } else {
    decoded(result.code) == card.envelope.postmarks().map(mark => mark.planet)
  }

  if today < card.launch.day() { waiting } else { Itinerary.of(card.envelope.postmarks()) }
}

fn Itinerary.then(self, planet: Planet) -> Itinerary {
  Itinerary { code: @code * planet_count + i32(Int(planet)) + 1 }
}

fn Itinerary.without_latest(self) -> Itinerary { Itinerary { code: (@code - 1) / planet_count } }

pub fn Itinerary.planets(self) -> List<Planet> {
  claim result == decoded(@code)
  decreases @code

  if self == waiting { return [] }
  @without_latest().planets() + [Planet.all[(@code - 1) % planet_count]]
}

pub fn Itinerary.names(self) -> List<Text> { @planets().map(planet => Text(planet.label)) }

pub fn Itinerary.label(self) -> Text {
  if self == waiting { "Waiting on the launcher" } else { @names().join(", ") }
}

// Whether a card has gone the chosen way, or still could. With no choice, every card is lit.
pub fn is_lit(envelope: Envelope, chosen: Itinerary?) -> Bool {
  spec passed = envelope.postmarks().map(mark => mark.planet)
  claim result == match chosen {
    none => true
    some(it) => passed == decoded(it.code)
      or (envelope.fate == :flying and leads_to(passed, decoded(it.code)))
  }

  wanted = chosen else return true
  so_far = Itinerary.of(envelope.postmarks())
  proof codes_differ(so_far.code, wanted.code)
  if envelope.fate == :flying { so_far.begins(wanted) } else { so_far == wanted }
}

spec fn leads_to(first: [Planet], whole: [Planet]) -> Bool {
  first.size <= whole.size and whole[..first.size] == first
}

// Whether the other is this one, or goes on from it.
fn Itinerary.begins(self, other: Itinerary) -> Bool {
  claim result == leads_to(decoded(@code), decoded(other.code))

  var part = other
  while part.code > @code {
    invariant leads_to(decoded(@code), decoded(part.code))
      == leads_to(decoded(@code), decoded(other.code))

    proof codes_differ(@code, part.code)
    part = part.without_latest()
  }

  proof codes_grow(@code, part.code)
  part == self
}

// An itinerary's code is no less than that of one which begins it.
proof fn codes_grow(first: Int, whole: Int) {
  require first >= 0 and whole >= 0
  claim if leads_to(decoded(first), decoded(whole)) { first <= whole }
  decreases whole

  if whole > 0 { codes_grow(first, (whole - 1) / 8) }
}
