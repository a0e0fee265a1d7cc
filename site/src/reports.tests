// What the tests of the rules share, in place of the page and its GPU.
import shading { Vec2, vec2 }
import ./batch { Batch, pick }
import ./card { Card }
import ./card_notes { CardNotes }
import ./counts { Counts }
import ./itinerary_list { ItineraryList }
import ./entry { Entry }
import ./envelope { Day, Postmark }
import ./errand { Errand }
import ./flight { Report }
import ./itinerary { Itinerary }
import ./launch { Launch }
import ./planets { Planet, Sky }
import ./world { World }

fn list_of(batch: Batch) -> ItineraryList {
  notes = CardNotes.of(batch)
  ItineraryList.of(notes.codes.items(), notes.fates.items(), notes.misses.items())
}

// The followed card is the batch's best card.
pub fn report_on(batch: Batch) -> Report {
  counts = Counts.join(Counts.by_bundle(batch).items())
  Report { counts, list: list_of(batch), followed_card: batch.cards.items()[counts.best] }
}

// What the GPU fills this batch's parcel with.
pub fn contents_of(batch: Batch) -> List<Card> {
  pick(batch.cards, list_of(batch).first_deliveries()).items().map(card => card)
}

// The entries that the page would now offer to the album.
pub fn take_entries(edit world: World) -> List<Entry> {
  world.take_ready_parcels().flat_map(parcel => parcel.entries())
}

pub fn by_way_of(planets: [Planet]) -> Itinerary {
  Itinerary.of(planets.map(planet => Postmark { planet, day: 0 }))
}

// Mercury and Mars take two letters.
fn initial_of(name: Str) -> Text {
  Text(name.first_bytes(if name[0] == 'M' { 2 } else { 1 }))
}

// The tests write an itinerary by its planets' initials, as in "E J Ma".
pub fn initials_of(names: [Str]) -> Text { names.map(initial_of).join(" ") }

// The itinerary that has these initials.
pub fn way(initials: Str) -> Itinerary {
  by_way_of(initials.words().list().map(initial => {
    Planet.all.first_where(it => initial_of(it.label) == initial) else panic("no such planet")
  }))
}

// One card, flown by itself through each day from its launch to this one. It's what a batch is
// checked against, so it shares no loop with the game.
pub fn flown_alone(launch: Launch, errand: Errand, last_day: Int) -> Card {
  var card = Card.thrown(launch, Sky.on(launch.day()))
  for day in launch.day()..=last_day { card.fly(Day(day), Sky.on(day), errand.birthday) }
  card
}

// The party throw is Despina's third, after taps at these places. It delivers by two ways.
pub const party_taps: [Vec2; _] = [vec2(0.5277, 0.765), vec2(0.5, 0.5)]

// The party throw, soon after it has begun. The postmaster is off.
pub fn party_world() -> World {
  var world = World.new(:despina, 10_000)
  for place in party_taps {
    world.begin_lasso(place)
    expect world.close_lasso()
    world.step(2)
  }

  world
}
