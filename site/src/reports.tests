// What the tests of the rules share, in place of the page and its GPU.
import ./batch { Batch, gather, pick }
import ./card { Card }
import ./census { Census }
import ./entry { Entry }
import ./envelope { Postmark }
import ./flight { Report }
import ./itinerary { Itinerary }
import ./planets { Planet }
import ./world { World }

fn census_of(batch: Batch) -> Census {
  seen = batch.start_census()
  Census.of(seen.codes.items(), seen.fates.items(), seen.misses.items())
}

// The postcard is the batch's best card.
pub fn report_on(batch: Batch) -> Report {
  survey = gather(batch.start_survey().items())
  Report { survey, census: census_of(batch), postcard: batch.cards.items()[survey.best] }
}

pub fn arrivals_of(batch: Batch) -> List<Card> {
  pick(batch.cards, census_of(batch).arrivals()).items().map(card => card)
}

// The entries that the page would now offer to the album.
pub fn take_entries(edit world: World) -> List<Entry> {
  world.take_deliveries().flat_map(parcel => parcel.entries())
}

pub fn by_way_of(planets: [Planet]) -> Itinerary {
  Itinerary.of(planets.map(planet => Postmark { planet, day: 0 }))
}

// Each letter is a planet's initial, and M is for Mars.
pub fn way(initials: Str) -> Itinerary {
  by_way_of(initials.bytes.map(initial => {
    Planet.all.last_where(planet => planet.label[0] == initial) else panic("there's no such planet")
  }))
}
