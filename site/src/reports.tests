// What the tests of the rules share, in place of the page and its GPU.
import ./batch { Batch, gather, pick }
import ./census { Census }
import ./envelope { Postmark }
import ./flight { Report }
import ./itinerary { Itinerary }
import ./planets { Planet }

// The postcard is the batch's best card.
pub fn report_on(batch: Batch, has_arrivals: Bool = false) -> Report {
  (survey, seen) = (gather(batch.start_survey().items()), batch.start_census())
  census = Census.of(seen.codes.items(), seen.fates.items(), seen.misses.items())
  var report = Report { survey, census, postcard: batch.cards.items()[survey.best], arrivals: none }
  if has_arrivals {
    report.arrivals = pick(batch.cards, census.arrivals()).items().map(card => card)
  }

  report
}

pub fn by_way_of(planets: [Planet]) -> Itinerary {
  Itinerary.of(planets.map(planet => Postmark { planet, day: 0 }))
}

// Each letter is a planet's initial, and M is for Mars.
pub fn way(initials: Str) -> Itinerary {
  by_way_of(initials.bytes.map(initial => {
    Planet.all.last_where(planet => planet.label[0] == initial) else panic("there's no such planet")
  }))
}
