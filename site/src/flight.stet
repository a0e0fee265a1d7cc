// One batch's flight as the page sees it: the date, the latest counts, and the card it's following.
import shading { Vec2, saturate }
import ./counts { Counts }
import ./bounds { Bounds }
import ./card { Card }
import ./itinerary_list { ItineraryList }
import ./director { Director, Shot }
import ./envelope { Day }
import ./itinerary { Itinerary }
import ./route { Route }
import ./throw { Throw }

// This gives the camera time to get back to Earth before a batch leaves.
const lead_days = 45

// The chart takes this long to zoom in on a patch.
pub const zoom_seconds: F32 = 1.5

// The card whose route is drawn, by its index in the batch.
pub data Followed { index: Size, route: Frozen<Route> }

fn Followed.new(throw: Throw, index: Size) -> Followed {
  Followed { index, route: Frozen.of(throw.route_of(index)) }
}

// The place on the chart that the player points at, and the index of the card that's nearest to it.
data Pointer { place: Vec2, index: Size }

// What the GPU says of a batch, all for one day.
pub data Report { counts: Counts, list: ItineraryList, followed_card: Card }

// No two flights of a world have the same `id`. `day` is the time in the solar system, and
// `seconds` is how long the viewer has been watching this flight. If it began as a loop was closed,
// `zooms_from` is the chart that the loop was drawn on. `report` is the GPU's latest.
pub type Flight {
  pub readonly id: Int,
  pub readonly throw: Throw,
  pub readonly zooms_from: Bounds?,
  pub readonly day: F64,
  pub readonly seconds: F32 = 0,
  pub readonly party_seconds: F32 = 0,
  pub readonly report: Report? = none,
  pub readonly followed: Followed,
  pointer: Pointer? = none,
  director: Frozen<Director>,
}
  // The date never goes outside the bar's ends.
  claim F64(@throw.errand.opens) <= @day <= F64(@throw.errand.birthday + 120)

  // Before the birthday, there's no delivery to show.
  claim if @day < F64(@throw.errand.birthday) { (@report?.counts.tally.delivered else 0) == 0 }

  // The counts that the page shows total the batch, and the list's rows add up to them.
  claim if @report is some(report) {
    report.counts.tally.total() == @throw.spread.launches.size
      and report.list.rows.sum(row => row.cards) == report.counts.tally.total()
      and report.list.rows.sum(row => row.delivered) == report.counts.tally.delivered
  }

pub fn Flight.new(id: Int, take throw: Throw, zooms_from: Bounds? = none) -> Flight {
  claim result.id == id and identical(result.throw, old throw)
  claim result.report is none

  day = F64(max(throw.bounds.low.day() - lead_days, throw.errand.opens))
  director = Director.new(throw)
  followed = Followed.new(throw, director.star)
  Flight { id, throw, zooms_from, day, followed, director: Frozen.of(director) }
}

// `rate` multiplies the director's pace.
pub fn Flight.step(edit self, seconds: F32, rate: F32, chosen: Itinerary?) {
  claim identical(@throw, old @throw) and @id == old @id
  claim if rate == 0 { @day == old @day }

  @seconds += seconds
  if @delivered() > 0 { @party_seconds += seconds }
  if rate > 0 { @run_on(F64(seconds * rate * @director.pace(@day))) }
  @choose_followed(chosen)
}

fn Flight.run_on(edit self, days: F64) {
  // No proof covers the director's pace, so this is checked each time.
  require days >= 0.0

  @day = min(@day + days, F64(@throw.errand.last_day()))
}

// Goes to the start of a day, or as near to it as the errand allows.
pub fn Flight.go_to(edit self, day: Int) {
  errand = @throw.errand
  reached = day.clamp(errand.opens, errand.last_day())

  // Other counts stay until the next ones come, so that they don't blink all through a drag.
  if reached < errand.birthday {
    if @delivered() != 0 { @report = none }
    @party_seconds = 0
  }

  @day = F64(reached)
}

// The GPU takes a moment to answer, so its news may be of a flight that has since been replaced, or
// of a birthday that the player has since gone back from.
pub fn Flight.receive(edit self, flight_id: Int, report: Report) {
  // No proof covers what's read back from a GPU, so these are checked each time.
  require flight_id != @id or report.counts.tally.total() == @throw.spread.launches.size
  require report.list.agrees_with(report.counts.tally)
  spec is_too_soon =
    old @today() < old @throw.errand.birthday and report.counts.tally.delivered != 0
  claim if flight_id == old @id and not is_too_soon {
    identical(self, Flight { ..old self, report })
  } else {
    identical(self, old self)
  }

  if flight_id != @id or (report.counts.tally.delivered != 0 and not @is_birthday_reached()) {
    return
  }

  @report = report
}

pub fn Flight.point_at(edit self, place: Vec2?) {
  @pointer = place.map(it => Pointer { place: it, index: @throw.card_at(it) })
}

// The ring moves at once, since on a slow GPU her next key may come before the next frame.
pub fn Flight.stop_pointing(edit self, chosen: Itinerary?) {
  @pointer = none
  @choose_followed(chosen)
}

pub spec fn Flight.is_same_but_for_ring(self, other: Flight) -> Bool {
  identical(self, Flight { ..other, pointer: @pointer, followed: @followed })
}

pub spec fn Flight.is_pointing(self) -> Bool { @pointer is not none }

// If she isn't pointing yet, this starts from the card that's being followed.
pub fn Flight.move_pointer(edit self, step: Vec2) {
  from = @pointer?.place else @throw.place_of(@followed.index)
  @point_at((from + step).map(saturate))
}

// Unless the player points at a card, this is the director's star until the birthday, and then the
// best of the chosen itinerary, or else of the batch.
fn Flight.choose_followed(edit self, chosen: Itinerary?) {
  best = if @is_birthday_reached() { @best_of(chosen) else @report?.counts.best } else { none }
  index = @pointer?.index else (best else @director.star)
  if index != @followed.index { @followed = Followed.new(@throw, index) }
}

// The index of the best card that has gone this way, if any has.
pub fn Flight.best_of(self, chosen: Itinerary?) -> Size? {
  (try @report).list.row_of(try chosen).best
}

pub fn Flight.today(self) -> Day { Day(@day.to_int_clamped()) }

pub fn Flight.is_birthday_reached(self) -> Bool { @today() >= @throw.errand.birthday }

// How much of today has gone by, from 0.0 to 1.0.
pub fn Flight.time_of_day(self) -> F32 { F32(@day - @day.floor()) }

pub fn Flight.is_zooming(self) -> Bool { @zooms_from is not none and @seconds < zoom_seconds }

pub fn Flight.shot(self) -> Shot { @director.shot(@day) }

pub fn Flight.delivered(self) -> Int { @report?.counts.tally.delivered else 0 }

// The last counts, once the flight is over.
pub fn Flight.outcome(self) -> Counts? {
  counts = (try @report).counts
  if @today() == @throw.errand.last_day() and counts.tally.flying == 0 { counts } else { none }
}
