// The plan for one batch: which birthday it's for, and every card's launch.
import shading { Vec2 }
import ./bounds { Bounds }
import ./errand { Errand, season_days }
import ./lasso { Lasso }
import ./launch { Launch, seconds_per_day }
import ./patch { BatchSize, Patch, Spread }
import ./planets { Sky }
import ./route { Route }

pub const full_batch = 100_000

// In a patch that's any narrower than this, rounding would matter more than the player's choices.
const least_seconds = 120
const least_speeds = 200

// Corners are rounded to whole seconds and speeds, so even a straight stroke encloses a sliver.
// It's always thinner than this many of them.
const least_thickness = 4

// `loops` has what was drawn on the chart of each throw that led to this one.
pub type Throw {
  pub readonly errand: Errand,
  pub readonly loops: List<Lasso> = [],
  pub readonly bounds: Bounds,
  pub readonly spread: Frozen<Spread>,
  skies: Frozen<List<Sky>>,
}
  claim BatchSize.of(@spread.launches.size) is not none

  // Every card is on the chart, and none is thrown out of season or harder than the launcher can.
  claim every choice in @spread.launches { @bounds.has(choice) }
  claim launch.slowest <= @bounds.low.speed and @bounds.high.speed <= launch.fastest
  claim @errand.opens * seconds_per_day <= @bounds.low.time
  claim @bounds.high.time <= (@errand.opens + season_days) * seconds_per_day

  // The first chart's right edge is the midnight that ends the season, so no card may be on it.
  claim every choice in @spread.launches { choice.day() < @errand.opens + season_days }

// The first throw tries everything that the launcher can do in the errand's season.
pub fn Throw.first(errand: Errand, size: BatchSize) -> Throw {
  claim result.errand == errand and result.number() == 1 and result.spread.launches.size == size
  claim result.loops.is_empty()

  bounds = limits(errand)
  spread = Patch.rectangle(bounds.low, bounds.high).spread(size) else panic("the season is empty")
  Throw { errand, bounds, spread: Frozen.of(spread), skies: Frozen.of(errand.skies()) }
}

// A birthday's first throw is Throw 1.
pub fn Throw.number(self) -> Int { @loops.size + 1 }

// The next throw, whose batch is spread inside a loop on this one's chart. Returns none if the loop
// has too little in it.
pub fn Throw.narrowed(self, lasso: Lasso) -> Throw? {
  spec drawn = @patch_of(lasso)
  claim if result is some(next) {
    next.errand == @errand
      and next.number() == @number() + 1
      and next.spread.launches.size == @spread.launches.size
      and identical(next.loops, @loops + [lasso])
  }

  claim if result is some(next) {
    every choice in next.spread.launches { drawn.has(choice) or drawn.grazes(choice) }
  }

  claim if result is some(next) {
    drawn.is_even(next.spread, next.bounds.columns(@spread.launches.size))
  }

  // The next chart just holds the loop, and no card leaves this one, wherever the pointer went.
  claim if result is some(next) { next.bounds == drawn.bounds() }
  claim if result is some(next) {
    every choice in next.spread.launches { @bounds.has(choice) }
  }

  // A loop is refused just when it's too narrow or too thin. Launches on its line may go either
  // way.
  claim match drawn.bounds() {
    none => result is none
    some(bounds) => {
      columns = bounds.columns(@spread.launches.size)
      if result is none {
        not has_enough(bounds, drawn.least_room(columns), columns.size)
      } else {
        has_enough(bounds, drawn.most_room(columns), columns.size)
      }
    }
  }

  patch = @patch_of(lasso)
  bounds = try patch.bounds()
  if bounds.seconds() < least_seconds or bounds.speeds() < least_speeds { return none }
  spread = try patch.spread(@spread.launches.size)
  spec columns = bounds.columns(@spread.launches.size)
  proof more_is_enough(bounds, patch.least_room(columns), spread.room, spread.columns)
  proof more_is_enough(bounds, spread.room, patch.most_room(columns), spread.columns)
  if is_sliver(bounds, spread) { return none }
  Throw { ..self, loops: @loops + [lasso], bounds, spread: Frozen.of(spread) }
}

// `room` is how many launches a loop holds in so many columns, which gives its area.
spec fn has_enough(bounds: Bounds, room: Int, columns: Int) -> Bool {
  (width, height) = (bounds.high.time - bounds.low.time, bounds.high.speed - bounds.low.speed)
  width >= 120 and height >= 200 and room * width >= 4 * (width + height) * columns
}

proof fn more_is_enough(bounds: Bounds, less: Int, more: Int, columns: Int) {
  claim if less <= more and has_enough(bounds, less, columns) { has_enough(bounds, more, columns) }
}

fn Throw.patch_of(self, lasso: Lasso) -> Patch {
  claim result.corners == lasso.on_chart().map(place => @bounds.launch_at(place))
  claim result.fits(@bounds)

  Patch { corners: lasso.on_chart().map(place => @bounds.launch_at(place)) }
}

// Compares the loop's area with that of a thin band across its bounds, from corner to corner.
fn is_sliver(bounds: Bounds, spread: Spread) -> Bool {
  band = least_thickness * (Int(bounds.seconds()) + bounds.speeds())
  spread.room * bounds.seconds() < band * spread.columns
}

// Where on the chart the card with this index is.
pub fn Throw.place_of(self, index: Size) -> Vec2 { @bounds.place_of(@spread.launches[index]) }

// The index of the card that's nearest to a place on the chart.
pub fn Throw.card_at(self, place: Vec2) -> Size {
  var nearest: Size = 0, least = (@place_of(0) - place).length_squared()
  for index, choice in @spread.launches {
    gap = (@bounds.place_of(choice) - place).length_squared()
    if gap < least { (nearest, least) = (index, gap) }
  }

  nearest
}

pub fn Throw.route_of(self, index: Size) -> Route {
  Route.new(@spread.launches[index], @errand, @skies)
}

fn limits(errand: Errand) -> Bounds {
  Bounds {
    low: Launch { time: errand.opens * seconds_per_day, speed: launch.slowest },
    high: Launch { time: (errand.opens + season_days) * seconds_per_day, speed: launch.fastest },
  }
}
