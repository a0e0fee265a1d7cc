// The plan for one batch: which birthday it's for, and every card's launch.
import ./bounds { Bounds }
import ./errand { Errand, season_days }
import ./launch { Launch, seconds_per_day }
import ./patch { BatchSize, Patch, Spread }

pub const full_batch = 100_000

// `number` counts the throws that have narrowed the spray this far, starting from 1.
pub type Throw {
  pub readonly errand: Errand,
  pub readonly number: Int,
  pub readonly bounds: Bounds,
  pub readonly spread: Frozen<Spread>,
}

// The first throw tries everything that the launcher can do in the errand's season.
pub fn Throw.first(errand: Errand, size: BatchSize) -> Throw {
  bounds = limits(errand)
  spread = Patch.rectangle(bounds.low, bounds.high).spread(size) else panic("the season is empty")
  Throw { errand, number: 1, bounds, spread: Frozen.of(spread) }
}

fn limits(errand: Errand) -> Bounds {
  Bounds {
    low: Launch { time: errand.opens * seconds_per_day, speed: launch.slowest },
    high: Launch { time: (errand.opens + season_days) * seconds_per_day, speed: launch.fastest },
  }
}
