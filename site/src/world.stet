// Everything about the game that doesn't need a GPU.
import shading { Vec2 }
import ./camera { Camera }
import ./envelope { Day }
import ./errand { Errand }
import ./patch { BatchSize }
import ./throw { Throw }

// `day` is the time in the solar system, and `seconds` is how long the viewer has been watching.
pub type World {
  pub readonly throw: Throw,
  pub readonly day: F64,
  pub readonly seconds: F32 = 0,
  pub readonly camera: Camera = Camera {},
}

pub fn World.new(errand: Errand, size: BatchSize) -> World {
  World { throw: Throw.first(errand, size), day: F64(errand.opens) }
}

pub fn World.today(self) -> Day { Day(@day.to_int_clamped()) }

// How much of today has gone by, from 0.0 to 1.0.
pub fn World.time_of_day(self) -> F32 { F32(@day - @day.floor()) }

pub fn World.resize(edit self, size: Vec2) { @camera.size = size }

pub fn World.step(edit self, seconds: F32) {
  @seconds += seconds
  @day = min(@day + F64(seconds) * 60.0, F64(@throw.errand.last_day()))
}
