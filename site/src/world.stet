// Everything about the game that doesn't need a GPU.
import shading { Vec2 }
import ./camera { Camera }
import ./envelope { Day }
import ./errand { Errand }

// `day` is the time in the solar system, and `seconds` is how long the viewer has been watching.
pub type World {
  pub readonly day: F64,
  pub readonly seconds: F32 = 0,
  pub readonly camera: Camera = Camera {},
}

pub fn World.new(errand: Errand) -> World { World { day: F64(errand.opens) } }

pub fn World.today(self) -> Day { Day(@day.to_int_clamped()) }

pub fn World.resize(edit self, size: Vec2) { @camera.size = size }

pub fn World.step(edit self, seconds: F32) {
  @seconds += seconds
  @day += F64(seconds) * 60.0
}
