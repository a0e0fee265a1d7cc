// A rectangle of launches, which is what the chart shows. A place on the chart runs from (0, 0) at
// the top left to (1, 1), with later launches to the right and faster ones above.
import shading { Vec2, vec2 }
import ./launch { Launch }

pub data Bounds { low: Launch, high: Launch }

pub fn Bounds.seconds(self) -> i32 { @high.time - @low.time }
pub fn Bounds.speeds(self) -> i32 { @high.speed - @low.speed }

pub fn Bounds.place_of(self, launch: Launch) -> Vec2 {
  vec2(
    F32(launch.time - @low.time) / F32(@seconds()),
    F32(@high.speed - launch.speed) / F32(@speeds()),
  )
}
