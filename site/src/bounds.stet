// A rectangle of launches, which is what the chart shows. A place on the chart runs from (0, 0) at
// the top left to (1, 1), with later launches to the right and faster ones above.
import shading { Vec2, vec2 }
import ./launch { Launch, Second, Speed }
import ./patch { BatchSize }

pub data Bounds { low: Launch, high: Launch }

pub fn Bounds.seconds(self) -> i32 { @high.time - @low.time }
pub fn Bounds.speeds(self) -> i32 { @high.speed - @low.speed }

pub spec fn Bounds.has(self, launch: Launch) -> Bool {
  @low.time <= launch.time <= @high.time and @low.speed <= launch.speed <= @high.speed
}

pub fn Bounds.place_of(self, launch: Launch) -> Vec2 {
  vec2(
    F32(launch.time - @low.time) / F32(@seconds()),
    F32(@high.speed - launch.speed) / F32(@speeds()),
  )
}

// A place outside the chart gives the nearest launch on its edge.
pub fn Bounds.launch_at(self, place: Vec2) -> Launch {
  claim @has(result)

  later = (F64(place.x) * F64(@seconds())).to_int_clamped(0, @seconds())
  slower = (F64(place.y) * F64(@speeds())).to_int_clamped(0, @speeds())
  Launch { time: Second(@low.time + later), speed: Speed(@high.speed - slower) }
}

// The times at which a batch is thrown, which are the middles of equal slices of the chart.
pub fn Bounds.columns(self, count: BatchSize) -> List<Second> {
  require @low.time <= @high.time
  claim result.size == (count * 8 / 5).isqrt()
  claim every k, time in result {
    0 <= (2 * k + 1) * @seconds() - 2 * result.size * (time - @low.time) < 2 * result.size
  }

  claim every time in result { @low.time <= time <= @high.time }
  claim if @low.time < @high.time {
    every time in result { time < @high.time }
  }

  size = (count * 8 / 5).isqrt()
  List.filled_by(size, k => Second(@low.time + Int(@seconds()) * (2 * k + 1) / (2 * size)))
}
