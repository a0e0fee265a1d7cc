// A loop that's being drawn on the chart.
import math { tau }
import shading { Vec2, direction, saturate, vec2 }

// The chart's width over its height, as the style sheet has it.
pub const chart_shape: F32 = 1.4

// A pen that moves less than this has only tapped the chart.
const tap_size: F32 = 0.02

const circle_radius: F32 = 0.085
const circle_corners = 40

pub type Lasso { pub readonly places: List<Vec2> }

pub fn Lasso.new(start: Vec2) -> Lasso { Lasso { places: [start.map(saturate)] } }

pub fn Lasso.around(center: Vec2) -> Lasso {
  Lasso {
    places: List.filled_by(circle_corners, k => {
      outward = direction(F32(k) * tau / circle_corners) * vec2(1 / chart_shape, 1)
      (center + outward * circle_radius).map(saturate)
    }),
  }
}

// A pen that leaves the chart runs along its edge.
pub fn Lasso.extend(edit self, place: Vec2) {
  // However long a loop gets, none of it is dropped.
  claim identical(@places, old @places + [place.map(saturate)])

  @places.push(place.map(saturate))
}

// A tap stands for a small circle around it.
pub fn Lasso.finished(self) -> Lasso {
  start = @places[0]
  if @places.all(place => (place - start).length() < tap_size) { Lasso.around(start) } else { self }
}

// The loop as it was when this share of it had been drawn.
pub fn Lasso.first_part(self, share: F32) -> Lasso {
  Lasso { places: @places[..(share * F32(@places.size)).to_int_clamped(1, @places.size)] }
}
