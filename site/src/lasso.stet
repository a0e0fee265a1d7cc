// A loop on the chart, whether it's still being drawn, has led to a throw or is saved in the album.
import json { Json }
import math { tau }
import shading { Vec2, direction, saturate, vec2 }

// The chart's width over its height, as the style sheet has it.
pub const chart_shape: F32 = 1.4

// A pen that moves less than this has only tapped the chart.
const tap_size: F32 = 0.02

const circle_radius: F32 = 0.085
const circle_corners = 40

pub type Lasso { pub readonly places: List<Vec2> }
pub Lasso is Json

pub fn Lasso.new(start: Vec2) -> Lasso { Lasso { places: [start.map(saturate)] } }

pub fn Lasso.around(center: Vec2) -> Lasso {
  Lasso {
    places: List.filled_by(circle_corners, k => {
      outward = direction(F32(k) * tau / circle_corners) * vec2(1 / chart_shape, 1)
      (center + outward * circle_radius).map(saturate)
    }),
  }
}

// The place may be off the chart.
pub fn Lasso.extend(edit self, place: Vec2) {
  // However long a loop gets, none of it is dropped or moved.
  claim identical(@places, old @places + [place])

  @places.push(place)
}

// A loop that stays on the chart, and goes round each place there as often as this one does.
pub fn Lasso.on_chart(self) -> List<Vec2> {
  var kept = @places
  for (corner, outward) in chart_edges { kept = cut_off(kept, corner, outward) }
  kept
}

// Each has one of its corners, and the way that it faces.
const chart_edges: [(Vec2, Vec2); _] = [
  (vec2(0, 0), vec2(-1, 0)),
  (vec2(0, 0), vec2(0, -1)),
  (vec2(1, 1), vec2(1, 0)),
  (vec2(1, 1), vec2(0, 1)),
]

// Where a loop goes past an edge, it's taken along the edge to where it comes back.
fn cut_off(places: [Vec2], corner: Vec2, outward: Vec2) -> List<Vec2> {
  var kept = List<Vec2>()
  for k, from in places {
    to = places[(k + 1) % places.size]
    (from_past, to_past) = ((from - corner).dot(outward), (to - corner).dot(outward))
    if from_past <= 0 { kept.push(from) }
    if (from_past <= 0) != (to_past <= 0) {
      kept.push(from.mix(to, from_past / (from_past - to_past)))
    }
  }

  kept
}

// A tap stands for a small circle around it.
pub fn Lasso.finished(self) -> Lasso {
  start = @places[0]
  if @places.all(place => (place - start).length() < tap_size) { Lasso.around(start) } else { self }
}

// The loop as it was when this share of it had been drawn.
pub fn Lasso.first_part(self, share: F32) -> Lasso {
  Lasso { places: @places[..(share * F32(@places.size)).to_int_clamped(1, @places.size)] }
}
