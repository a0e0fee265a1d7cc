// The line that the followed card has drawn across the sky, and the ring around the card itself.
import gpu
import graphics { RenderPass }
import shading { Quad, Rgb, Vec2, smoothstep, white }
import ./card
import ./inks { ink }
import ./route { Route }

const days_per_stroke = 3

data Stroke { from: Vec2, to: Vec2, color: Rgb }

// `pixel` is the width of one on the screen.
pub fn draw(edit pass: RenderPass, route: Route, day: F64, pixel: F32) {
  pass.draw_quads(
    gpu.Buffer.of(strokes(route, day)),
    :alpha,
    stroke => Quad.stroke(stroke.from, stroke.to, pixel * 2),
    (point, stroke) => {
      stroke.color.with_alpha(smoothstep(1.2, 0.1, stroke.distance_to(point.position_2d()) / pixel))
    },
  )
  pass.draw_quads(
    gpu.Buffer.of([route.position(day)]),
    :alpha,
    center => Quad.square(center, pixel * 14),
    (point, center) => {
      from_ring = ((point.position_2d() - center).length() / pixel - 12).abs()
      white.with_alpha(smoothstep(1.2, 0.1, from_ring) * 0.7)
    },
  )
}

fn strokes(route: Route, until: F64) -> List<Stroke> {
  var found = List<Stroke>()
  postmarks = route.card.envelope.postmarks()
  for day in route.card.launch.day()..=min(
    route.card.day,
    until.to_int_clamped(),
  ) by days_per_stroke {
    latest =
      postmarks.last_where(mark => mark.day <= day) else panic("it wasn't postmarked on Earth")
    found.push(Stroke {
      from: route.position(F64(day)),
      to: route.position(min(F64(day + days_per_stroke), until)),
      color: ink(latest.planet).mix(white, 0.3),
    })
  }

  found
}

fn Stroke.distance_to(self, point: Vec2) -> F32 { card.least_length(@from - point, @to - point) }
