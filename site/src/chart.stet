// The chart has a tile for each launch. The nearer its card has come to Neptune, the brighter it
// is, and its hue says whether that was early, on the day or late.
import browser
import graphics { Frame }
import shading { Camera2d, Rgb, fract, ln, rgb, smoothstep, vec2, white }
import ./batch { Batch }
import ./card { Approach, Card }
import ./dots { Dot }
import ./envelope { Day }
import ./inks { ink }
import ./throw { Throw }

const untried = rgb(0.002, 0.0025, 0.007)
const wreck = rgb(0.012, 0.001, 0.002)

pub fn draw(canvas: HTMLCanvasElement, throw: Throw, batch: Batch) {
  (bounds, birthday) = (throw.bounds, throw.errand.birthday)
  tile = vec2(
    F32(throw.spread.tile_width) / F32(bounds.seconds()),
    F32(throw.spread.tile_height) / F32(bounds.speeds()),
  )

  // The tiles overlap a little, so that rounding can't leave cracks between them.
  reach = tile * 0.55
  Frame.new(canvas).render_to_screen(untried, (edit pass) => {
    pass.camera = Camera2d { top_left: vec2(0, 0), size: vec2(1, 1) }
    dots.draw(
      edit pass,
      batch.cards,
      :replace,
      card => Dot { center: bounds.place_of(card.launch), reach, color: color_of(card, birthday) },
      _ => 1,
    )
  })
}

// Far from Neptune the day means little, so a tile there has the ink of its latest postmark.
pub fn color_of(card: Card, birthday: Day) -> Rgb {
  (envelope, distance) = (card.envelope, card.nearest.distance)
  if envelope.fate == :delivered { return white }
  if envelope.fate == :crashed and envelope.beside != some(:neptune) { return wreck }

  timing = timing_color(F32(card.nearest.day - birthday))
  hue = timing.mix(ink(envelope.latest_postmark().planet, 0.7), smoothstep(1.1, 2.4, distance))
  hue * (brightness(distance) * terrace(distance))
}

// Distances and days both go by their logarithms, so one scale serves the widest fan and the
// narrowest.
fn remoteness(distance: F32) -> F32 { ln(1 + distance / 0.03) }

fn brightness(distance: F32) -> F32 {
  0.035 + max(1 - remoteness(distance) / 5.6, 0).pow(1.5) * 0.9
}

// Shades the chart like a contour map, so that its slopes can be seen.
fn terrace(distance: F32) -> F32 { 1 - fract(remoteness(distance) * 2 + distance * 4) * 0.45 }

fn timing_color(days_late: F32) -> Rgb {
  off = ln(1 + days_late.abs())
  (near, far) = if days_late < 0 {
    (rgb(0.05, 0.9, 0.5), rgb(0.03, 0.3, 1))
  } else {
    (rgb(1, 0.2, 0.1), rgb(0.85, 0.06, 0.65))
  }

  rgb(1, 0.75, 0.08).mix(near, smoothstep(0, 3.2, off)).mix(far, smoothstep(2.8, 4.9, off))
}
