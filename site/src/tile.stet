// The color of a launch on the chart. The nearer its card has come to Neptune, the brighter it is,
// and its hue says whether that was early, on the day or late.
import shading { Rgb, fract, ln, rgb, smoothstep, white }
import ./card { Card }
import ./envelope { Day }

pub const delivered = white
const wreck = rgb(0.014, 0.001, 0.003)

// A wreck is so dark that its swatch would be lost against the desk, so the key brightens it.
pub const wreck_in_key = wreck * rgb(4.5, 3, 2)

const unhelped = rgb(0.13, 0.32, 1.2)
const helped = rgb(0.55, 0.26, 1.3)

pub fn color_of(card: Card, birthday: Day) -> Rgb {
  envelope = card.envelope
  if envelope.fate == :delivered { return delivered }
  if envelope.fate == :crashed and envelope.beside != some(:neptune) { return wreck }

  days_late = F32(card.nearest.day - birthday)
  shade(card.nearest.distance, days_late, is_helped: envelope.postmarks().size > 1)
}

// A tile that's off the chosen way turns gray, so that it can't be taken for a lit one that's only
// far off. Even a white one is then darker than those.
pub fn dimmed(color: Rgb) -> Rgb {
  level = max(color.r, max(color.g, color.b))
  white * (level / (5 + 55 * level))
}

// Far from Neptune the day means little, so a tile there shows whether a planet has had a hand.
pub fn shade(distance: F32, days_late: F32, is_helped: Bool) -> Rgb {
  distant = if is_helped { helped } else { unhelped }
  hue = timing_color(days_late).mix(distant, smoothstep(1.1, 2.4, distance))
  hue * (brightness(distance) * terrace(distance))
}

// Distances and days both go by their logarithms, so one scale serves the widest fan and the
// narrowest.
fn remoteness(distance: F32) -> F32 { ln(1 + distance / 0.03) }

fn brightness(distance: F32) -> F32 {
  0.035 + max(1 - remoteness(distance) / 5.6, 0).pow(1.5) * 0.9
}

// Shades the chart like a contour map, so that its slopes can be seen.
fn terrace(distance: F32) -> F32 { 1 - fract(remoteness(distance) * 2 + distance * 4) * 0.45 }

fn timing_color(days_late: F32) -> Rgb {
  off = ln(1 + days_late.abs())
  (near, far) = if days_late < 0 {
    (rgb(0.05, 0.9, 0.5), rgb(0.03, 0.3, 1))
  } else {
    (rgb(1, 0.2, 0.1), rgb(0.85, 0.06, 0.65))
  }

  rgb(1, 0.75, 0.08).mix(near, smoothstep(0, 3.2, off)).mix(far, smoothstep(2.8, 4.9, off))
}
