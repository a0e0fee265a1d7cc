// How a batch looks in the sky. Each card is a speck of light in the ink of its latest postmark.
import gpu
import graphics { Fragment, RenderPass, Texture }
import math { pi, tau }
import shading { Rgb, Vec2, cos, direction, exp, ln, random, rgb, smoothstep, vec2, white }
import ./bounds { Bounds }
import ./card { Card }
import ./dots { Dot }
import ./envelope { Day }
import ./inks { ink }
import ./itinerary { Itinerary, is_lit }
import ./planets { sun_pull }

const ember_days: F32 = 14

// `time` is how much of `today` has gone by, and `pixel` is the width of one on the screen.
pub data Spray { bounds: Bounds, today: Day, time: F32, pixel: F32, chosen: Itinerary? }

// Draws either the cards that are lit, or the others.
pub fn Spray.draw_specks(self, edit pass: RenderPass, cards: gpu.Buffer<Card>, are_lit: Bool) {
  dots.draw(
    edit pass,
    cards,
    :add,
    card => if is_lit(card.envelope, @chosen) == are_lit { @speck(card) } else { none },
    point => smoothstep(1, 0, point.length()),
  )
}

fn Spray.speck(self, card: Card) -> Dot? {
  if card.envelope.fate == :crashed { return @ember(card) }
  if not @is_aloft(card) { return none }
  radius = (1.3 + smoothstep(0.003, 0.0006, @pixel) * 0.9) * @pixel
  Dot { center: @position(card), reach: vec2(radius, radius), color: @color(card) }
}

// A crash leaves an ember, which drifts off the planet and goes out.
fn Spray.ember(self, card: Card) -> Dot? {
  age = @days_since(card.day)
  if age > ember_days or card.envelope.beside is none { return none }

  seed = Int(card.launch.time ^ card.launch.speed)
  drift = direction(random(seed) * tau) * (random(-seed) * 0.003)
  orbiting = card.at.perpendicular() * (sun_pull / card.at.length().powi(3)).sqrt()
  Dot {
    center: card.at + orbiting * (age - 1) + drift * age,
    reach: vec2(1.3, 1.3) * @pixel,
    color: rgb(1, 0.1, 0.02) * (1 - age / ember_days).powi(2),
  }
}

// A lost card is still shown on the day that it's lost, so the fan stays up when the flight ends.
pub fn Spray.is_aloft(self, card: Card) -> Bool {
  is_thrown = @days_since(card.launch.day()) >= card.launch.time_of_day()
  is_thrown and card.day == @today and card.envelope.fate is :flying | :lost
}

// The cards have been flown to the end of today, so this goes back by the hours that are left.
pub fn Spray.position(self, card: Card) -> Vec2 { card.at - card.velocity * (1 - @time) }

pub fn Spray.days_since(self, day: Day) -> F32 { F32(@today - day) + @time }

// A fresh postmark shines for a few days. Stripes of equal speed show how the fan is stretched.
fn Spray.color(self, card: Card) -> Rgb {
  postmark = card.envelope.latest_postmark()
  shine = 1 + 2 * exp(@days_since(postmark.day) * -0.15)
  shade = 1 - @bounds.place_of(card.launch).y
  stripe = 0.55 + 1.6 * cos(shade * pi * 12).powi(12)
  ink(postmark.planet, shade) * (shine * stripe)
}

// A pixel may hold one card or thousands. Its brightness goes by the logarithm of that, so a lone
// card can be seen and a dense fold keeps its color.
pub fn develop(light: Rgb) -> Rgb {
  cards = max(max(light.r, light.g), max(light.b, 0.0001))
  level = ln(1 + cards * 1.5) * 0.25
  (light / cards).mix(white, smoothstep(0.5, 2.2, level)) * min(level, 1)
}

// Dimming each card wouldn't do, since a fold of thousands would still outshine a lit one. So all
// the dimmed cards in a pixel give this much light between them, which is gray and less than one's.
pub fn dimmed(light: Rgb) -> Rgb {
  seen = develop(light)
  white * (max(seen.r, max(seen.g, seen.b)) * 0.1)
}

const blur_samples = 24

// Turning by this much each time spreads samples evenly around a point.
const golden_angle: F32 = 2.4

// The soft light around the cards. `size` is that of the picture, in the page's pixels.
pub fn glow(pixel: Fragment, specks: Texture, size: Vec2) -> Rgb {
  var sum = shading.black
  for k in 0..blur_samples {
    offset = direction(F32(k) * golden_angle) * (F32(k) * 0.6)
    weight = (1 - F32(k) / blur_samples).powi(2)
    sum += develop(pixel.sample(specks, pixel.uv + offset / size).rgb()) * weight
  }

  sum / blur_samples
}
