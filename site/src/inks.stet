// Each planet postmarks in its own ink, which colors the sky: its dashed ring, and the
// specks, seals and routes of the cards that it has postmarked. The postmarks on the page's
// envelopes have darker colors of their own, in style.css.
import shading { Rgb, rgb }
import ./planets { Planet }

// An ink shades from its first color to its second across a batch, from slow cards to fast ones.
table shades(planet: Planet) -> (Rgb, Rgb) {
  :mercury => (rgb(0.7, 0.6, 0.5), rgb(0.6, 0.6, 0.7))
  :venus   => (rgb(1, 0.9, 0.3), rgb(0.7, 1, 0.2))
  :earth   => (rgb(0.02, 0.62, 1), rgb(0.25, 0.12, 1))
  :mars    => (rgb(1, 0.2, 0.1), rgb(1, 0.06, 0.12))
  :jupiter => (rgb(1, 0.58, 0.08), rgb(1, 0.2, 0.04))
  :saturn  => (rgb(1, 0.2, 0.42), rgb(0.85, 0.12, 1))
  :uranus  => (rgb(0.1, 1, 0.62), rgb(0.4, 1, 0.15))
  :neptune => (rgb(0.16, 0.5, 1), rgb(0.36, 0.3, 1))
}

pub fn ink(planet: Planet, shade: F32 = 0.35) -> Rgb {
  (slow, fast) = shades(planet)
  slow.mix(fast, shade)
}
