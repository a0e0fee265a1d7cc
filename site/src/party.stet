// When a card is delivered, Neptune puts on a party hat and throws confetti.
import gpu
import graphics { RenderPass }
import math { tau }
import shading {
  Quad, Rgb, Rgba, Vec2, cos, direction, exp, fract, ln, random, rgb, sin, smoothstep, vec2,
}
import ./globe { Globe }

const colors: [Rgb; _] = [
  rgb(1, 0.7, 0.08), rgb(1, 0.12, 0.35), rgb(0.1, 0.9, 0.5), rgb(0.15, 0.55, 1), rgb(1, 0.95, 0.85),
]

// Each scrap lasts this many seconds, and is then thrown again.
const scrap_seconds: F32 = 3.5

data Scrap { quad: Quad, color: Rgba }

// The first card arrived `seconds` ago. The more that were delivered, the more confetti there is.
pub fn draw(edit pass: RenderPass, neptune: Globe, delivered: Int, seconds: F32) {
  count = (ln(1 + F32(delivered)) * 60 + 40).to_int_clamped(0, 1000)
  scraps = gpu.Buffer.filled_by(count, k => scrap(k, neptune, seconds))
  pass.draw_quads(scraps, :alpha, it => it.quad, (_, it) => it.color)

  size = neptune.radius * smoothstep(0, 0.4, seconds)
  hat = Quad.rectangle(neptune.at + vec2(0.5, -1.35) * size, vec2(1.1, 1.4) * size, 0.35)
  pass.draw_quads(gpu.Buffer.of([hat]), :alpha, it => it, (pixel, _) => hat_color(pixel.uv))
}

fn scrap(index: Size, neptune: Globe, seconds: F32) -> Scrap {
  (delay, heading, strength) = (random(3 * index), random(3 * index + 1), random(3 * index + 2))
  age = fract(max(seconds / scrap_seconds - delay.powi(3), 0))

  // From far away the confetti is smaller, so that it doesn't hide the cards.
  unit = min(neptune.pixel * 1.3, neptune.radius / 16)
  distance = neptune.radius + unit * (30 + strength * 210) * (1 - exp(age * -3.5))
  center = neptune.at + direction(heading * tau + age * (strength - 0.5)) * distance
  size = vec2(7, 4 * cos(seconds * 6 + heading * 90)) * unit
  opacity = smoothstep(0, 0.02, age) * smoothstep(1, 0.6, age)
  Scrap {
    quad: Quad.rectangle(center, size, seconds * 2 + strength * 40),
    color: colors[index % colors.size].with_alpha(opacity),
  }
}

// A striped cone, with a pompom on top.
fn hat_color(uv: Vec2) -> Rgba {
  across = (uv.x - 0.5).abs()
  brim = 0.97 - across * across * 0.35
  cone = smoothstep(0, 0.03, min((uv.y - 0.1) * 0.55 - across, brim - uv.y))
  pompom = smoothstep(0.14, 0.11, ((uv - vec2(0.5, 0.12)) * vec2(1, 1.27)).length())
  stripes = colors[0].mix(colors[1], smoothstep(-0.3, 0.3, sin(uv.y * 24 + uv.x * 9)))
  stripes.mix(colors[4], pompom).with_alpha(max(cone, pompom))
}
