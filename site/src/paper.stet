// A few cards of each batch are drawn large, as tumbling envelopes, to show what the specks are.
import gpu
import graphics { RenderPass }
import shading { Quad, Rgb, Rgba, Vec2, cos, random, rgb, smoothstep, vec2 }
import ./card { Card }
import ./director { scout_index }
import ./inks { ink }
import ./itinerary { is_lit }
import ./spray { Spray }

const sheet_count = 60

// `width` is in pixels, and `light` is how squarely the paper faces the viewer, unless it's dimmed.
data Sheet { quad: Quad, width: F32, light: F32, seal: Rgb }

// The followed card is the largest, and is drawn last.
pub fn draw(edit pass: RenderPass, cards: gpu.Buffer<Card>, followed: Size, spray: Spray) {
  indexes = gpu.Buffer.of(List.filled_by(sheet_count, k => scout_index(k, cards.size)) + [followed])
  sheets = gpu.Buffer.filled_by(indexes.size, k => {
    width: F32 = if k == sheet_count { 16 } else { 5 + 5 * smoothstep(0.012, 0.002, spray.pixel) }
    sheet_for(cards.items()[indexes.items()[k]], random(k), width, spray)
  })

  pass.draw_quads(sheets, :alpha, sheet => sheet.quad, (pixel, sheet) => sheet.color_at(pixel.uv))
}

fn sheet_for(card: Card, luck: F32, width: F32, spray: Spray) -> Sheet {
  spin = spray.days_since(card.launch.day()) * (luck - 0.5) * 0.08 + luck * 50
  light = 0.7 + 0.3 * cos(spin * 1.7)
  size = if spray.is_aloft(card) { vec2(1, 0.72 * light) * width * spray.pixel } else { vec2(0, 0) }
  seal = ink(card.envelope.latest_postmark().planet) * 0.7
  shown = if is_lit(card.envelope, spray.chosen) { light } else { light * 0.06 }
  Sheet { quad: Quad.rectangle(spray.position(card), size, spin), width, light: shown, seal }
}

fn Sheet.color_at(self, uv: Vec2) -> Rgba {
  from_middle = (uv - 0.5).abs()
  crease = smoothstep(0.13, 0, (uv.y - 0.62 + from_middle.x * 1.2).abs())
  sealed = smoothstep(0.2, 0.1, ((uv - vec2(0.5, 0.58)) * vec2(1, 0.72)).length())
  paper = (rgb(1, 0.92, 0.76) * (1 - crease * 0.6)).mix(@seal, sealed) * @light
  paper.with_alpha(smoothstep(0.5, 0.5 - 1 / @width, max(from_middle.x, from_middle.y)))
}
