// Draws a small shape of one color for each card of a batch.
import gpu
import graphics { Blend, RenderPass }
import shading { Rgb, Vec2, vec2 }
import ./card { Card }

// `reach` goes from the center to the bottom right corner.
pub data Dot { center: Vec2, reach: Vec2, color: Rgb }

// `opacity` is given a point of the dot, from (-1, -1) to (1, 1). This is several times quicker
// than draw_quads for so many, since it draws one instance and finds each color at the corners.
pub fn draw(
  edit pass: RenderPass,
  cards: gpu.Buffer<Card>,
  blend: Blend,
  dot_for: pure fn(Card) -> Dot?,
  opacity: pure fn(Vec2) -> F32,
) {
  camera = pass.camera
  pass.draw(
    :triangles,
    cards.size * corners.size,
    1,
    blend,
    (number, _) => {
      dot = try dot_for(cards.items()[number / corners.size])
      corner = corners[number % corners.size]
      (camera.project(dot.center + dot.reach * corner), (corner, dot.color))
    },
    (_, (point, color), _) => color.with_alpha(opacity(point)),
  )
}

const corners: [Vec2; _] = [
  vec2(-1, -1), vec2(1, -1), vec2(-1, 1), vec2(-1, 1), vec2(1, -1), vec2(1, 1),
]
