// The part of the solar system that's on the screen.
import shading { Camera2d, Vec2, vec2 }

pub const least_radius: F32 = 0.12
pub const most_radius: F32 = 8

// A circle of this `radius` just fits in the picture, whose `size` is in the page's pixels.
pub data Camera { center: Vec2 = vec2(0, 0), radius: F32 = 7, size: Vec2 = vec2(800, 600) }

// The width of one pixel, in AU.
pub fn Camera.pixel(self) -> F32 { 2 * @radius / min(@size.x, @size.y) }

pub fn Camera.to_screen(self, at: Vec2) -> Vec2 { (at - @center) / @pixel() + @size / 2 }

pub fn Camera.to_world(self, point: Vec2) -> Vec2 { (point - @size / 2) * @pixel() + @center }

pub fn Camera.rectangle(self) -> Camera2d {
  Camera2d { top_left: @to_world(vec2(0, 0)), size: @size * @pixel() }
}

// Drags the picture so that what was at `from` is at `to`, and enlarges it about that point.
pub fn Camera.drag(edit self, from: Vec2, to: Vec2, scale: F32) {
  held = @to_world(from)
  @radius = (@radius / max(scale, 0.001)).clamp(least_radius, most_radius)
  @center = (@center + held - @to_world(to)).map(it => it.clamp(-most_radius, most_radius))
}
