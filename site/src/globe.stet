// How a planet looks: a banded ball that's lit by the Sun, inside the dashed ring of its reach.
import shading { Quad, Rgb, Rgba, Vec2, Vec3, exp, noise, rgb, sin, smoothstep, vec2 }
import ./inks { ink }
import ./planets { Planet }

// The ground is patched with `marks`. A `stretch` above 1 draws those out into bands.
data Paint { ground: Rgb, marks: Rgb, stretch: F32 = 1 }

table paint_of(planet: Planet) -> Paint {
  :mercury => Paint { ground: rgb(0.5, 0.45, 0.4), marks: rgb(0.25, 0.22, 0.2) }
  :venus   => Paint { ground: rgb(1, 0.82, 0.45), marks: rgb(0.8, 0.5, 0.18), stretch: 1.5 }
  :earth   => Paint { ground: rgb(0.03, 0.25, 0.9), marks: rgb(0.2, 0.65, 0.2) }
  :mars    => Paint { ground: rgb(0.85, 0.24, 0.08), marks: rgb(0.4, 0.1, 0.05) }
  :jupiter => Paint { ground: rgb(0.95, 0.76, 0.52), marks: rgb(0.58, 0.2, 0.07), stretch: 2.6 }
  :saturn  => Paint { ground: rgb(0.95, 0.76, 0.48), marks: rgb(0.7, 0.42, 0.26), stretch: 3 }
  :uranus  => Paint { ground: rgb(0.42, 0.9, 0.82), marks: rgb(0.25, 0.7, 0.7), stretch: 2 }
  :neptune => Paint { ground: rgb(0.05, 0.17, 0.9), marks: rgb(0.14, 0.38, 1), stretch: 2.2 }
}

// `pixel` is the width of one on the screen.
pub data Globe { planet: Planet, at: Vec2, radius: F32, pixel: F32 }

// From far away a planet is drawn larger than it is, so that it can still be seen.
pub fn Globe.new(planet: Planet, day: F64, pixel: F32) -> Globe {
  Globe { planet, at: planet.position(day), radius: planet.radius * max(1, pixel * 120), pixel }
}

pub fn all_on(day: F64, pixel: F32) -> List<Globe> {
  Planet.all.map(it => Globe.new(it, day, pixel))
}

pub fn Globe.quad(self) -> Quad {
  Quad.square(@at, max(@planet.reach, @radius * 2.4) + @pixel * 2)
}

// The result is premultiplied, so that the glow adds light while the ball hides what's behind it.
pub fn Globe.color_at(self, at: Vec2, seconds: F32) -> Rgba {
  point = (at - @at) / @radius
  edge = @pixel / @radius
  cover = smoothstep(1 + edge * 0.7, 1 - edge * 0.7, point.length())
  behind = @halo(at - @at).with_alpha(0)
  if point.length() > 2.4 { return behind }

  ball = behind.mix(@surface(point, seconds).opaque(), cover)
  if @planet == :saturn {
    ball.mix(rgb(0.75, 0.58, 0.42).opaque(), rings(point, cover))
  } else {
    ball
  }
}

const tilt = vec2(0.94, 0.34)

// `point` is measured from the center, in radii.
fn Globe.surface(self, point: Vec2, seconds: F32) -> Rgb {
  normal = Vec3.of(point, max(1 - point.length_squared(), 0).sqrt())
  paint = paint_of(@planet)
  wrapped = point.rotate(tilt) * (2.9 - normal.z) + vec2(seconds * 0.4, 5)
  swirl = noise(wrapped * 2.5) * 0.45
  marked = noise(wrapped * vec2(1 / paint.stretch.powi(2), paint.stretch) + swirl)
  sunward = Vec3.of(@at.normalize_or_zero() * -0.75, 0.66)
  daylight = smoothstep(-0.1, 0.95, normal.dot(sunward))
  paint.ground.mix(paint.marks, smoothstep(0.35, 0.7, marked))
    * (rgb(0.03, 0.04, 0.08) + daylight * 0.92)
}

fn Globe.halo(self, offset: Vec2) -> Rgb {
  (distance, reach) = (offset.length(), @planet.reach)
  dashes = smoothstep(-0.3, 0.3, sin(offset.y.atan2(offset.x) * 36))
  ring = smoothstep(1.2, 0.2, (distance - reach).abs() / @pixel) * dashes * 0.12
  air = exp(min(1 - distance / @radius, 0) * 5) * 0.22
  ink(@planet) * ring * smoothstep(6, 30, reach / @pixel) + paint_of(@planet).ground * air
}

// How much Saturn's rings hide at a point. Their far half passes behind the ball.
fn rings(point: Vec2, ball_cover: F32) -> F32 {
  flat = point.rotate(tilt) * vec2(1, 2.8)
  across = flat.length()
  band = smoothstep(1.25, 1.4, across) * smoothstep(2.25, 2.1, across)
  gap = smoothstep(0.02, 0.08, (across - 1.85).abs())
  band * gap * (0.75 + sin(across * 30) * 0.1) * (if flat.y < 0 { 1 - ball_cover } else { 1 })
}
