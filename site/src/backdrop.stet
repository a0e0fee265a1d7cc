// What's behind the cards: the night, its stars, the orbits and the Sun.
import shading { Rgb, Vec2, exp, floor, fract, noise, rgb, sin, smoothstep, vec2 }
import ./camera { Camera }
import ./planets { sun_radius }

const star_spacing: F32 = 31

// The soft part of the night, which can be drawn small and stretched.
pub fn haze(at: Vec2, camera: Camera) -> Rgb {
  place = distant(at, camera) / 420
  wisps = noise(place * 2.3 + 7) * 0.6 + noise(place * 5.9) * 0.28 + noise(place * 14.3) * 0.12
  cloud = smoothstep(0.25, 1.1, noise(place + wisps * 0.8) * 0.65 + wisps * 0.5)
  tint = rgb(0.001, 0.008, 0.019).mix(rgb(0.011, 0.003, 0.020), noise(place * 0.8 + 31))
  sunlight = rgb(1, 0.36, 0.09) * (0.03 * exp(at.length() * -2.2))
  rgb(0.0014, 0.0018, 0.006) + tint * cloud + sunlight
}

// The sharp part, which is added to the haze.
pub fn lights(at: Vec2, camera: Camera, seconds: F32) -> Rgb {
  from_orbit = (at.length() - planets.lane_of(at).orbit).abs() / camera.pixel()
  orbit = rgb(0.010, 0.014, 0.028) * smoothstep(1.2, 0.2, from_orbit)
  stars(distant(at, camera), seconds) + orbit + sun(at, camera.pixel(), seconds)
}

// A place among the stars, in pixels. They're so far away that the camera barely shifts them.
fn distant(at: Vec2, camera: Camera) -> Vec2 { camera.to_screen(at) + camera.center * 40 + 2000 }

fn stars(place: Vec2, seconds: F32) -> Rgb {
  cell = (place / star_spacing).map(floor)
  luck = noise(cell)
  center = cell + vec2(fract(luck * 37), fract(luck * 591)) * 0.8 + 0.1
  spot = smoothstep(1.3, 0, (place - center * star_spacing).length())
  twinkle = 0.8 + 0.2 * sin(seconds * 1.5 + luck * 400)
  rgb(0.6, 0.75, 1).mix(rgb(1, 0.8, 0.6), fract(luck * 83)) * (spot * twinkle * luck.powi(7) * 0.3)
}

fn sun(at: Vec2, pixel: F32, seconds: F32) -> Rgb {
  height = at.length() / sun_radius - 1
  if height > 6 { return shading.black }

  flames = noise(at.normalize_or_zero() * 4 + vec2(seconds * 0.25, 9 - height * 0.3))
  corona = rgb(1, 0.42, 0.08) * exp(max(height, 0) * (flames * 3 - 6.5)) * 0.8
    + rgb(0.14, 0.04, 0.01) * exp(max(height, 0) * -1.3)
  grain = noise(at * 45 + seconds * 0.2) * 0.15
  face = rgb(1.2, 1.05, 0.7).mix(rgb(1.1, 0.6, 0.14), smoothstep(-0.7, 0.2, height + grain))
  corona.mix(face, smoothstep(pixel, -pixel, height * sun_radius))
}
