// The sky, and the far side of the estuary.
import shading { Rgb, Vec2, exp, floor, fract, noise, rgb, sin, smoothstep, vec2 }
import ./light { Light, moon_at }
import ./view { View, coverage, horizon_y }

pub fn color_at(place: Vec2, view: View, light: Light) -> Rgb {
  // Here y is measured up from the horizon.
  at = vec2(place.x, horizon_y * view.tilt - place.y)
  open = light.haze.mix(light.zenith, smoothstep(-4, 19, at.y))
  heavens = open + sun(at, light) + moon_and_stars(at, view.pixel, light.time) * light.night
  with_hills(with_clouds(heavens, at, light), at, view.pixel, light)
}

fn sun(at: Vec2, light: Light) -> Rgb {
  distance = (at - light.sun_at).length()
  light.sunlight * (smoothstep(1.7, 1.4, distance) * 3 + exp(distance * -0.2) * 0.8)
}

// Each square of the sky has one star, and most of them are too faint to see.
fn moon_and_stars(at: Vec2, pixel: F32, time: F32) -> Rgb {
  crescent = max((at - moon_at).length() - 1.5, 1.35 - (at - moon_at + vec2(0.7, -0.3)).length())
  square = (at / 2).map(floor)
  luck = noise(square * 7)
  star_at = (square + vec2(fract(luck * 91), fract(luck * 57)) * 0.8 + 0.1) * 2
  twinkle = luck.powi(4) * (0.8 + sin(time * 3 + luck * 400) * 0.2)
  rgb(0.9, 0.92, 1)
    * (coverage(crescent, pixel) + coverage((at - star_at).length() - 0.07, pixel) * twinkle)
}

fn with_clouds(behind: Rgb, at: Vec2, light: Light) -> Rgb {
  // Clouds crowd together toward the horizon.
  drift = vec2(at.x * 0.04 - light.time * 0.015, (max(at.y, 0) + 3).ln() * 3.2)
  density = billows(drift)
  underside = smoothstep(-0.1, 0.12, billows(drift + vec2(0, 0.2)) - density)
  bright = light.haze * 0.6 + light.sunlight * 0.7
  shaded = light.haze.mix(light.zenith, 0.45) * 0.95
  behind.mix(bright.mix(shaded, underside), smoothstep(0.5, 0.78, density) * 0.8)
}

fn billows(at: Vec2) -> F32 {
  noise(at) * 0.58 + noise(at * 2.7 + 5) * 0.28 + noise(at * vec2(9, 6)) * 0.14
}

fn with_hills(behind: Rgb, at: Vec2, pixel: F32, light: Light) -> Rgb {
  far = billows(vec2(at.x * 0.03, 7.3)).powi(2) * 11 + 0.5
  near = billows(vec2(at.x * 0.05, 2.6)) * 2.2 + noise(vec2(at.x * 1.7, 0)) * 0.22
  slate = light.skylight * rgb(0.1, 0.2, 0.36)
  behind
    .mix(slate.mix(light.haze, 0.22 + smoothstep(5, 0, at.y) * 0.25), coverage(at.y - far, pixel))
    .mix(slate.mix(light.haze, 0.1), coverage(at.y - near, pixel))
}
