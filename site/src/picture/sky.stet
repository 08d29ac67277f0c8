// The sky, and the far side of the estuary.
import shading { Rgb, Vec2, noise, rgb, smoothstep, vec2 }
import ./light { Light }
import ./view { View, coverage, horizon_y }

pub fn color_at(place: Vec2, view: View, light: Light) -> Rgb {
  // Here y is measured up from the horizon.
  at = vec2(place.x, horizon_y * view.tilt - place.y)
  open = light.haze.mix(light.zenith, smoothstep(-4, 19, at.y))
  with_hills(with_clouds(open, at, light), at, view.pixel, light)
}

fn with_clouds(behind: Rgb, at: Vec2, light: Light) -> Rgb {
  // Clouds crowd together toward the horizon.
  drift = vec2(at.x * 0.04 - light.time * 0.015, (max(at.y, 0) + 3).ln() * 3.2)
  density = billows(drift)
  underside = smoothstep(-0.1, 0.12, billows(drift + vec2(0, 0.2)) - density)
  bright = light.haze * 0.6 + light.sunlight * 0.7
  shaded = light.haze.mix(light.zenith, 0.45) * 0.95
  behind.mix(bright.mix(shaded, underside), smoothstep(0.5, 0.68, density) * 0.85)
}

fn billows(at: Vec2) -> F32 {
  noise(at) * 0.58 + noise(at * 2.7 + 5) * 0.28 + noise(at * vec2(9, 6)) * 0.14
}

fn with_hills(behind: Rgb, at: Vec2, pixel: F32, light: Light) -> Rgb {
  far = billows(vec2(at.x * 0.03, 7.3)).powi(2) * 11 + 0.5
  near = billows(vec2(at.x * 0.05, 2.6)) * 2.2 + noise(vec2(at.x * 1.7, 0)) * 0.22
  slate = light.skylight * rgb(0.2, 0.28, 0.36)
  behind
    .mix(slate.mix(light.haze, 0.3 + smoothstep(5, 0, at.y) * 0.25), coverage(at.y - far, pixel))
    .mix(slate.mix(light.haze, 0.16), coverage(at.y - near, pixel))
}
