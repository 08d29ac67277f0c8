// The light and the wind. Everything is colored by the same light, so that it looks like one place.
import shading { Rgb, Vec2, mix, noise, rgb, smoothstep, vec2 }

// `time` is in seconds, and only moves the clouds, the waves and the grass.
pub data Light { time: F32, sunlight: Rgb, skylight: Rgb, zenith: Rgb, haze: Rgb }

pub fn Light.new(time: F32) -> Light {
  Light {
    time,
    sunlight: rgb(0.72, 0.64, 0.48),
    skylight: rgb(0.42, 0.48, 0.58),
    zenith: rgb(0.17, 0.33, 0.56),
    haze: rgb(0.78, 0.78, 0.72),
  }
}

// The light that falls on this part of the ground, as the clouds' shadows cross it.
pub fn Light.falling_on(self, at: Vec2) -> Rgb {
  clear = smoothstep(0.2, 0.5, noise(at * vec2(0.018, 0.03) - vec2(@time * 0.035, 4)))
  @skylight + @sunlight * mix(0.55, 1, clear)
}

// Far things fade into the haze.
pub fn Light.through_air(self, color: Rgb, at: Vec2) -> Rgb {
  color.mix(@haze, smoothstep(45, -25, at.y) * 0.12)
}

// How hard the wind is blowing here, from 0.0 to 1.0.
pub fn Light.gust(self, at: Vec2) -> F32 {
  smoothstep(0.3, 0.9, noise(vec2(at.x * 0.06 + at.y * 0.03 - @time * 0.45, at.y * 0.08)))
}
