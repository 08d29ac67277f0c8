// The light and the weather. Everything is colored by the same light, so that it looks like one
// place.
import shading { Rgb, Vec2, abs, exp, mix, noise, rgb, smoothstep, vec2 }
import ../calendar { Date }

pub const moon_at = vec2(70, 11)

// `time` is in seconds, and only moves the clouds, the waves and the grass. `sun_at` is measured
// up from the horizon. The last four fields each run from 0.0 to 1.0.
pub data Light {
  time: F32,
  sunlight: Rgb,
  skylight: Rgb,
  zenith: Rgb,
  haze: Rgb,
  sun_at: Vec2,
  lantern_at: Vec2,
  night: F32,
  frost: F32,
  snowfall: F32,
  bloom: F32,
}

pub fn Light.new(time: F32, date: Date, lantern_at: Vec2) -> Light {
  // A summer night is soon over.
  haste: F32 = if date.month == :summer { 2 } else { 1 }
  from_midnight = min(date.seconds_gone(), date.seconds_left()) * haste
  hour = Hour { day: smoothstep(7, 22, from_midnight), night: smoothstep(8, 2, from_midnight) }
  season = date.season()
  Light {
    time,
    sunlight: hour.pick(rgb(0.74, 0.66, 0.48), rgb(0.7, 0.3, 0.1), rgb(0.07, 0.1, 0.17)),
    skylight: hour.pick(rgb(0.42, 0.48, 0.58), rgb(0.25, 0.23, 0.4), rgb(0.04, 0.08, 0.24)),
    zenith: hour.pick(rgb(0.15, 0.32, 0.58), rgb(0.13, 0.13, 0.33), rgb(0.005, 0.01, 0.045)),
    haze: hour.pick(rgb(0.76, 0.78, 0.74), rgb(1, 0.43, 0.2), rgb(0.05, 0.085, 0.19)),
    sun_at: vec2(mix(22, 84, date.time_of_day()), 13 - 22 * exp(from_midnight * -0.11)),
    lantern_at,
    night: hour.night,
    frost: smoothstep(1.9, 0.6, abs(season - 3.3))
      * mix(0.45, 1, smoothstep(36, 14, from_midnight)),
    snowfall: smoothstep(0.4, 0.15, abs(season - 3.4)),
    bloom: smoothstep(6.4, 7.4, season) * smoothstep(8, 7.85, season),
  }
}

// When it's neither day nor night, it's twilight.
data Hour { day: F32, night: F32 }

fn Hour.pick(self, by_day: Rgb, at_twilight: Rgb, by_night: Rgb) -> Rgb {
  at_twilight.mix(by_day, @day).mix(by_night, @night)
}

// `exposure` is how well the surface catches frost.
pub fn Light.frosted(self, color: Rgb, exposure: F32) -> Rgb {
  color.mix(rgb(0.72, 0.78, 0.86), @frost * exposure)
}

// The light that falls on this part of the ground, as the clouds' shadows cross it.
pub fn Light.falling_on(self, at: Vec2) -> Rgb {
  clear = smoothstep(0.2, 0.5, noise(at * vec2(0.018, 0.03) - vec2(@time * 0.035, 4)))
  lantern = rgb(1.6, 0.95, 0.4) * (@night * exp((at - @lantern_at).length() * -0.35))
  @skylight + @sunlight * mix(0.55, 1, clear) + lantern
}

// Far things fade into the haze.
pub fn Light.through_air(self, color: Rgb, at: Vec2) -> Rgb {
  color.mix(@haze, smoothstep(45, -25, at.y) * 0.12)
}

// How hard the wind is blowing here, from 0.0 to 1.0.
pub fn Light.gust(self, at: Vec2) -> F32 {
  smoothstep(0.3, 0.9, noise(vec2(at.x * 0.06 + at.y * 0.03 - @time * 0.45, at.y * 0.08)))
}
