// Everything that lies flat: turf, mud, water and the sea wall.
import graphics { Texture }
import shading { Rgb, Vec2, abs, mix, noise, rgb, sin, smoothstep, vec2 }
import ../terrain
import ./chart { Turf }
import ./light { Light, moon_at }
import ./view { View, coverage, horizon_y }

pub fn color_at(place: Vec2, grass: Texture, view: View, light: Light) -> Rgb {
  at = view.ground_at(place)
  dryness = terrain.dryness(at)
  turf = with_sea_wall(turf_color(at, chart.turf_at(grass, at), light), at)
  land = mud_color(dryness).mix(turf, coverage(terrain.mud_width - dryness, view.pixel * 2))
  lit = light.frosted(land, 0.1) * light.falling_on(at)
  tide = sin(light.time * 0.11) * 0.22
  wetness = coverage(dryness - tide, view.pixel * 1.5)
  color = lit.mix(water_color(at, tide - dryness, light), wetness)
  light.through_air(color, at)
}

// A lawn has a nap, like velvet, which shines where the wind brushes it.
fn turf_color(at: Vec2, turf: Turf, light: Light) -> Rgb {
  nap = noise(at * vec2(0.25, 0.4)) * 0.45 + noise(at * vec2(5, 4)) * 0.2 + light.gust(at) * 0.35
  lawn = lawn_color(turf) * rgb(0.5, 0.62, 0.9).mix(rgb(1.8, 1.45, 1.2), nap)
  thatch = rgb(0.15, 0.125, 0.04).mix(rgb(0.27, 0.2, 0.065), nap).mix(lawn, light.bloom * 0.7)
  lawn
    .mix(thatch, turf.roughness)
    .mix(rgb(0.12, 0.075, 0.04) * (0.6 + nap), turf.wear * turf.wear * 0.7)
}

// Stubble is pale, and deepens as it grows back.
pub fn lawn_color(turf: Turf) -> Rgb {
  rgb(0.19, 0.3, 0.06).mix(rgb(0.05, 0.19, 0.05), turf.lushness)
}

// Mud gleams where the tide has just left it, and is dark under the lip of the bank.
fn mud_color(dryness: F32) -> Rgb {
  rgb(0.3, 0.27, 0.24).mix(rgb(0.075, 0.055, 0.04), smoothstep(-0.1, terrain.mud_width, dryness))
}

fn water_color(at: Vec2, depth: F32, light: Light) -> Rgb {
  ripples = noise(vec2(at.x * 0.35 - light.time * 0.3, at.y * 2.6))
    * noise(vec2(at.x * 0.8 + light.time * 0.4, at.y * 3.4 + 9))
  steepness = smoothstep(horizon_y - 8, 14, at.y) * 0.6 + 0.2 - ripples * 0.4
  mirrored = light.haze.mix(light.zenith, steepness) * rgb(0.72, 0.82, 0.84)
  glare_x = mix(light.sun_at.x, moon_at.x, light.night)
  foam = smoothstep(0.22, 0, depth) * 0.22
  glitter = smoothstep(0.5, 0.75, ripples + smoothstep(14, 0, abs(at.x - glare_x)) * 0.5 - 0.2)
  mirrored + light.haze * foam + light.sunlight * glitter
}

// The wall is a grassy bank. Its far side is in shade, and a worn path runs along its top.
fn with_sea_wall(marsh: Rgb, at: Vec2) -> Rgb {
  grit = noise(at * vec2(3, 4))
  bank = rgb(0.05, 0.07, 0.025)
    .mix(rgb(0.13, 0.16, 0.045), smoothstep(6, 1, abs(at.y - terrain.footpath_y)))
  path = rgb(0.36, 0.29, 0.19) * (0.85 + grit * 0.3)
  marsh
    .mix(bank, smoothstep(-0.8, 0.8, at.y - terrain.depth))
    .mix(path, smoothstep(1.3, 1, distance_to_footpath(at) + grit * 0.3))
}

pub fn distance_to_footpath(at: Vec2) -> F32 {
  abs(at.y - terrain.footpath_y + sin(at.x * 0.13) * 0.4)
}
