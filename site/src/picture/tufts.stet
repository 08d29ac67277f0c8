// The standing grass. A tuft has no state: its number says where it is, and the chart how tall.
import graphics { RenderPass, Texture }
import shading { Rgb, Rgba, Vec2, Vec4, abs, fract, mix, noise, random, rgb, smoothstep, vec2 }
import ../terrain
import ./chart
import ./ground
import ./light { Light }
import ./view { View, coverage }

// The rows reach past both sides of the marsh, for the sake of wide windows.
const left_edge = -50
const columns = 260
const rows = 118
const spacing = vec2(0.85, 0.8)

const half_width = 0.75
const blade_count = 5

// What one corner of a tuft passes to its pixels. `offset.x` is in paces from the tuft's middle,
// and `offset.y` runs from 0.0 at its foot to 1.0 at its top.
data Corner { offset: Vec2, foot_color: Rgb, tip_color: Rgb, flower: Rgba, plume: F32 }

pub fn draw(edit pass: RenderPass, grass: Texture, view: View, light: Light) {
  pass.draw(
    :triangle_strip,
    4,
    columns * rows,
    :alpha,
    (corner, tuft) => corner_of(tuft, corner, grass, view, light),
    (_, corner, tuft) => color_at(corner, random(tuft), view.pixel),
  )
}

fn place_of(tuft: Size) -> Vec2 {
  jitter = vec2(random(tuft * 4 + 1), random(tuft * 4 + 2))
  (vec2(F32(tuft % columns), F32(tuft / columns)) + jitter) * spacing + vec2(left_edge, 0)
}

fn corner_of(
  tuft: Size,
  corner: Size,
  grass: Texture,
  view: View,
  light: Light,
) -> (Vec4, Corner)? {
  at = place_of(tuft)
  if not view.shows(view.project(at), 4) { return none }
  dryness = terrain.dryness(at)
  if dryness < terrain.mud_width or ground.distance_to_footpath(at) < 1.3 { return none }

  luck = random(tuft * 4 + 3)
  on_wall = smoothstep(-1, 2, at.y - terrain.depth) * smoothstep(7, 4, at.y - terrain.footpath_y)
  turf = chart.turf_at(grass, at)
  roughness = mix(turf.roughness, 0.58, on_wall)

  if luck < turf.wear * 0.6 { return none }

  // Rank grass gathers into tussocks, and runs to seed there and along the water.
  tussock = smoothstep(0.45, 0.85, noise(at * 0.42) + smoothstep(3, 1, dryness) * 0.2)
  height =
    0.16 + roughness * roughness * (0.8 + luck * 0.6 + tussock * 1.1) * (1 - turf.wear * 0.85)
  gust = light.gust(at)
  lean = (0.08 + gust * 0.4 + (light.time * 2.3 + luck * 9).sin() * 0.05) * height

  offset = vec2((F32(corner % 2) * 2 - 1) * half_width, F32(corner / 2))
  place = view.project(at) + vec2(offset.x + lean * offset.y, -height * offset.y)
  (green, lit) = (ground.lawn_color(turf), light.falling_on(at))
  foot = green.mix(rgb(0.12, 0.1, 0.03), roughness) * (1 - tussock * roughness * 0.4)
  tip = tip_color(at, green, roughness, light.bloom) * (0.8 + luck * 0.3 * roughness + gust * 0.3)
  (
    view.camera.project(place),
    Corner {
      offset,
      foot_color: light.through_air(light.frosted(foot, 0.12) * lit, at),
      tip_color: light.through_air(light.frosted(tip, 0.14 + roughness * 0.66) * lit, at),
      flower: (flower_color(luck) * lit).with_alpha(
        light.bloom * smoothstep(0.62, 0.7, noise(at * 0.2 + 7) * 0.6 + luck * 0.4) * roughness
      ),
      plume: smoothstep(1.7, 2.4, height),
    },
  )
}

fn tip_color(at: Vec2, green: Rgb, roughness: F32, bloom: F32) -> Rgb {
  straw =
    rgb(0.68, 0.5, 0.2).mix(rgb(0.5, 0.24, 0.08), smoothstep(0.4, 0.85, noise(at * 0.11 + 20)))
  (green * 1.6)
    .mix(rgb(0.3, 0.37, 0.09), smoothstep(0.1, 0.55, roughness))
    .mix(straw.mix(rgb(0.22, 0.45, 0.11), bloom), smoothstep(0.45, 1, roughness))
}

// Thrift is pink, and sea lavender is mauve.
fn flower_color(luck: F32) -> Rgb {
  rgb(0.95, 0.36, 0.55).mix(rgb(0.5, 0.36, 0.9), fract(luck * 13))
}

// The blades fan out from the foot and taper, and the tallest end in plumes of seed.
fn color_at(corner: Corner, luck: F32, pixel: F32) -> Rgba? {
  var cover: F32 = 0
  for blade in 0..blade_count {
    side = F32(blade) / (blade_count - 1) * 2 - 1
    chance = fract(luck * 37 * F32(blade + 1))
    along = corner.offset.y / (0.6 + chance * 0.4)
    middle = side * (0.25 + along * along * 0.25) + (chance - 0.5) * 0.25
    thickness = 0.065 * (1 - along) + corner.plume * 0.06 * smoothstep(0.18, 0, abs(along - 0.84))
    blade_cover = coverage(abs(corner.offset.x - middle) - thickness, pixel)
    cover = max(cover, blade_cover * smoothstep(1, 0.92, along))
  }

  color = corner.foot_color.mix(corner.tip_color, smoothstep(0, 0.8, corner.offset.y))
  petals = coverage(((corner.offset - vec2(0, 0.82)) * vec2(1, 1.5)).length() - 0.22, pixel)
  color.with_alpha(cover * smoothstep(0, 0.15, corner.offset.y))
    .mix(corner.flower.rgb().opaque(), petals * corner.flower.a)
}
