// The standing grass. A tuft has no state: its row and column say where it is, and the chart says
// how tall.
import graphics { RenderPass, Texture }
import shading { Rgb, Rgba, Vec2, Vec4, abs, floor, fract, mix, noise, rgb, sin, smoothstep, vec2 }
import ../terrain
import ./chart { Turf }
import ./ground
import ./light { Light }
import ./view { View, coverage }

const spacing = vec2(0.85, 0.8)
const half_width = 0.75
const tallest = 3
const blade_count = 5

// A tuft is two triangles. Here y runs from its foot to its top.
const corners: [Vec2; 6] = [
  vec2(-1, 0), vec2(1, 0), vec2(-1, 1), vec2(-1, 1), vec2(1, 0), vec2(1, 1),
]

// `luck` is a random number that makes it differ from its neighbors.
data Tuft { at: Vec2, luck: F32, turf: Turf, tussock: F32, height: F32 }

// What one corner of a tuft passes to its pixels. `offset.x` is in paces from the tuft's middle.
data Corner { offset: Vec2, luck: F32, foot_color: Rgb, tip_color: Rgb, flower: Rgba, plume: F32 }

// Only the tufts in view are drawn, a whole row at a time, from far to near.
pub fn draw(edit pass: RenderPass, grass: Texture, view: View, light: Light) {
  first = (view.ground_at(view.camera.top_left - vec2(tallest, 0)) / spacing).map(floor)
  counts = view.ground_at(view.camera.size + vec2(tallest + 2, tallest + 1)) / spacing
  pass.draw(
    :triangles,
    6 * counts.x.to_int_clamped(0, 1000),
    counts.y.to_int_clamped(0, 1000),
    :alpha,
    (vertex, row) => {
      tuft = try Tuft.in_cell(first + vec2(F32(vertex / 6), F32(row)), grass)
      tuft.corner(corners[vertex % 6] * vec2(half_width, 1), view, light)
    },
    (_, corner, _) => color_at(corner, view.pixel),
  )
}

// At whole numbers, noise is simply random.
fn Tuft.in_cell(cell: Vec2, grass: Texture) -> Tuft? {
  at = (cell + vec2(noise(cell), noise(cell + 300))) * spacing
  dryness = terrain.dryness(at)
  if dryness < terrain.mud_width or ground.distance_to_footpath(at) < 1.3 { return none }

  var turf = chart.turf_at(grass, at)
  luck = noise(cell + 600)
  if luck < turf.wear * 0.6 { return none }
  on_wall = smoothstep(-1, 2, at.y - terrain.depth) * smoothstep(7, 4, at.y - terrain.footpath_y)
  turf.roughness = mix(turf.roughness, 0.64, on_wall)

  // Rank grass gathers into tussocks, and runs to seed there and along the water.
  tussock = smoothstep(0.45, 0.85, noise(at * 0.42) + smoothstep(3, 1, dryness) * 0.2)
  rankness = turf.roughness * turf.roughness * (1 - turf.wear * 0.85)
  Tuft { at, luck, turf, tussock, height: 0.24 + rankness * (0.72 + luck * 0.6 + tussock * 1.1) }
}

fn Tuft.corner(self, offset: Vec2, view: View, light: Light) -> (Vec4, Corner) {
  (gust, lit, roughness) = (light.gust(@at), light.falling_on(@at), @turf.roughness)
  lean = 0.08 + gust * 0.4 + sin(light.time * 2.3 + @luck * 9) * 0.05
  place = view.project(@at) + vec2(offset.x, 0) + vec2(lean, -1) * (@height * offset.y)
  foot = ground.lawn_color(@turf).mix(rgb(0.12, 0.1, 0.03) * (1 - @tussock * 0.4), roughness)
  tip = @tip_color(light.bloom) * (0.8 + @luck * 0.3 * roughness + gust * 0.3)
  flowering = smoothstep(0.62, 0.7, noise(@at * 0.2 + 7) * 0.6 + @luck * 0.4) * roughness
  corner = Corner {
    offset,
    luck: @luck,
    foot_color: light.through_air(light.frosted(foot, 0.12) * lit, @at),
    tip_color: light.through_air(light.frosted(tip, 0.14 + roughness * 0.66) * lit, @at),
    flower: (flower_color(@luck) * lit).with_alpha(light.bloom * flowering),
    plume: smoothstep(1.7, 2.4, @height),
  }

  (view.camera.project(place), corner)
}

fn Tuft.tip_color(self, bloom: F32) -> Rgb {
  rust = smoothstep(0.4, 0.85, noise(@at * 0.11 + 20))
  tall = rgb(0.68, 0.52, 0.22).mix(rgb(0.5, 0.25, 0.09), rust).mix(rgb(0.22, 0.45, 0.11), bloom)
  (ground.lawn_color(@turf) * 1.7)
    .mix(rgb(0.3, 0.37, 0.09), smoothstep(0.1, 0.55, @turf.roughness))
    .mix(tall, smoothstep(0.45, 1, @turf.roughness))
}

// Thrift is pink, and sea lavender is mauve.
fn flower_color(luck: F32) -> Rgb {
  rgb(0.95, 0.36, 0.55).mix(rgb(0.5, 0.36, 0.9), fract(luck * 13))
}

// The blades fan out from the foot and taper, and the tallest end in plumes of seed.
fn color_at(corner: Corner, pixel: F32) -> Rgba? {
  var cover: F32 = 0
  for blade in 0..blade_count {
    side = F32(blade) / (blade_count - 1) * 2 - 1
    chance = fract(corner.luck * 37 * F32(blade + 1))
    along = corner.offset.y / (0.6 + chance * 0.4)
    middle = side * (0.25 + along * along * 0.25) + (chance - 0.5) * 0.25
    thickness = 0.065 * (1 - along) + corner.plume * 0.06 * smoothstep(0.18, 0, abs(along - 0.84))
    blade_cover = coverage(abs(corner.offset.x - middle) - thickness, pixel)
    cover = max(cover, blade_cover * smoothstep(1, 0.92, along))
  }

  color = corner.foot_color.mix(corner.tip_color, smoothstep(0, 0.8, corner.offset.y))
  petals = coverage(((corner.offset - vec2(0, 0.82)) * vec2(1, 1.5)).length() - 0.22, pixel)
  color.with_alpha(cover * smoothstep(0, 0.15, corner.offset.y))
    .mix(corner.flower.rgb().opaque(), petals * corner.flower.a)
}
