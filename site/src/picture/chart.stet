// Carries the marsh to the GPU, as a texture with a pixel for each patch.
import gpu
import graphics { Frame, Texture }
import shading { Vec2, noise, rgba, smoothstep, transparent, vec2 }
import ../grazing
import ../marsh { Marsh }
import ../terrain { depth, width }

pub fn render(edit frame: Frame, marsh: Marsh) -> Texture {
  // Mud is charted as tall grass, or every creek would seem to have a lawn along its bank.
  var heights = List.filled(width * depth, F32(grazing.tallest_leaf))
  for patch in marsh.grassy { heights[patch] = F32(marsh.sward.leaf(patch)) }
  leaves = gpu.Buffer.of(heights)
  frame.render_to_texture(width, depth, transparent, (edit pass) => {
    pass.fill_with_alpha(:replace, pixel => {
      rgba(leaves.items().get(pixel.row() * width + pixel.column()) else 0, 0, 0, 1)
    })
  })
}

// Each of these runs from 0.0 to 1.0. As grass grows from stubble, it's first lush and then rough.
pub data Turf { lushness: F32, roughness: F32 }

// The noise hides the patches' square corners.
pub fn turf_at(chart: Texture, at: Vec2) -> Turf {
  ragged = at + vec2(noise(at * 1.3), noise(at * 1.3 + 40)) - 0.5
  leaf = chart.sample(ragged / vec2(width, depth)).r
  Turf { lushness: smoothstep(40, 380, leaf), roughness: smoothstep(350, 800, leaf) }
}
