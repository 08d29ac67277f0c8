// Carries the marsh to the GPU, as a texture with a pixel for each patch. Red is the height of its
// grass, green is the geese's unease, and blue is how trodden it is.
import gpu
import graphics { Frame, Texture }
import shading { Vec2, noise, rgba, smoothstep, transparent, vec2 }
import ../grazing
import ../habits { Habits }
import ../marsh { Marsh }
import ../terrain { depth, width }

pub fn render(edit frame: Frame, marsh: Marsh, habits: Habits) -> Texture {
  // Mud is charted as tall grass, or every creek would seem to have a lawn along its bank.
  var heights = List.filled(width * depth, F32(grazing.tallest_leaf))
  for patch in marsh.grassy { heights[patch] = F32(marsh.sward.leaf(patch)) }

  (leaves, unease, wear) =
    (gpu.Buffer.of(heights), gpu.Buffer.of(habits.unease), gpu.Buffer.of(habits.wear))
  frame.render_to_texture(width, depth, transparent, (edit pass) => {
    pass.fill_with_alpha(:replace, pixel => {
      patch = pixel.row() * width + pixel.column()
      rgba(leaves.items()[patch], unease.items()[patch], wear.items()[patch], 1)
    })
  })
}

// Each of these runs from 0.0 to 1.0. As grass grows from stubble, it's first lush and then rough.
pub data Turf { lushness: F32, roughness: F32, unease: F32, wear: F32 }

// The noise hides the patches' square corners.
pub fn turf_at(chart: Texture, at: Vec2) -> Turf {
  ragged = at + vec2(noise(at * 1.3), noise(at * 1.3 + 40)) - 0.5
  outside = (ragged - terrain.keep_inside(ragged, 0)).length()
  wilderness = rgba(grazing.tallest_leaf, 0, 0, 1)
  patch = chart.sample(ragged / vec2(width, depth)).mix(wilderness, smoothstep(0, 3, outside))
  Turf {
    lushness: smoothstep(40, 380, patch.r),
    roughness: smoothstep(350, 800, patch.r),
    unease: patch.g,
    wear: patch.b,
  }
}
