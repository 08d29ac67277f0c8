// January's snow. A flake has no state, since its number and the time say where it is.
import gpu
import graphics { RenderPass }
import shading { Quad, fract, random, sin, smoothstep, vec2 }
import ./light { Light }

const most_flakes = 3500

// The flakes wrap around in this part of the picture, which is more than a window shows.
const top_left = vec2(-50, -55)
const size = vec2(220, 130)

pub fn draw(edit pass: RenderPass, light: Light) {
  count = (light.snowfall * most_flakes).to_int_clamped(0, most_flakes)
  color = light.skylight * 1.2 + light.sunlight * 0.6
  pass.draw_quads(
    gpu.Buffer.of(List.filled_by(count, flake => u16(flake))),
    :alpha,
    flake => quad_of(flake, light.time),
    (pixel, _) => color.with_alpha(smoothstep(0.5, 0.2, (pixel.uv - 0.5).length())),
  )
}

fn quad_of(flake: u16, time: F32) -> Quad {
  seed = Int(flake) * 3
  nearness = random(seed)
  blown = vec2(time * 2.5 + sin(time + nearness * 90), time * 4) * (0.6 + nearness)
  share = (vec2(random(seed + 1), random(seed + 2)) + blown / size).map(fract)
  Quad.square(top_left + share * size, 0.13 + nearness.powi(3) * 0.22)
}
