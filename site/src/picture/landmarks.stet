// A lighthouse, a moored boat, and the stakes of an old salmon net.
import gpu
import graphics { RenderPass }
import shading { Quad, Rgba, Vec2, abs, direction, exp, rgb, saturate, sin, step, vec2 }
import ./light { Light }
import ./shapes { Paint, ellipse, limb }
import ./view { View, horizon_y }

const timber = rgb(0.05, 0.035, 0.03)
const whitewash = rgb(0.85, 0.84, 0.8)
const red_lead = rgb(0.45, 0.08, 0.05)
const rock = rgb(0.07, 0.08, 0.11)

type Kind = lighthouse | boat | stake
data Landmark { kind: Kind, at: Vec2 }

const landmarks: List<Landmark> = [
  Landmark { kind: :lighthouse, at: vec2(57, horizon_y + 1.5) },
  Landmark { kind: :boat, at: vec2(107, -5) },
] + List.filled_by(9, k => Landmark { kind: :stake, at: vec2(1.5, -9) + vec2(0.8, 1.3) * F32(k) })

pub fn draw(edit pass: RenderPass, view: View, light: Light) {
  pass.draw_quads(
    gpu.Buffer.of(landmarks),
    :premultiplied,
    landmark => Quad.square(view.project(landmark.at, altitude: 3.5), 4),
    (pixel, landmark) => landmark.color_at(pixel.position_2d(), view, light),
  )
}

// In each of the figures, y runs up from the waterline.
fn Landmark.color_at(self, place: Vec2, view: View, light: Light) -> Rgba? {
  at = (place - view.project(@at)) * vec2(1, -1)
  if at.y < 0 { return none }
  var paint = Paint { size: view.pixel }
  match @kind {
    :lighthouse => paint_lighthouse(edit paint, at)
    :boat => paint_boat(edit paint, at.rotate(direction(sin(light.time * 1.1) * 0.04)))
    :stake => paint.add(limb(at, Vec2.zero(), vec2(sin(@at.y * 7) * 0.2, 1.6), 0.09, 0.06), timber)
  }

  flash = if @kind == :lighthouse { saturate(sin(light.time * 2.5) + 0.3) * light.night } else { 0 }
  glow = rgb(3, 2.3, 1.1) * (flash * exp((at - vec2(0, 4.3)).length() * -2.4))
  paint.lit_by(light.falling_on(@at)) + glow.with_alpha(0)
}

fn paint_lighthouse(edit paint: Paint, at: Vec2) {
  tower = max(abs(at.x) - 0.55 + at.y * 0.06, at.y - 4)
  stripes = red_lead.mix(whitewash, step(0.4, abs(at.y - 2.5)))
  paint.add(limb(at, vec2(0, 4), vec2(0, 4.5), 0.25, 0.22), rock)
  paint.add(tower, stripes * (0.85 - at.x * 0.5))
  paint.add(limb(at, vec2(-0.45, 4), vec2(0.45, 4), 0.06, 0.06), rock)
  paint.add(ellipse(at, vec2(0.3, sin(at.x * 4) * 0.08), vec2(2.6, 0.6)), rock)
}

fn paint_boat(edit paint: Paint, at: Vec2) {
  above_gunwale = at.y - 0.7 - at.x * at.x * 0.06
  hull = max(ellipse(at, vec2(0, 1), vec2(2.7, 1.5)), above_gunwale)
  paint.add(limb(at, vec2(-0.7, 0.5), vec2(-0.7, 5), 0.07, 0.04), timber)
  paint.add(limb(at, vec2(-0.6, 1.4), vec2(2, 1.6), 0.2, 0.1), red_lead)
  paint.add(hull, rgb(0.02, 0.09, 0.17))
  paint.add(max(hull, -0.18 - above_gunwale), whitewash)
}
