// The walker, in a red coat. In the figure, x runs forward and y up from the feet.
import gpu
import graphics { RenderPass }
import shading { Quad, Rgba, Vec2, abs, black, rgb, sin, smoothstep, vec2 }
import ../walker { Walker }
import ./light { Light }
import ./shapes { Paint, ellipse, limb }
import ./view { View }

const coat = rgb(0.62, 0.035, 0.025)
const trousers = rgb(0.02, 0.03, 0.06)
const skin = rgb(0.72, 0.42, 0.28)
const wool = rgb(0.9, 0.85, 0.7)
const hazel = rgb(0.07, 0.035, 0.015)

data WalkerFigure { at: Vec2, facing: F32, swing: F32, waterline: F32 }

pub fn draw(edit pass: RenderPass, walker: Walker, view: View, light: Light) {
  figure = WalkerFigure {
    at: walker.at,
    facing: walker.facing,
    swing: if walker.is_walking { sin(walker.stride * 1.7) } else { 0.25 },
    waterline: if walker.is_wading() { 0.8 } else { -1 },
  }

  pass.draw_quads(
    gpu.Buffer.of([figure]),
    :premultiplied,
    shown => Quad.square(view.project(shown.at, altitude: 2.2), 2.8),
    (pixel, shown) => shown.color_at(pixel.position_2d(), view, light),
  )
}

fn WalkerFigure.color_at(self, place: Vec2, view: View, light: Light) -> Rgba? {
  at = (place - view.project(@at)) * vec2(@facing, -1) + vec2(0, max(@waterline, 0))
  if at.y < @waterline { return none }
  var paint = Paint { size: view.pixel }
  paint.add(ellipse(at, Vec2.zero(), vec2(1.2, 0.3)), black, opacity: 0.35)
  paint.add(min(leg(at, @swing), leg(at, -@swing)), trousers)

  bobbing = at + vec2(0, abs(@swing) * 0.08)
  @paint_coat_and_stick(edit paint, bobbing)
  paint_head(edit paint, bobbing, light.time)
  paint.lit_by(light.falling_on(@at))
}

fn leg(at: Vec2, swing: F32) -> F32 {
  (knee, heel) = (vec2(swing * 0.35 + 0.1, 0.95), vec2(swing * 0.65, 0.14))
  boot = limb(at, heel, heel + vec2(0.25, 0), 0.15, 0.1)
  min(boot, min(limb(at, vec2(0, 1.8), knee, 0.24, 0.18), limb(at, knee, heel, 0.18, 0.14)))
}

fn WalkerFigure.paint_coat_and_stick(self, edit paint: Paint, at: Vec2) {
  hand = vec2(0.7 - @swing * 0.2, 2.35)
  body = max(limb(at, vec2(0.05, 3.05), vec2(-0.03, 1.7), 0.42, 0.58), 1.5 - at.y)
  paint.add(limb(at, hand + vec2(0, 0.3), vec2(1.1 - @swing * 0.5, 0.05), 0.06, 0.04), hazel)
  paint.add(body, coat * (0.7 + smoothstep(-0.5, 0.4, at.x) * 0.5))
  paint.add(ellipse(at, hand, vec2(0.17, 0.15)), skin)
  paint.add(limb(at, vec2(0, 3.1), hand - vec2(0.15, -0.05), 0.19, 0.14), coat * 0.6)
}

fn paint_head(edit paint: Paint, at: Vec2, time: F32) {
  scarf_end = vec2(-0.85, 3.2 + sin(time * 6) * 0.14)
  paint.add(ellipse(at, vec2(0.13, 3.85), vec2(0.32, 0.35)), skin)
  paint.add(max(ellipse(at, vec2(0.09, 4), vec2(0.37, 0.42)), 3.92 - at.y + at.x * 0.25), trousers)
  paint.add(ellipse(at, vec2(0, 4.5), vec2(0.15, 0.15)), wool)
  paint.add(limb(at, vec2(0.28, 3.46), vec2(-0.15, 3.52), 0.13, 0.15), wool)
  paint.add(limb(at, vec2(-0.15, 3.5), scarf_end, 0.11, 0.09), wool)
}
