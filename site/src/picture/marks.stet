// Marks that are drawn over the marsh to help the viewer, and aren't part of it.
import gpu
import graphics { RenderPass, Texture }
import shading { Quad, Rgb, Rgba, Vec2, abs, fract, rgb, smoothstep, vec2 }
import ./chart
import ./goose_figure { GooseFigure, in_front_at }
import ./shapes { Paint, ellipse, limb }
import ./view { View, coverage }

const outline = rgb(0.05, 0.025, 0.01)
const chalk = rgb(0.9, 0.85, 0.7)
const gold = rgb(1, 0.62, 0.08)
const madder = rgb(0.4, 0.02, 0.07)

// How far along a goose's back the pin may go. Any further forward, and it could hide the face.
const pin_places: [F32; 5] = [0.5, 0.6, 0.7, 0.8, 0.9]

// `followed` is the number of the goose that the telescope follows.
pub data Marks { followed: Int, shows_unease: Bool }

pub fn draw_route(edit pass: RenderPass, route: [Vec2], view: View) {
  pass.draw_quads(
    gpu.Buffer.of(route.map(at => view.project(at))),
    :premultiplied,
    place => Quad.square(place, 0.6),
    (pixel, place) => outlined(ellipse(pixel.position_2d(), place, vec2(0.27, 0.2)), chalk, view),
  )
}

// `geese` run from far to near.
pub fn draw_pin(edit pass: RenderPass, number: Int, geese: [GooseFigure], view: View) {
  pass.draw_quads(
    gpu.Buffer.of([pin_tip(number, geese, view)]),
    :premultiplied,
    tip => Quad.square(tip, pin_length(view) * 2),
    (pixel, tip) => pin_at(pixel.position_2d(), tip, view),
  )
}

// The tip takes the first of its places that no other goose hides, if there is one.
fn pin_tip(number: Int, geese: [GooseFigure], view: View) -> Vec2 {
  goose = geese.first_where(figure => figure.number == number) else panic("no such goose")
  places = pin_places.map(along => goose.back_at(along, view))
  places.first_where(place => in_front_at(place, geese, view)?.number == number) else places[0]
}

fn pin_length(view: View) -> F32 { view.camera.size.y.sqrt() * 0.12 }

fn pin_at(place: Vec2, tip: Vec2, view: View) -> Rgba {
  length = pin_length(view)
  outlined(limb(place, tip, tip - vec2(0, length), 0, length / 2), gold, view)
}

fn outlined(shape: F32, color: Rgb, view: View) -> Rgba {
  var paint = Paint { size: view.pixel }
  paint.add(shape - 0.08, outline, opacity: 0.6)
  paint.add(shape, color)
  paint.color
}

// The hatching thickens with the geese's unease.
pub fn draw_unease(edit pass: RenderPass, grass: Texture, view: View) {
  pass.fill_with_alpha(:alpha, pixel => {
    place = pixel.position_2d()
    unease = chart.turf_at(grass, view.ground_at(place)).unease
    stripe = coverage(abs(fract((place.x - place.y) * 0.6) - 0.5) - unease * 0.3, view.pixel)
    madder.with_alpha(unease * 0.2 + stripe * 0.45 * smoothstep(0.03, 0.2, unease))
  })
}
