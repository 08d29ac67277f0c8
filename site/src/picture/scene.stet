// Draws the world from far to near.
import browser
import gpu
import graphics { Frame, RenderPass }
import shading { black }
import ../world { World }
import ./chart
import ./goose_figure { GooseFigure }
import ./ground
import ./landmarks
import ./light { Light }
import ./marks { Marks }
import ./sky
import ./snow
import ./tufts
import ./view { View, horizon_y }
import ./walker_figure

pub fn draw(canvas: HTMLCanvasElement, world: World, view: View, marked: Marks) {
  var frame = Frame.new(canvas)
  light = Light.new(world.seconds(), world.date, world.walker.at)
  grass = chart.render(edit frame, world.marsh, world.habits)
  geese = goose_figure.far_to_near(world.geese())
  frame.render_to_screen(black, (edit pass) => {
    pass.camera = view.camera
    pass.fill(pixel => {
      place = pixel.position_2d()
      if view.ground_at(place).y < horizon_y {
        sky.color_at(place, view, light)
      } else {
        ground.color_at(place, grass, view, light)
      }
    })

    landmarks.draw(edit pass, view, light)
    tufts.draw(edit pass, grass, view, light)
    if marked.shows_unease { marks.draw_unease(edit pass, grass, view) }
    marks.draw_route(edit pass, world.walker.route, view)
    walker_figure.draw(edit pass, world.walker, view, light)
    draw_geese(edit pass, geese, view, light)
    snow.draw(edit pass, light)
    marks.draw_pin(edit pass, marked.followed, geese, view)
  })
}

fn draw_geese(edit pass: RenderPass, figures: [GooseFigure], view: View, light: Light) {
  geese = gpu.Buffer.of(figures)
  pass.draw_quads(
    geese,
    :premultiplied,
    goose => goose.shadow_quad(view),
    (pixel, goose) => goose.shadow_at(pixel.uv),
  )
  pass.draw_quads(
    geese,
    :premultiplied,
    goose => goose.quad(view),
    (pixel, goose) => goose.color_at(pixel.position_2d(), view, light),
  )
}
