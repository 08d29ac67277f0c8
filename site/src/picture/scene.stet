// Draws the world from far to near.
import browser
import graphics { Frame }
import shading { black }
import ../world { World }
import ./chart
import ./ground
import ./light { Light }
import ./sky
import ./tufts
import ./view { View, horizon_y }

pub fn draw(canvas: HTMLCanvasElement, world: World, view: View) {
  var frame = Frame.new(canvas)
  light = Light.new(world.seconds())
  grass = chart.render(edit frame, world.marsh)
  frame.render_to_screen(black, (edit pass) => {
    pass.camera = view.camera
    pass.fill(pixel => {
      place = pixel.position_2d()
      if view.ground_at(place).y < horizon_y {
        sky.color_at(place, view, light)
      } else {
        ground.color_at(place, grass, view, light)
      }
    })

    tufts.draw(edit pass, grass, view, light)
  })
}
