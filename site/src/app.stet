// The page: it steps the world 60 times a second, and draws it on each frame.
import browser
import gpu
import graphics
import shading { vec2 }
import ./picture/scene
import ./picture/view { View }
import ./vigilance { ticks_per_second }
import ./world { World }

var screen: HTMLCanvasElement? = none
var has_gpu: Bool? = none

// A browser may take its GPU away, as after a long sleep, and then have none for a while.
task find_gpu {
  loop {
    @has_gpu = await gpu.start()
    if @has_gpu == true {
      await gpu.lost()
      @has_gpu = none
    }

    await sleep(2s)
  }
}

task play {
  run while @has_gpu == true and @screen is some(canvas)

  var world = World.new(1)
  var last_frame = await Window.next_frame(), ticks_due = 0.25
  loop {
    now = await Window.next_frame()

    // A hidden tab gets no frames, so the gap is limited.
    ticks_due += min(now - last_frame, 250.0) / 1000.0 * ticks_per_second
    last_frame = now
    while ticks_due >= 1 {
      world.step()
      ticks_due -= 1
    }

    graphics.resize_to_display(canvas)
    scene.draw(canvas, world, View.of_marsh(vec2(F32(canvas.width), F32(canvas.height)), 60))
  }
}

view Page() {
  <main>
    <canvas
      id="marsh"
      role="img"
      aria-label="A salt marsh in winter."
      on.mount={@screen = element}
    ></canvas>
    if @has_gpu == false { <p>"This page needs WebGPU."</p> }
  </main>
}
