// The page.
import browser
import ./play

view Page() {
  <main on.keydown={play.press_key(event.key)}>
    <canvas
      id="marsh"
      role="img"
      aria-label="Geese grazing a salt marsh in winter. Tap or use the arrow keys to walk, or drag to draw a route."
      on.mount={play.show_on(element)}
      on.pointerdown={play.press(event)}
      on.pointermove={play.drag(event)}
      on.pointerup={play.release()}
      on.pointercancel={play.release()}
    ></canvas>
    if play.has_gpu == false { <p>"This page needs WebGPU."</p> }
  </main>
}
