// The page.
import browser
import ./play

view Page() {
  <main on.keydown={play.press_key(event.key)}>
    <canvas
      id="marsh"
      role="img"
      aria-label="Geese grazing a salt marsh in winter. Tap or use the arrow keys to walk, or drag to draw a route."
      on.mount={play.show_on(element)}
      on.pointerdown={play.press(event)}
      on.pointermove={play.move(event)}
      on.pointerup={play.release()}
      on.pointercancel={play.release()}
    ></canvas>
    <Telescope/>
    if play.has_gpu == false { <p class="card notice">"This page needs WebGPU."</p> }
  </main>
}

view Telescope() {
  <aside class="telescope" aria-label="Telescope" hidden={play.portrait is none}>
    if play.portrait is some(goose) {
      <div class="card portrait">
        <h2>"{goose.ring}, " <em>{goose.doing}</em></h2>
        <p>{goose.neighbors}</p>
        <p>{goose.fright}</p>
        <p>{goose.watch}</p>
        <p>{goose.eaten}</p>
      </div>
    }
    <button
      aria-label="Watch another goose"
      title="Watch another goose"
      on.click={play.watch_another()}
    >
      <canvas
        id="eyepiece"
        width="336"
        height="336"
        on.mount={play.show_telescope_on(element)}
      ></canvas>
    </button>
  </aside>
}
