// The page: the marsh, and the cards that lie over it.
import browser
import widgets/tooltips { Tooltips }
import ./census { Tally }
import ./flock { Flock }
import ./grazing { Grazer, Sward }
import ./migration { fat_reserves, thin_reserves }
import ./notebook { Notebook }
import ./play
import ./portrait { percent_of_bar }
import ./report
import ./steering
import ./vigilance { Head }
import ./walker { Walker }
import ./walks { Walks }
import ./world { World }

// A step of the world is proved to keep the rules, and nothing on the page goes around it.
claim never uses Grazer.bite except [World.step]
claim never uses Grazer.burn_a_blade except [World.step]
claim never uses Grazer.begin_winter except [World.step]
claim never uses Flock.come_back except [World.step]
claim never uses Head.tick except [World.step]
claim never uses Head.look_up except [World.step]
claim never uses Sward.grow except [World.step, World.new]
claim never uses Walks.count except [World.step]

// Nor does anything replace a route, add to it or hand it over behind the steering's back.
claim never uses Walker.go_to except [steering.press, steering.press_arrow]
claim never uses Walker.add_to_route except [steering.move, steering.press_arrow]

claim never uses Walker.hand_route_to except [
  steering.press,
  steering.release,
  steering.press_arrow,
]

view Page() {
  <main on.keydown={play.press_key(event)}>
    <canvas
      id="marsh"
      role="img"
      aria-label="Geese grazing a salt marsh in winter. Tap or use the arrow keys to walk. Drag, or hold Shift with the arrows, to draw a route."
      on.mount={play.show_on(element)}
      on.pointerdown={play.press(event)}
      on.pointermove={play.move(event)}
      on.pointerup={play.release(event)}
      on.pointercancel={play.release(event)}
    ></canvas>
    if play.has_gpu == true {
      <FieldNotes notes={play.notes}/>
      <Controls/>
    }
    <Telescope/>
    <Tooltips popup_class="tip"/>
    if play.shows_report {
      <WinterReport notes={play.notes}/>
    }
    if play.has_gpu == false { <p class="card notice">"This page needs WebGPU."</p> }
  </main>
}

view Controls() {
  <footer class="controls">
    <p class="card">
      "Tap" <span class="keys">" or use arrows"</span> " to walk. Drag"
      <span class="keys">" or add Shift"</span>
      " to make a habit of a route. The geese will mow around it."
    </p>
    <button class="card" aria-pressed={play.shows_unease} on.click={play.toggle_unease()}>
      "Where they fear you"
    </button>
    <button class="card" aria-pressed={play.is_hurrying} on.click={play.toggle_hurry()}>
      "Hurry the winter"
    </button>
  </footer>
}

view FieldNotes(notes: Notebook) {
  <header class="card notes">
    <h1>"The Goose Lawn"</h1>
    <p class="date">
      <em>{notes.month.title}</em>
      if notes.month.has_geese {
        " of winter {notes.winter} · {notes.outlook.geese} geese · {notes.lawns.percent}% lawn"
      }
    </p>
    if notes.month.has_geese {
      <TimeBudget place="At the edge" tally={notes.edge}/>
      <TimeBudget place="In the middle" tally={notes.middle}/>
    }
  </header>
}

view TimeBudget(place: Str, tally: Tally) {
  <p class="budget">
    "{place}: {tally.percent_watching()}% on watch, {tally.eaten_per_second()} blades a second"
    <span class="bar"><span style.width="{tally.percent_watching()}%"></span></span>
  </p>
}

view WinterReport(notes: Notebook) {
  <section class="card report" role="status">
    <h2>"The geese have gone north"</h2>
    <p>{report.on_lawns(notes.lawns)}</p>
    <p>{report.on_flushes(notes.flushes)}</p>
    <p>{report.on_leaving(notes.outlook)}</p>
    <p>"Fat geese bring young, and thin ones seldom return."</p>
    <p><em>{report.on_returning(notes.outlook)}</em></p>
  </section>
}

view Telescope() {
  <aside class="telescope" aria-label="Telescope" hidden={not play.shows_telescope}>
    if play.portrait is some(goose) {
      <div class="card portrait">
        <h2>"{goose.name}, " <em>{goose.doing}</em></h2>
        if not goose.is_flying {
          <p>{goose.neighbors}</p>
          <p>{goose.fright}</p>
          <p>{goose.watch}</p>
        }
        <p>{goose.eaten}</p>
        <p>{goose.reserves}</p>
        <ReservesBar percent_full={goose.percent_full}/>
      </div>
    }
    <button
      aria-label="Watch another goose"
      data-tip="Click for another goose, or point at one on the marsh"
      on.click={play.follow_another()}
    >
      <canvas
        id="eyepiece"
        width="336"
        height="336"
        on.mount={play.show_telescope_on(element)}
      ></canvas>
    </button>
  </aside>
}

// Each label is on its own side of its mark.
view ReservesBar(percent_full: F64) {
  <div class="gauge">
    <span class="level" style.width="{percent_full}%"></span>
    <span class="thin" style.width="{percent_of_bar(thin_reserves)}%">"thin"</span>
    <span class="fat" style.left="{percent_of_bar(fat_reserves)}%">"fat"</span>
  </div>
}
