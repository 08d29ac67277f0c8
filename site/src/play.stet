// Runs the world: it steps it 60 times a second, draws each frame, and passes on the viewer's
// input.
import browser
import gpu
import graphics
import shading { Vec2, mix, vec2 }
import ./calendar { ticks_per_second }
import ./goose { Goose }
import ./notebook { Notebook }
import ./picture/marks { Marks }
import ./picture/scene
import ./picture/view { View }
import ./portrait { Portrait }
import ./steering { Arrow }
import ./telescope
import ./world { World }

const hurried_speed = 5

// Nothing in the world lives on the GPU, so losing the GPU doesn't lose the winter.
var world = World.opening(1)
var screen: HTMLCanvasElement? = none
pub var has_gpu: Bool? = none
pub var notes = Notebook.of(@world)
pub var is_hurrying = false
pub var shows_unease = false

// A narrow window follows the walker, except while a route is being dragged out on it.
var focus_x: F32 = 50

// `followed` is the number of the telescope's goose. It has a portrait only while it's in sight.
var eyepiece: HTMLCanvasElement? = none
var followed = 1
pub var portrait: Portrait? = none
pub live shows_telescope = @portrait is not none

// The report takes the telescope's place, so in April it waits for that goose to fly out of sight.
pub live shows_report = not @notes.month.has_geese and not @shows_telescope

pub fn show_on(canvas: HTMLCanvasElement) { @screen = canvas }
pub fn show_telescope_on(canvas: HTMLCanvasElement) { @eyepiece = canvas }

// A browser may take its GPU away, as after a long sleep, and then have none for a while.
task find_gpu {
  loop {
    @has_gpu = await gpu.start()
    if @has_gpu == true {
      await gpu.lost()
      @has_gpu = none
    }

    await sleep(2s)
  }
}

// Figures that changed on every frame couldn't be read.
task take_notes {
  loop {
    await sleep(500ms)
    @notes.update(@world)
  }
}

task animate {
  run while @has_gpu == true and @screen is some(canvas)

  // A quarter of a tick in hand keeps a jittery clock from giving one frame two and the next none.
  var last_frame = await Window.next_frame(), ticks_due = 0.25
  loop {
    now = await Window.next_frame()

    // A hidden tab gets no frames, so the gap is limited.
    seconds = min(now - last_frame, 250.0) / 1000.0
    last_frame = now
    speed: F64 = if @is_hurrying { hurried_speed } else { 1 }
    ticks_due += seconds * speed * ticks_per_second
    while ticks_due >= 1 {
      @world.step()
      ticks_due -= 1
    }

    if not @world.walker.is_route_being_dragged() {
      @focus_x = mix(@focus_x, wanted_focus_x(), F32(seconds * speed).clamp(0, 1))
    }

    // If the followed goose hasn't come back from the north, this is another.
    geese = @world.geese()
    goose = telescope.goose_for(@followed, geese)
    follow(goose)
    draw(canvas, goose)
  }
}

// It leans toward the larger flock, as far as it can without losing sight of the walker.
fn wanted_focus_x() -> F32 {
  @world.larger_flock().destination().x.clamp(@world.walker.at.x - 18, @world.walker.at.x + 18)
}

fn follow(goose: Goose) {
  @followed = goose.number
  @portrait = if telescope.is_in_sight(goose) {
    Portrait.of(goose, @world.flock_of(goose.number).activity, @world.marsh, @world.date.month)
  } else {
    none
  }
}

// Draws the marsh, and the goose that's followed in the eyepiece.
fn draw(canvas: HTMLCanvasElement, goose: Goose) {
  graphics.resize_to_display(canvas)
  view = View.of_marsh(vec2(F32(canvas.width), F32(canvas.height)), @focus_x)
  marks = Marks { followed: goose.number, shows_unease: @shows_unease }
  scene.draw(canvas, @world, view, marks)

  if @shows_telescope and @eyepiece is some(eyepiece) {
    middle = view.project(goose.at, altitude: goose.altitude + 1)
    scene.draw(eyepiece, @world, view.close_up(middle, F32(eyepiece.width)), marks)
  }
}

// ## Input

pub fn toggle_hurry() { @is_hurrying = not @is_hurrying }
pub fn toggle_unease() { @shows_unease = not @shows_unease }

// The picture that the pointer is over, and its place in that picture.
fn under(event: PointerEvent) -> (View, Vec2) {
  pixels = vec2(F32(event.width), F32(event.height)).max(vec2(1, 1))
  view = View.of_marsh(pixels, @focus_x)
  (view, view.camera.top_left + vec2(F32(event.x), F32(event.y)) * view.pixel)
}

pub fn press(event: PointerEvent) {
  // Another button may open a menu, which would swallow its release. So may Ctrl, on a Mac.
  if event.button != 0 or event.ctrl { return }
  (view, place) = under(event)
  steering.press(edit @world.walker, event.id, view.ground_at(place))
}

pub fn move(event: PointerEvent) {
  (view, place) = under(event)
  steering.move(edit @world.walker, event.id, view.ground_at(place))
  if not @world.walker.is_route_being_dragged() and not event.touch {
    @followed = telescope.pointed_at(place, @world.geese(), view) else @followed
  }
}

pub fn follow_another() { @followed = telescope.next_after(@followed, @world.geese()) }

pub fn release(event: PointerEvent) { steering.release(edit @world.walker, event.id) }

table way_for(key: Str) -> Vec2? {
  "ArrowLeft"  => vec2(-1, 0)
  "ArrowRight" => vec2(1, 0)
  "ArrowUp"    => vec2(0, -1)
  "ArrowDown"  => vec2(0, 1)
  else         => none
}

pub fn press_key(event: KeyEvent) {
  // These are the browser's shortcuts.
  if event.alt or event.ctrl or event.meta { return }
  way = way_for(event.key) else return
  arrow = Arrow { way, has_shift: event.shift, is_repeat: event.repeat }
  steering.press_arrow(edit @world.walker, arrow)
}
