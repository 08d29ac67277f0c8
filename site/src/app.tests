// How a test opens the page on a GPU, works it, and looks at what it draws. The tests that use
// these helpers are in page_tests/, by subject.
import shading { Vec2, vec2 }
import test_tabs { BrowserTab, TestColor, css, open_blank_tab, open_tab, wait }
import ./goose { Goose }
import ./helpers { locate, run_for }
import ./picture/goose_figure { GooseFigure }
import ./picture/view { View }

with test_tabs

// ## Opening the page, and passing time

// Leaves the page 0.4 seconds after it opened. A test that looks at that moment's picture has to
// ask for it to be drawn.
pub fn open_marsh(is_drawn: Bool = false, has_touch_screen: Bool = false) -> BrowserTab {
  tab = open_blank_tab()
  tab.add_gpu()
  if has_touch_screen { tab.add_touch_screen() }
  tab.resize(960, 600)
  tab.set_frame_rate(5)
  tab.visit("/")
  tab.set_gpu_drawing(false)
  if is_drawn { let_pass(tab, 400ms) } else { wait(400ms) }
  tab
}

// Drawing in software is slow, so this only draws the last frame.
pub fn let_pass(tab: BrowserTab, time: Duration) {
  wait(time - 200ms)
  tab.set_gpu_drawing(true)
  wait(200ms)
  tab.set_gpu_drawing(false)
}

// The `time` is by the viewer's clock, and five times as much passes on the marsh.
pub fn hurry_for(tab: BrowserTab, time: Duration) {
  tab.click("Hurry the winter")
  wait(time)
  tab.click("Hurry the winter")
}

// The page's world, if it's left alone for this much of the marsh's time since the page opened. It
// says where to look for things.
pub fn twin_at(time: Duration) -> World {
  var world = World.opening(1)
  run_for(edit world, time)
  world
}

// ## Looking at the marsh

// Where a place on the ground is in a window of 960 by 600. It's worked out by hand, so that a
// mistake in the page's own camera shows up.
pub fn on_screen(at: Vec2, altitude: F32 = 0) -> (F64, F64) {
  (F64(at.x * 8), F64(600 - (93 - at.y) * 4.278 - altitude * 8))
}

pub fn color_of(tab: BrowserTab, at: Vec2, altitude: F32 = 0) -> TestColor {
  (x, y) = on_screen(at, altitude: altitude)
  tab.color_at(css("#marsh"), x, y)
}

// Where a point of a goose's figure is in the window.
fn pixel_on(goose: Goose, point: Vec2) -> (F64, F64) {
  (ground, altitude) = locate(GooseFigure.of(goose), point)
  on_screen(ground, altitude: altitude)
}

pub fn color_on(tab: BrowserTab, goose: Goose, point: Vec2) -> TestColor {
  (x, y) = pixel_on(goose, point)
  tab.color_at(css("#marsh"), x, y)
}

// The four pixels around a point of a goose's figure.
pub fn colors_around(tab: BrowserTab, goose: Goose, point: Vec2) -> List<TestColor> {
  (x, y) = pixel_on(goose, point)
  [(-0.5, -0.5), (0.5, -0.5), (-0.5, 0.5), (0.5, 0.5)].map(
    ((right, down)) => tab.color_at(css("#marsh"), x + right, y + down)
  )
}

// How much the brightness jumps from one pixel to the next, on average, along a short line.
pub fn grain_at(tab: BrowserTab, at: Vec2) -> Int {
  greens = List.filled_by(13, k => color_of(tab, at + vec2(F32(k) / 8, 0)).g)
  List.filled_by(12, k => (greens[k + 1] - greens[k]).abs()).sum() / 12
}

pub fn shows_walker(tab: BrowserTab, at: Vec2) -> Bool {
  coat = color_of(tab, at, altitude: 2)
  coat.r > 2 * coat.g and coat.r > 120
}

// The coat reaches half a pace to either side of the walker.
pub fn shows_walker_within_a_pace(tab: BrowserTab, at: Vec2) -> Bool {
  [-0.5, 0.0, 0.5].any(aside => shows_walker(tab, at + vec2(F32(aside), 0)))
}

pub fn shows_dots(tab: BrowserTab, places: [Vec2]) -> List<Bool> {
  places.map(at => is_white(color_of(tab, at)))
}

pub fn is_black(color: TestColor) -> Bool { max(color.r, color.g) < 75 }
pub fn is_white(color: TestColor) -> Bool { min(color.r, color.b) > 170 }
pub fn is_pale(color: TestColor) -> Bool { min(color.r, color.b) > 130 }
pub fn is_blue(color: TestColor) -> Bool { color.b > color.r + 15 and color.b > 100 }
pub fn is_green(color: TestColor) -> Bool { color.g > color.r + 15 and color.g > color.b + 25 }
pub fn is_tawny(color: TestColor) -> Bool { color.r >= color.g and color.g > color.b + 15 }
pub fn is_brown(color: TestColor) -> Bool { 75 < color.r < 140 and color.r > color.g + 20 }
pub fn is_gold(color: TestColor) -> Bool { color.r > 240 and color.b < 100 }

// ## Pointing and touching

pub fn point_to(tab: BrowserTab, at: Vec2) {
  (x, y) = on_screen(at)
  tab.point_at(css("#marsh"), x, y)
}

// A goose's body is drawn over the ground a little way behind its feet.
pub fn point_to_goose(tab: BrowserTab, goose: Goose) { point_to(tab, goose.at - vec2(0, 1.4)) }

pub fn draw_route(tab: BrowserTab, places: [Vec2]) {
  point_to(tab, places[0])
  tab.pointer_down()
  for at in places { point_to(tab, at) }
  tab.pointer_up()
}

pub fn tap(tab: BrowserTab, at: Vec2) { draw_route(tab, [at]) }

pub fn put_finger(tab: BrowserTab, at: Vec2, finger: Int = 1) {
  (x, y) = on_screen(at)
  tab.finger_down(css("#marsh"), x, y, finger: finger)
}

pub fn slide_finger(tab: BrowserTab, to: Vec2) {
  (x, y) = on_screen(to)
  tab.finger_move(css("#marsh"), x, y)
}

// A tap misses by a few thousandths of a pace, which over a winter is enough to move the lawns.
pub fn where_tap_lands(at: Vec2) -> Vec2 {
  (x, y) = on_screen(at)
  view = View.of_marsh(vec2(960, 600), 60)
  view.ground_at(view.camera.top_left + vec2(F32(x), F32(y)) * view.pixel)
}

// ## The GPU

test "a browser with no GPU is told so" {
  expect open_tab("/").is_visible("This page needs WebGPU.")
}

test "the winter goes on from where it was when a lost GPU comes back" {
  set_time_limit(12m)
  tab = open_marsh()
  tap(tab, vec2(25, 75))
  let_pass(tab, 5s)
  tab.lose_gpu(missing_for: 1s)
  let_pass(tab, 5s)
  expect shows_walker(tab, vec2(25, 75))
}
