// These tests open the page on a GPU, and look at what it draws.
import shading { Vec2, vec2 }
import test_tabs { BrowserTab, TestColor, css, open_blank_tab, open_tab, wait }

import ./goose { Goose }
import ./helpers { face_of, lay_route, locate, percent_lawn, place_on, roaming_places, run_for }
import ./marsh
import ./picture/goose_figure { GooseFigure, far_to_near, in_front_at }
import ./picture/view { View }
import ./portrait { Portrait }
import ./world { World }

with test_tabs

// Leaves the page 0.4 seconds after it opened. A test that looks at that moment's picture has to
// ask for it to be drawn.
fn open_marsh(is_drawn: Bool = false, has_touch_screen: Bool = false) -> BrowserTab {
  tab = open_blank_tab()
  tab.add_gpu()
  if has_touch_screen { tab.add_touch_screen() }
  tab.resize(960, 600)
  tab.set_frame_rate(5)
  tab.visit("/")
  tab.set_gpu_drawing(false)
  if is_drawn { let_pass(tab, 400ms) } else { wait(400ms) }
  tab
}

// Drawing in software is slow, so this only draws the last frame.
fn let_pass(tab: BrowserTab, time: Duration) {
  wait(time - 200ms)
  tab.set_gpu_drawing(true)
  wait(200ms)
  tab.set_gpu_drawing(false)
}

// Where a place on the ground is in a window of 960 by 600. It's worked out by hand, so that a
// mistake in the page's own camera shows up.
fn on_screen(at: Vec2, altitude: F32 = 0) -> (F64, F64) {
  (F64(at.x * 8), F64(600 - (93 - at.y) * 4.278 - altitude * 8))
}

fn color_of(tab: BrowserTab, at: Vec2, altitude: F32 = 0) -> TestColor {
  (x, y) = on_screen(at, altitude: altitude)
  tab.color_at(css("#marsh"), x, y)
}

fn is_blue(color: TestColor) -> Bool { color.b > color.r + 15 and color.b > 100 }
fn is_tawny(color: TestColor) -> Bool { color.r >= color.g and color.g > color.b + 15 }

fn is_green(color: TestColor) -> Bool { color.g > color.r + 15 and color.g > color.b + 25 }
fn is_black(color: TestColor) -> Bool { max(color.r, color.g) < 75 }
fn is_white(color: TestColor) -> Bool { min(color.r, color.b) > 170 }

// The page's world, if it's left alone for this much of the marsh's time since the page opened. It
// says where to look for things.
fn twin_at(time: Duration) -> World {
  var world = World.opening(1)
  run_for(edit world, time)
  world
}

// Where a point of a goose's figure is in the window.
fn pixel_on(goose: Goose, point: Vec2) -> (F64, F64) {
  (ground, altitude) = locate(GooseFigure.of(goose), point)
  on_screen(ground, altitude: altitude)
}

fn color_on(tab: BrowserTab, goose: Goose, point: Vec2) -> TestColor {
  (x, y) = pixel_on(goose, point)
  tab.color_at(css("#marsh"), x, y)
}

test "the first screen has sky, sea, a pool, rough grass, a lighthouse and a boat" {
  set_time_limit(12m)
  tab = open_marsh(is_drawn: true)
  expect is_blue(color_of(tab, vec2(60, -15), altitude: 16))
  expect is_blue(color_of(tab, vec2(60, -4)))
  expect is_blue(color_of(tab, vec2(66, 61)))
  expect is_tawny(color_of(tab, vec2(30, 76)))
  expect is_white(color_of(tab, vec2(57, -13.5), altitude: 1.4))
  expect color_of(tab, vec2(107, -5), altitude: 0.3).r < 60
}

// How much the brightness jumps from one pixel to the next, on average, along a short line.
fn grain_at(tab: BrowserTab, at: Vec2) -> Int {
  greens = List.filled_by(13, k => color_of(tab, at + vec2(F32(k) / 8, 0)).g)
  List.filled_by(12, k => (greens[k + 1] - greens[k]).abs()).sum() / 12
}

test "rough grass is drawn as separate blades" {
  set_time_limit(12m)
  expect grain_at(open_marsh(is_drawn: true), vec2(30, 76)) > 5
}

test "geese are drawn where they stand, and only those that are watching have their necks up" {
  set_time_limit(12m)
  tab = open_marsh()
  let_pass(tab, 3s)
  geese = twin_at(3.4s).geese()
  watching = geese.filter(goose => goose.grazer.head.lift == 10)
  grazing = geese.filter(goose => not goose.is_watching())

  // In a flock, a few birds are partly hidden by others.
  expect geese.count(goose => is_white(color_on(tab, goose, vec2(-0.1, 0.52)))) > geese.size * 3 / 4
  expect watching.count(goose => is_black(color_on(tab, goose, vec2(0.53, 1.3))))
    > watching.size * 3 / 4
  expect grazing.count(goose => is_black(color_on(tab, goose, vec2(0.53, 1.3)))) < grazing.size / 4
}

fn is_pale(color: TestColor) -> Bool { min(color.r, color.b) > 130 }
fn is_brown(color: TestColor) -> Bool { 75 < color.r < 140 and color.r > color.g + 20 }

// Its head is down, and it has lawn all around, so that the grass behind it can't pass for
// feathers.
fn is_cropping(goose: Goose, world: World) -> Bool {
  not goose.is_watching()
    and [-1.0, 0.0, 1.0].all(back => world.marsh.leaf_at(goose.at - vec2(0, F32(back))) < 450)
}

test "by March the fat have bellies that hang low, and in October the young are brown" {
  set_time_limit(30m)
  tab = open_marsh()
  tab.click("Hurry the winter")
  let_pass(tab, 96s)
  fat = twin_at(480.4s).geese().filter(goose => goose.grazer.reserves >= 20_000)
  expect fat.count(goose => is_pale(color_on(tab, goose, vec2(-0.1, 0.3)))) > fat.size * 3 / 4

  let_pass(tab, 28s)
  world = twin_at(620.4s)
  geese = world.geese().filter(goose => is_cropping(goose, world))
  (young, grown) =
    (geese.filter(goose => goose.is_young), geese.filter(goose => not goose.is_young))
  expect grown.count(goose => is_pale(color_on(tab, goose, vec2(-0.1, 0.3)))) < grown.size / 4
  expect grown.count(goose => is_brown(color_on(tab, goose, vec2(-0.1, 0.92)))) < grown.size / 10
  expect young.count(goose => is_brown(color_on(tab, goose, vec2(-0.1, 0.92)))) > young.size / 2
}

// The four pixels around a point of a goose's figure.
fn colors_around(tab: BrowserTab, goose: Goose, point: Vec2) -> List<TestColor> {
  (x, y) = pixel_on(goose, point)
  [(-0.5, -0.5), (0.5, -0.5), (-0.5, 0.5), (0.5, 0.5)].map(
    ((right, down)) => tab.color_at(css("#marsh"), x + right, y + down)
  )
}

// No blade of straw is as pale as `is_white` asks, or as dark as `is_black` does.
test "in tall grass, each young goose shows a white face and belly, a dark neck and a brown back" {
  set_time_limit(30m)
  tab = open_marsh()
  wait(600ms)
  tab.click("Hurry the winter")
  let_pass(tab, 119s)

  geese = twin_at(596s).geese()
  (figures, view) = (far_to_near(geese), View.of_marsh(vec2(960, 600), 60))
  var young_seen = 0
  for goose in geese {
    figure = GooseFigure.of(goose)
    (face, neck) = (face_of(figure), figure.pose.nape.mix(vec2(0.48, 0.76), 0.5))
    (belly, back) = (vec2(-0.1, 0.55), vec2(-0.1, 0.92))
    is_clear = [face, neck, belly, back].all(
      point => in_front_at(place_on(figure, point, view), figures, view)?.number == goose.number
    )

    if not is_clear { continue }

    is_young = goose.number > 140
    if is_young {
      young_seen += 1
      expect colors_around(tab, goose, face).any(is_white)
      expect colors_around(tab, goose, belly).any(is_white)
      expect colors_around(tab, goose, neck).any(is_black)
    }

    expect (colors_around(tab, goose, back).count(is_brown) >= 2) == is_young
  }

  expect geese.size == 165 and young_seen >= 20
}

// The places that were rough at first, but are now mown all around, and have no goose near them.
fn empty_lawns(world: World) -> List<Vec2> {
  (geese, before) = (world.geese(), twin_at(0.4s).marsh)
  around = [
    vec2(-2, -2), vec2(2, -2), vec2(0, 0), vec2(1, 0), vec2(2, 0), vec2(0, 2), vec2(1, 1),
    vec2(-2, 2), vec2(2, 2),
  ]
  world.marsh.grassy.map(marsh.center_of)
    .filter(at => before.leaf_at(at) > 750)
    .filter(at => around.all(step => world.marsh.leaf_at(at + step) is 30..=400))
    .filter(at => geese.all(goose => (goose.at - at).length() > 4))
}

// Even a lawn has short tufts, which any one line may happen to cross. So this takes five lines,
// a pixel apart, which cover the place from back to front.
fn is_smooth(tab: BrowserTab, at: Vec2) -> Bool {
  List.filled_by(5, k => grain_at(tab, at + vec2(0, F32(k - 2) / 4.278))).sum() < 5 * 5
}

test "a smooth green lawn appears where a flock has been" {
  set_time_limit(12m)
  tab = open_marsh(is_drawn: true)
  lawns = empty_lawns(twin_at(80.4s))
  expect not is_green(color_of(tab, lawns[0]))

  let_pass(tab, 80s)
  expect lawns.all(at => is_green(color_of(tab, at)))
  expect lawns.filter(at => not is_smooth(tab, at)) == []
  expect lawns.sum(at => grain_at(tab, at)) < 4 * lawns.size
}

fn point_to(tab: BrowserTab, at: Vec2) {
  (x, y) = on_screen(at)
  tab.point_at(css("#marsh"), x, y)
}

fn draw_route(tab: BrowserTab, places: [Vec2]) {
  point_to(tab, places[0])
  tab.pointer_down()
  for at in places { point_to(tab, at) }
  tab.pointer_up()
}

fn tap(tab: BrowserTab, at: Vec2) { draw_route(tab, [at]) }

// A goose's body is drawn over the ground a little way behind its feet.
fn point_to_goose(tab: BrowserTab, goose: Goose) { point_to(tab, goose.at - vec2(0, 1.4)) }

fn put_finger(tab: BrowserTab, at: Vec2, finger: Int = 1) {
  (x, y) = on_screen(at)
  tab.finger_down(css("#marsh"), x, y, finger: finger)
}

fn slide_finger(tab: BrowserTab, to: Vec2) {
  (x, y) = on_screen(to)
  tab.finger_move(css("#marsh"), x, y)
}

// The `time` is by the viewer's clock, and five times as much passes on the marsh.
fn hurry_for(tab: BrowserTab, time: Duration) {
  tab.click("Hurry the winter")
  wait(time)
  tab.click("Hurry the winter")
}

fn shows_walker(tab: BrowserTab, at: Vec2) -> Bool {
  coat = color_of(tab, at, altitude: 2)
  coat.r > 2 * coat.g and coat.r > 120
}

test "the walker goes to a tap, ignores a right click, and steps aside for an arrow key" {
  set_time_limit(12m)
  tab = open_marsh(is_drawn: true)
  expect shows_walker(tab, vec2(42, 85)) and not shows_walker(tab, vec2(25, 75))

  tap(tab, vec2(25, 75))
  let_pass(tab, 5s)
  expect shows_walker(tab, vec2(25, 75))

  point_to(tab, vec2(60, 75))
  tab.right_click(css("#marsh"))
  let_pass(tab, 1s)
  tab.press("left")
  let_pass(tab, 1s)
  expect shows_walker(tab, vec2(21, 75))
}

test "a route that's dragged out is dotted on the marsh, and the walker comes back along it" {
  set_time_limit(12m)
  tab = open_marsh()
  draw_route(tab, [vec2(41, 75), vec2(31, 75), vec2(21, 75)])
  let_pass(tab, 9s)
  expect shows_dots(tab, [vec2(31, 75), vec2(21, 75)]) == [true, true]
  expect shows_walker(tab, vec2(36, 75))

  // In time the route is worn down to dark earth.
  let_pass(tab, 24s)
  path = List.filled_by(12, k => color_of(tab, vec2(23 + F32(k) / 2, 74.6)))
  verge = List.filled_by(12, k => color_of(tab, vec2(23 + F32(k) / 2, 69)))
  expect path.all(is_tawny) and path.sum(color => color.g) < verge.sum(color => color.g) * 9 / 10
  expect grain_at(tab, vec2(27, 74.6)) < grain_at(tab, vec2(27, 70))
}

test "a second finger doesn't spoil the route that the first is drawing" {
  set_time_limit(12m)
  tab = open_marsh()
  (start, end, stray) = (vec2(45, 75), vec2(21, 75), vec2(80, 72))
  put_finger(tab, start)
  put_finger(tab, stray, finger: 2)
  tab.finger_up(finger: 2)
  slide_finger(tab, end)
  tab.finger_up()
  let_pass(tab, 200ms)
  expect shows_dots(tab, [start, end, stray]) == [true, true, false]
}

test "Shift and the arrow keys draw a route, and the walker comes back along it" {
  set_time_limit(12m)
  tab = open_marsh()
  for arrow in ["up", "up", "up", "left", "left", "left"] { tab.press("shift+{arrow}") }
  let_pass(tab, 6s)
  expect shows_dots(tab, [vec2(30, 73), vec2(42, 77)]) == [true, true]
  expect shows_walker(tab, vec2(36, 73))
}

fn shows_dots(tab: BrowserTab, places: [Vec2]) -> List<Bool> {
  places.map(at => is_white(color_of(tab, at)))
}

test "a route outlasts the repeats of an arrow once Shift is up, and a fresh arrow ends it" {
  set_time_limit(30m)
  tab = open_marsh()
  dots = [vec2(55, 85), vec2(70, 85), vec2(85, 85)]
  tab.key_down("shift")
  tab.key_down("right")
  for _ in 0..40 { tab.key_repeat("right") }
  tab.key_up("shift")
  for _ in 0..each(1, 20) { tab.key_repeat("right") }
  tab.key_up("right")

  // The walker has gone a little under 30 paces, since each dot costs part of a tick.
  let_pass(tab, 6s)
  expect shows_dots(tab, dots) == [true, true, true] and shows_walker(tab, vec2(71.3, 85))

  tab.key_down("left")
  let_pass(tab, 2s)
  expect shows_dots(tab, dots) == [false, false, false] and shows_walker(tab, vec2(67.3, 85))

  // Each repeat is good for four paces more.
  for _ in 0..3 {
    tab.key_repeat("left")
    wait(1s)
  }

  tab.key_up("left")
  let_pass(tab, 1s)
  expect shows_walker(tab, vec2(55.3, 85))
}

test "an arrow in the middle of a drag does nothing, even if it's still repeating afterward" {
  set_time_limit(30m)
  tab = open_marsh()
  dots = [vec2(10, 75), vec2(20, 75), vec2(40, 75)]
  choices: List<List<Text>> = [["up"], ["shift", "up"]]
  for keys in choices {
    for repeats in [0, 5] {
      point_to(tab, dots[0])
      tab.pointer_down()
      point_to(tab, dots[1])
      for key in keys { tab.key_down(key) }
      point_to(tab, dots[2])
      tab.pointer_up()
      for _ in 0..repeats { tab.key_repeat("up") }
      for key in keys { tab.key_up(key) }

      let_pass(tab, 200ms)
      expect shows_dots(tab, dots) == [true, true, true]
    }
  }
}

test "an arrow key that's part of one of the browser's shortcuts leaves the route alone" {
  set_time_limit(12m)
  tab = open_marsh()
  draw_route(tab, [vec2(31, 75), vec2(21, 75)])
  for modifier in ["alt", "ctrl", "meta", "ctrl+shift"] {
    for arrow in ["right", "up", "down"] { tab.press("{modifier}+{arrow}") }
  }

  let_pass(tab, 200ms)
  expect shows_dots(tab, [vec2(31, 75), vec2(21, 75)]) == [true, true]
}

test "a Ctrl-click leaves the route to be paced, and a plain click afterward ends it" {
  set_time_limit(12m)
  tab = open_marsh()
  draw_route(tab, [vec2(41, 75), vec2(31, 75), vec2(21, 75)])
  tab.key_down("ctrl")
  tap(tab, vec2(46, 72))
  tab.key_up("ctrl")
  let_pass(tab, 9s)
  expect shows_dots(tab, [vec2(31, 75), vec2(21, 75)]) == [true, true]
  expect shows_walker(tab, vec2(36, 75))

  tap(tab, vec2(46, 72))
  let_pass(tab, 4s)
  expect shows_walker(tab, vec2(46, 72)) and shows_dots(tab, [vec2(21, 75)]) == [false]
}

test "whichever keys are held, a drag draws a route just when Ctrl wasn't held as it began" {
  set_time_limit(12m)
  tab = open_marsh()
  strays = [vec2(80, 72), vec2(90, 72)]
  choices: List<List<Text>> = [[], ["shift"], ["alt"], ["meta"], ["shift", "alt", "meta"]]
  for turn, keys in choices {
    end = vec2(15 + F32(turn) * 4, 75)
    point_to(tab, vec2(45, 75))
    for key in keys { tab.key_down(key) }
    tab.pointer_down()

    // Ctrl comes too late to stop this drag, or its release, but it's in time for the next.
    tab.key_down("ctrl")
    point_to(tab, end)
    tab.pointer_up()
    draw_route(tab, strays)
    for key in keys + ["ctrl"] { tab.key_up(key) }

    let_pass(tab, 200ms)
    expect shows_dots(tab, [end, strays[0], strays[1]]) == [true, false, false]
  }
}

test "a ring of light spreads from each goose that raises the alarm" {
  set_time_limit(12m)
  var world = twin_at(0.4s), frames = 0
  world.walker.go_to(vec2(62, 72))
  while world.flocks[0].geese.count(has_just_called) < 10 {
    run_for(edit world, 200ms)
    frames += 1
  }

  tab = open_marsh()
  tap(tab, vec2(62, 72))
  let_pass(tab, 200ms * frames)
  callers = world.flocks[0].geese.filter(has_just_called)
  ringed = callers.count(goose => {
    radius = 0.21 + F32(goose.grazer.head.last_fright.age) * 0.0218
    color_of(tab, goose.at, altitude: -radius).r > 150
  })

  // Some rings are hidden by the geese in front.
  expect ringed >= callers.size / 2
}

fn has_just_called(goose: Goose) -> Bool { goose.grazer.head.last_fright.age is 3..=18 }

test "a flock that's put to flight is drawn in the air" {
  set_time_limit(12m)
  tab = open_marsh()
  tap(tab, vec2(52, 42))
  let_pass(tab, 9s)

  var world = twin_at(0.4s)
  world.walker.go_to(vec2(52, 42))
  run_for(edit world, 9s)
  fliers = world.geese().filter(goose => goose.altitude > 4)[..20]
  expect fliers.count(goose => is_black(color_on(tab, goose, vec2(0.6, 0.76)))) >= 15
}

// Flakes stand out against the dark shore on the far side of the estuary, away from the lighthouse.
fn shows_snow(tab: BrowserTab) -> Bool {
  List
    .filled_by(480, k => vec2(F32(k) / 4, -15))
    .filter(at => (at.x - 57).abs() > 2)
    .any(at => color_of(tab, at, altitude: 0.25).r > 150)
}

test "the year brings night, frost, snow, flowers and a report on the winter" {
  set_time_limit(30m)
  tab = open_marsh(is_drawn: true)
  margin = List.filled_by(40, k => vec2(F32(k) * 3 + 1, 76))
  blue_in_autumn = margin.sum(at => color_of(tab, at).b) / 40
  expect not shows_snow(tab)

  tab.click("Hurry the winter")
  let_pass(tab, 20s)
  expect is_black(color_of(tab, vec2(20, -15), altitude: 16))
  expect is_white(color_of(tab, vec2(71.1, -15), altitude: 10.7))  // This is the moon.

  let_pass(tab, 37s)
  expect shows_snow(tab)
  expect tab.has_text(css(".date"), "January of winter 1") and tab.count(css(".report")) == 0
  expect margin.sum(at => color_of(tab, at).b) / 40 > blue_in_autumn + 45

  let_pass(tab, 42s)
  tab.click("Hurry the winter")
  let_pass(tab, 66s)
  colors = margin.map(at => color_of(tab, at))
  expect colors.count(is_green) > 15 and colors.any(color => color.b > color.g)

  lawn = percent_lawn(twin_at(499.4s))
  expect tab.texts(css(".date")) == ["Summer"]
  expect tab.has_text(
    css(".report"),
    "They left {lawn}% of the marsh as lawn: 0% of the ground near your usual walks, and 39% of the rest.",
  )
  expect tab.has_text(css(".report"), "You never put them to flight.")
  expect tab.texts(css(".report p"))[2..] == [
    "Of 140 geese, 51 left fat and 0 thin.",
    "Fat geese bring young, and thin ones seldom return.",
    "165 will be back in October, 25 of them young.",
  ]

  wait(20s)
  expect tab.texts(css(".date"))[0].starts_with("October of winter 2 · 165 geese · ")
}

// A tap misses by a few thousandths of a pace, which over a winter is enough to move the lawns.
fn where_tap_lands(at: Vec2) -> Vec2 {
  (x, y) = on_screen(at)
  view = View.of_marsh(vec2(960, 600), 60)
  view.ground_at(view.camera.top_left + vec2(F32(x), F32(y)) * view.pixel)
}

test "the report tells a viewer who kept moving on that they had no usual walks" {
  set_time_limit(30m)
  tab = open_marsh()
  var twin = twin_at(0.4s)
  tab.click("Hurry the winter")
  for at in roaming_places {
    tap(tab, at)
    wait(42s / 5)
    twin.walker.go_to(where_tap_lands(at))
    for _ in 0..42 * 60 {
      if twin.date.month != :april { twin.step() }
    }
  }

  wait(8s)
  expect tab.texts(css(".report p"))[0]
    == "They left {percent_lawn(twin)}% of the marsh as lawn. You had no usual walks."
  expect twin.flocks.sum(flock => flock.flushes) == 2
  expect tab.texts(css(".report p"))[1] == "You put them to flight 2 times."
}

test "the telescope shows the goose that's pointed at, and moves on when it's clicked" {
  set_time_limit(12m)
  tab = open_marsh()
  goose = twin_at(0.4s).geese()[100]
  point_to_goose(tab, goose)
  let_pass(tab, 200ms)
  expect tab.has_text(css(".portrait h2"), "Goose 101, ")
  seen = Portrait.of(goose, :grazing, twin_at(0.4s).marsh, :october)
  lines = tab.texts(css(".portrait p"))
  expect lines[..3] == [seen.neighbors, seen.fright, seen.watch]
    and lines[3].ends_with("blades eaten")

  // The eyepiece is 168 pixels across, with 30 to a pace.
  breast_x = 84 + F64(goose.facing) * 16
  expect is_white(tab.color_at(css("#eyepiece"), 84, 98))
  expect is_black(tab.color_at(css("#eyepiece"), breast_x, 92))
  expect is_gold(tab.color_at(css("#eyepiece"), 84 - F64(goose.facing) * 10, 72))

  tab.click("Watch another goose")
  wait(200ms)
  expect tab.has_text(css(".portrait h2"), "Goose 14, ")
}

fn is_gold(color: TestColor) -> Bool { color.r > 240 and color.b < 100 }

// Looks up from a goose's feet for the first gold, and gives it in paces forward and up.
fn pin_tip(tab: BrowserTab, canvas: Str, feet: (F64, F64), pixels_to_a_pace: F64) -> (F64, F64) {
  for row in 6..32 {
    for column in -10..=10 {
      (forward, up) = (F64(column) / 10, F64(row) / 10)
      (x, y) = (feet.0 + forward * pixels_to_a_pace, feet.1 - up * pixels_to_a_pace)
      if is_gold(tab.color_at(css(canvas), x, y)) { return (forward, up) }
    }
  }

  panic("no pin")
}

// Goose 1 faces right. Its back is a pace high, and the pin's very tip is too fine to be pure gold.
fn expect_pin_on_back(tab: BrowserTab, goose: Goose) {
  on_marsh = pin_tip(tab, "#marsh", on_screen(goose.at), 8)
  expect -0.9 <= on_marsh.0 <= 0.2 and 0.9 <= on_marsh.1 <= 1.45
  in_eyepiece = pin_tip(tab, "#eyepiece", (84, 114), 30)
  expect -0.9 <= in_eyepiece.0 <= 0.2 and 0.9 <= in_eyepiece.1 <= 1.3
}

test "the pin touches the back of the goose that's followed, and leaves its raised face clear" {
  set_time_limit(12m)
  tab = open_marsh(is_drawn: true)
  expect tab.texts(css(".portrait h2")) == ["Goose 1, cropping the lawn"]
  expect_pin_on_back(tab, twin_at(0.4s).geese()[0])

  let_pass(tab, 1400ms)
  goose = twin_at(1.8s).geese()[0]
  expect tab.texts(css(".portrait h2")) == ["Goose 1, keeping watch"]
  expect_pin_on_back(tab, goose)
  expect is_white(color_on(tab, goose, vec2(0.68, 2)))
  expect is_white(tab.color_at(css("#eyepiece"), 84 + 20, 114 - 59))
}

test "pointing at a head or a body chooses that goose, and pointing at grass chooses none" {
  set_time_limit(12m)
  cases: List<(F64, F64, Text)> = [
    (472, 426, "Goose 33, keeping watch"),
    (467, 437, "Goose 33, keeping watch"),
    (470, 420, "Goose 88, cropping the lawn"),
    (405, 332, "Goose 55, keeping watch"),
    (200, 450, "Goose 1, cropping the lawn"),
  ]
  (x, y, heading) = cases[each(0..5)]
  tab = open_marsh()
  tab.point_at(css("#marsh"), x, y)
  wait(200ms)
  expect tab.texts(css(".portrait h2")) == [heading]
}

test "a finger chooses no goose, even one that's left down after another has drawn a route" {
  set_time_limit(12m)
  tab = open_marsh()
  tab.finger_down(css("#marsh"), 200, 450)
  tab.finger_down(css("#marsh"), 300, 450, finger: 2)
  tab.finger_move(css("#marsh"), 467, 437)
  tab.finger_up()
  tab.finger_move(css("#marsh"), 467, 437, finger: 2)
  tab.finger_up(finger: 2)
  wait(200ms)
  expect tab.texts(css(".portrait h2")) == ["Goose 1, cropping the lawn"]
}

test "pointing at a young goose's raised head chooses it, and not the goose behind" {
  set_time_limit(30m)
  tab = open_marsh()
  tab.click("Hurry the winter")
  wait(122s)
  tab.point_at(css("#marsh"), 678, 454)
  wait(200ms)
  expect tab.has_text(css(".portrait h2"), "Young goose 148, ")
}

test "the telescope says that a goose is waiting while the rest of its flock lands" {
  set_time_limit(12m)
  tab = open_marsh()
  point_to_goose(tab, twin_at(0.4s).geese()[70])

  // At 341 seconds, this goose is down and has finished its watch. The other flock is grazing.
  hurry_for(tab, 68s)
  wait(600ms)
  expect tab.texts(css(".portrait h2")) == ["Goose 71, waiting for the others"]

  wait(400ms)
  expect tab.texts(css(".portrait h2")) == ["Goose 71, tugging at tall grass"]
}

test "in March, the telescope says that a thin goose is feeding hungrily until it has 12,000" {
  set_time_limit(12m)
  tab = open_marsh()
  point_to_goose(tab, twin_at(0.4s).geese()[14])

  // This is the one goose that's thin in March, and at 427 seconds it's at its breakfast.
  hurry_for(tab, 85s)
  wait(2s)
  expect tab.texts(css(".portrait h2")) == ["Goose 15, feeding hungrily"]
  expect tab.has_text(css(".portrait"), "Reserves: 11,715 blades")

  wait(2s)
  expect tab.texts(css(".portrait h2")) == ["Goose 15, cropping the lawn"]
  expect tab.has_text(css(".portrait"), "Reserves: 12,119 blades")
}

test "the telescope gives a goose's reserves, on a bar with marks for thin and fat" {
  set_time_limit(12m)
  tab = open_marsh()

  // By now it's flying, so it has less than it has eaten.
  wait(60s)
  reserves = twin_at(60.4s).geese()[0].grazer.reserves
  expect tab.texts(css(".portrait p"))
    == ["7,220 blades eaten", "Reserves: {reserves.with_commas()} blades"]
  expect tab.texts(css(".thin, .fat")) == ["thin", "fat"]

  [bar, level, thin, fat] = tab.bounding_boxes(css(".gauge, .gauge span")) else panic("no bar")
  for (x, blades) in [
    (level.x + level.width, reserves),
    (thin.x + thin.width, 12_000),
    (fat.x, 20_000),
  ] {
    expect (x - bar.x - bar.width * F64(blades) / 32_000).abs() < 1
  }
}

test "the telescope stays on its goose over the summer, and the young can be pointed at" {
  set_time_limit(30m)
  tab = open_marsh()
  point_to_goose(tab, twin_at(0.4s).geese()[100])
  tab.click("Hurry the winter")
  wait(122s)
  expect tab.has_text(css(".portrait h2"), "Goose 101, ")

  young = twin_at(610.4s).geese().filter(goose => goose.is_young)
  point_to_goose(tab, young[0])
  wait(200ms)
  expect tab.has_text(css(".portrait h2"), "Young goose 141, ")
}

test "if its goose doesn't come back, the telescope moves to the lowest number that does" {
  set_time_limit(30m)
  tab = open_marsh()
  var twin = twin_at(0.4s)
  (start, end) = (vec2(3, 40), vec2(117, 40))
  draw_route(tab, [start, end])
  lay_route(edit twin.walker, [start, end].map(where_tap_lands))
  run_for(edit twin, 600s)

  back = twin.geese().map(goose => goose.number)
  gone = twin_at(0.4s).geese().last_where(goose => not back.has(goose.number)) else panic("none")
  point_to_goose(tab, gone)
  tab.click("Hurry the winter")
  wait(200ms)
  expect tab.has_text(css(".portrait h2"), "Goose {gone.number}, ")

  wait(120s)
  expect tab.has_text(css(".portrait h2"), "Goose {back.sorted()[0]}, ")
  expect tab.has_text(css(".date"), "October of winter 2 · {back.size} geese")
}

test "the notes give the month, and how the edge and the middle spend their time" {
  set_time_limit(12m)
  tab = open_marsh()
  let_pass(tab, 20s)

  // The notes were last taken 20 seconds after the page opened.
  world = twin_at(20s)
  (edge, middle) = (world.census.edge, world.census.middle)
  expect tab.texts(css(".date"))
    == ["October of winter 1 · 140 geese · {percent_lawn(world)}% lawn"]
  expect tab.texts(css(".budget")) == [
    "At the edge: {edge.percent_watching()}% on watch, {edge.eaten_per_second()} blades a second",
    "In the middle: {middle.percent_watching()}% on watch, {middle.eaten_per_second()} blades a second",
  ]
}

test "the buttons hurry the winter, and hatch the ground that the geese fear" {
  set_time_limit(12m)
  tab = open_marsh()
  tap(tab, vec2(20, 74))
  tab.click("Hurry the winter")
  let_pass(tab, 26s)
  expect tab.has_text(css(".date"), "November") and not is_hatched(tab, vec2(24, 74))

  tab.click("Where they fear you")
  let_pass(tab, 200ms)
  expect is_hatched(tab, vec2(24, 74)) and not is_hatched(tab, vec2(70, 76))
}

fn is_hatched(tab: BrowserTab, at: Vec2) -> Bool {
  List
    .filled_by(8, k => color_of(tab, at + vec2(F32(k) / 4, 0)))
    .any(color => color.r > color.g + 45)
}

test "the winter goes on from where it was when a lost GPU comes back" {
  set_time_limit(12m)
  tab = open_marsh()
  tap(tab, vec2(25, 75))
  let_pass(tab, 5s)
  tab.lose_gpu(missing_for: 1s)
  let_pass(tab, 5s)
  expect shows_walker(tab, vec2(25, 75))
}

test "on a phone, the cards fit the screen and keep clear of each other" {
  set_time_limit(12m)
  tab = open_marsh()
  tab.resize(360, 740)
  boxes = tab.bounding_boxes(css(".card, #eyepiece"))
  expect boxes.all(box => box.x >= 0 and box.x + box.width <= 360)
  expect boxes.all(box => boxes.count(other => box.overlaps(other)) == 1)
}

const phones = [
  (320, 480), (360, 560), (375, 553), (360, 740), (390, 664), (430, 932), (568, 320), (667, 331),
  (740, 300), (844, 390),
]

// The walker is 4.6 paces tall, and may stand anywhere from 4 paces in from the sea to the sea
// wall.
fn expect_room_on_phones(tab: BrowserTab) {
  for (width, height) in phones {
    tab.resize(width, height)
    view = View.of_marsh(vec2(F32(width), F32(height)), 60)
    head = F64((view.project(vec2(60, 4), altitude: 4.6).y - view.camera.top_left.y) / view.pixel)
    feet = F64((view.project(vec2(60, 85)).y - view.camera.top_left.y) / view.pixel)

    boxes = tab.bounding_boxes(css(".card, .telescope button"))
    expect boxes.all(box => box.x >= 0 and box.x + box.width <= F64(width))
    expect boxes.all(box => box.y >= 0 and box.y + box.height <= F64(height))
    expect boxes.all(box => boxes.count(other => box.overlaps(other)) == 1)
    expect boxes.filter(box => box.y + box.height > head and box.y < feet) == []
    expect not tab.overflows_horizontally(css(".notes"))
  }
}

test "on any phone, neither the telescope nor the report overlaps a card or hides the walker" {
  set_time_limit(30m)
  tab = open_marsh(has_touch_screen: true)
  wait(600ms)
  expect tab.count(css(".portrait p")) == 5
  expect_room_on_phones(tab)

  tab.click("Hurry the winter")
  wait(106s)
  expect tab.count(css(".report p")) == 5
  expect_room_on_phones(tab)
}

// In summer, every goose is more than 60 paces beyond the marsh's left end.
test "however wide the window, the north is out of sight" {
  set_time_limit(12m)
  tab = open_marsh()
  tab.resize(1800, 300)
  box = tab.bounding_box(css("#marsh"))
  expect View.of_marsh(vec2(F32(box.width), F32(box.height)), 60).camera.top_left.x > -55
}

test "a browser with no GPU is told so" {
  expect open_tab("/").is_visible("This page needs WebGPU.")
}
