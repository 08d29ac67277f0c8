// Steering the walker on the page.
import shading { vec2 }
import test_tabs { css, wait }
import ../app {
  color_of, draw_route, grain_at, is_tawny, let_pass, open_marsh, point_to, put_finger, shows_dots,
  shows_walker, shows_walker_within_a_pace, slide_finger, tap,
}

with test_tabs

// ## By a pointer or a finger

test "the walker goes to a tap, ignores a right click, and steps aside for an arrow key" {
  set_time_limit(12m)
  tab = open_marsh(is_drawn: true)
  expect shows_walker(tab, vec2(42, 85)) and not shows_walker(tab, vec2(25, 75))

  tap(tab, vec2(25, 75))
  let_pass(tab, 5s)
  expect shows_walker(tab, vec2(25, 75))

  point_to(tab, vec2(60, 75))
  tab.right_click(css("#marsh"))
  let_pass(tab, 1s)
  tab.press("left")
  let_pass(tab, 1s)
  expect shows_walker(tab, vec2(21, 75))
}

test "a route that's dragged out is dotted on the marsh, and the walker comes back along it" {
  set_time_limit(12m)
  tab = open_marsh()
  draw_route(tab, [vec2(41, 75), vec2(31, 75), vec2(21, 75)])
  let_pass(tab, 9s)
  expect shows_dots(tab, [vec2(31, 75), vec2(21, 75)]) == [true, true]
  expect shows_walker(tab, vec2(36, 75))

  // In time the route is worn down to dark earth.
  let_pass(tab, 24s)
  path = List.filled_by(12, k => color_of(tab, vec2(23 + F32(k) / 2, 74.6)))
  verge = List.filled_by(12, k => color_of(tab, vec2(23 + F32(k) / 2, 69)))
  expect path.all(is_tawny) and path.sum(color => color.g) < verge.sum(color => color.g) * 9 / 10
  expect grain_at(tab, vec2(27, 74.6)) < grain_at(tab, vec2(27, 70))
}

test "a second finger doesn't spoil the route that the first is drawing" {
  set_time_limit(12m)
  tab = open_marsh()
  (start, end, stray) = (vec2(45, 75), vec2(21, 75), vec2(80, 72))
  put_finger(tab, start)
  put_finger(tab, stray, finger: 2)
  tab.finger_up(finger: 2)
  slide_finger(tab, end)
  tab.finger_up()
  let_pass(tab, 200ms)
  expect shows_dots(tab, [start, end, stray]) == [true, true, false]
}

test "a touch that's cancelled leaves its route to be paced, and the arrows work again" {
  set_time_limit(12m)
  tab = open_marsh()
  put_finger(tab, vec2(41, 75))
  slide_finger(tab, vec2(21, 75))
  tab.cancel_touch()
  let_pass(tab, 9s)
  expect shows_dots(tab, [vec2(21, 75)]) == [true] and shows_walker_within_a_pace(tab, vec2(35, 75))

  tab.press("left")
  let_pass(tab, 2s)
  expect shows_dots(tab, [vec2(21, 75)]) == [false]
  expect shows_walker_within_a_pace(tab, vec2(31, 75))
}

test "a Ctrl-click leaves the route to be paced, and a plain click afterward ends it" {
  set_time_limit(12m)
  tab = open_marsh()
  draw_route(tab, [vec2(41, 75), vec2(31, 75), vec2(21, 75)])
  tab.key_down("ctrl")
  tap(tab, vec2(46, 72))
  tab.key_up("ctrl")
  let_pass(tab, 9s)
  expect shows_dots(tab, [vec2(31, 75), vec2(21, 75)]) == [true, true]
  expect shows_walker(tab, vec2(36, 75))

  tap(tab, vec2(46, 72))
  let_pass(tab, 4s)
  expect shows_walker(tab, vec2(46, 72)) and shows_dots(tab, [vec2(21, 75)]) == [false]
}

test "whichever keys are held, a drag draws a route just when Ctrl wasn't held as it began" {
  set_time_limit(12m)
  tab = open_marsh()
  strays = [vec2(80, 72), vec2(90, 72)]
  choices: List<List<Text>> = [[], ["shift"], ["alt"], ["meta"], ["shift", "alt", "meta"]]
  for turn, keys in choices {
    end = vec2(15 + F32(turn) * 4, 75)
    point_to(tab, vec2(45, 75))
    for key in keys { tab.key_down(key) }
    tab.pointer_down()

    // Ctrl comes too late to stop this drag, or its release, but it's in time for the next.
    tab.key_down("ctrl")
    point_to(tab, end)
    tab.pointer_up()
    draw_route(tab, strays)
    for key in keys + ["ctrl"] { tab.key_up(key) }

    let_pass(tab, 200ms)
    expect shows_dots(tab, [end, strays[0], strays[1]]) == [true, false, false]
  }
}

// ## By the keys

test "Shift and the arrow keys draw a route, and the walker comes back along it" {
  set_time_limit(12m)
  tab = open_marsh()
  for arrow in ["up", "up", "up", "left", "left", "left"] { tab.press("shift+{arrow}") }
  let_pass(tab, 6s)
  expect shows_dots(tab, [vec2(30, 73), vec2(42, 77)]) == [true, true]
  expect shows_walker(tab, vec2(36, 73))
}

test "a minute later, Shift and an arrow still go on from the end of the route that the keys drew" {
  set_time_limit(12m)
  tab = open_marsh()
  dots = [vec2(62, 85), vec2(82, 85), vec2(82, 81)]
  for _ in 0..10 { tab.press("shift+right") }
  let_pass(tab, 1m)
  expect shows_dots(tab, dots) == [true, true, false]
  expect shows_walker_within_a_pace(tab, vec2(65, 85))

  tab.press("shift+up")
  let_pass(tab, 200ms)
  expect shows_dots(tab, dots) == [true, true, true]
}

test "a route outlasts the repeats of an arrow once Shift is up, and a fresh arrow ends it" {
  set_time_limit(30m)
  tab = open_marsh()
  dots = [vec2(55, 85), vec2(70, 85), vec2(85, 85)]
  tab.key_down("shift")
  tab.key_down("right")
  for _ in 0..40 { tab.key_repeat("right") }
  tab.key_up("shift")
  for _ in 0..each(1, 20) { tab.key_repeat("right") }
  tab.key_up("right")

  // The walker has gone a little under 30 paces, since each dot costs part of a tick.
  let_pass(tab, 6s)
  expect shows_dots(tab, dots) == [true, true, true] and shows_walker(tab, vec2(71.3, 85))

  tab.key_down("left")
  let_pass(tab, 2s)
  expect shows_dots(tab, dots) == [false, false, false] and shows_walker(tab, vec2(67.3, 85))

  // Each repeat is good for four paces more.
  for _ in 0..3 {
    tab.key_repeat("left")
    wait(1s)
  }

  tab.key_up("left")
  let_pass(tab, 1s)
  expect shows_walker(tab, vec2(55.3, 85))
}

test "an arrow in the middle of a drag does nothing, even if it's still repeating afterward" {
  set_time_limit(30m)
  tab = open_marsh()
  dots = [vec2(10, 75), vec2(20, 75), vec2(40, 75)]
  choices: List<List<Text>> = [["up"], ["shift", "up"]]
  for keys in choices {
    for repeats in [0, 5] {
      point_to(tab, dots[0])
      tab.pointer_down()
      point_to(tab, dots[1])
      for key in keys { tab.key_down(key) }
      point_to(tab, dots[2])
      tab.pointer_up()
      for _ in 0..repeats { tab.key_repeat("up") }
      for key in keys { tab.key_up(key) }

      let_pass(tab, 200ms)
      expect shows_dots(tab, dots) == [true, true, true]
    }
  }
}

test "an arrow key that's part of one of the browser's shortcuts leaves the route alone" {
  set_time_limit(12m)
  tab = open_marsh()
  draw_route(tab, [vec2(31, 75), vec2(21, 75)])
  for modifier in ["alt", "ctrl", "meta", "ctrl+shift"] {
    for arrow in ["right", "up", "down"] { tab.press("{modifier}+{arrow}") }
  }

  let_pass(tab, 200ms)
  expect shows_dots(tab, [vec2(31, 75), vec2(21, 75)]) == [true, true]
}
