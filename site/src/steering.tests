import shading { vec2 }

const up = vec2(0, -1)
const left = vec2(-1, 0)

test "keys draw a route from where the walker is, and a held key draws it slowly" {
  var walker = Walker.new()
  press_arrow(edit walker, Arrow { way: up, has_shift: true })
  for _ in 0..6 {
    press_arrow(edit walker, Arrow { way: left, has_shift: true, is_repeat: true })
  }

  expect walker.route == [vec2(40, 85), vec2(40, 81), vec2(37, 81), vec2(34, 81)]
}

test "a route that's drawn into the edge of the marsh turns back from there" {
  var walker = Walker.new()
  for _ in 0..50 {
    press_arrow(edit walker, Arrow { way: left, has_shift: true })
  }

  press_arrow(edit walker, Arrow { way: -left, has_shift: true })
  expect walker.route.size == 12 and walker.route[10..] == [vec2(1, 85), vec2(5, 85)]
}

test "after a walk or a tap, the keys begin a new route" {
  var walker = Walker.new()
  press_arrow(edit walker, Arrow { way: up, has_shift: true })
  if each(true, false) {
    press_arrow(edit walker, Arrow { way: left })
  } else {
    press(edit walker, 1, vec2(36, 85))
    release(edit walker, 1)
  }

  expect walker.route == [vec2(36, 85)]
  press_arrow(edit walker, Arrow { way: left, has_shift: true })
  expect walker.route == [vec2(40, 85), vec2(36, 85)]
}

// The page hears the release of a press that it left to the browser.
test "the keys go on with their route after a pointer that drew nothing is let go" {
  var walker = Walker.new()
  press_arrow(edit walker, Arrow { way: up, has_shift: true })
  release(edit walker, 1)
  press_arrow(edit walker, Arrow { way: left, has_shift: true })
  expect walker.route == [vec2(40, 85), vec2(40, 81), vec2(36, 81)]
}

test "a held arrow keeps the walker walking, and draws from there once Shift is added" {
  var walker = Walker.new()
  for repeats in 0..4 * 30 {
    press_arrow(edit walker, Arrow { way: left, is_repeat: repeats > 0 })
    for _ in 0..2 { walker.step() }
  }

  expect (walker.at - vec2(20, 85)).length() < 0.01
  for _ in 0..4 {
    press_arrow(edit walker, Arrow { way: left, has_shift: true, is_repeat: true })
  }

  expect walker.route.size == 2 and walker.route[0] == walker.at
}

test "if Shift is let go and taken up again, a held arrow goes on with the same route" {
  var walker = Walker.new()
  press_arrow(edit walker, Arrow { way: left, has_shift: true })
  press_arrow(edit walker, Arrow { way: left, is_repeat: true })
  for _ in 0..3 {
    press_arrow(edit walker, Arrow { way: left, has_shift: true, is_repeat: true })
  }

  expect walker.route == [vec2(40, 85), vec2(36, 85), vec2(33, 85)]
}

test "a drag is drawn in full and then paced, though another finger comes and goes" {
  var walker = Walker.new()
  press(edit walker, 1, vec2(40, 80))
  press(edit walker, 2, vec2(90, 20))
  move(edit walker, 2, vec2(90, 30))
  release(edit walker, 2)
  move(edit walker, 1, vec2(40, 75))
  release(edit walker, 1)
  expect walker.route == [vec2(40, 80), vec2(40, 75)]

  for _ in 0..3 * 60 { walker.step() }
  expect (walker.at - vec2(40, 80)).length() < 0.5
}

type Way = up | down | left | right
data Keystroke { way: Way, has_shift: Bool, is_repeat: Bool }

fn strike(key: Keystroke, edit walker: Walker) {
  way = [up, -up, left, -left][Int(key.way)]
  press_arrow(edit walker, Arrow { way, has_shift: key.has_shift, is_repeat: key.is_repeat })
}

test "a drag's route is as it would be with no keys, whatever is pressed in it or repeats after" (
  before: List<Keystroke>,
  during: [List<Keystroke>; 3],
  after: List<Keystroke>,
) {
  places = [vec2(10, 75), vec2(20, 75), vec2(40, 75)]
  var walker = Walker.new()
  for key in before { strike(key, edit walker) }
  press(edit walker, 1, places[0])
  for k, at in places {
    move(edit walker, 1, at)
    for key in during[k] { strike(key, edit walker) }
  }

  release(edit walker, 1)
  for key in after { strike(Keystroke { ..key, is_repeat: true }, edit walker) }

  expect walker.route == places
}
