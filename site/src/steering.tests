import shading { vec2 }

const up = vec2(0, -1)
const left = vec2(-1, 0)

test "keys draw a route from where the walker is, and a held key draws it slowly" {
  var steering = Steering.new(), walker = Walker.new()
  steering.draw_by_key(edit walker, up, false)
  for _ in 0..6 { steering.draw_by_key(edit walker, left, true) }
  expect walker.route == [vec2(40, 85), vec2(40, 81), vec2(37, 81), vec2(34, 81)]
}

test "a route that's drawn into the edge of the marsh turns back from there" {
  var steering = Steering.new(), walker = Walker.new()
  for _ in 0..50 { steering.draw_by_key(edit walker, left, false) }
  steering.draw_by_key(edit walker, -left, false)
  expect walker.route.size == 12 and walker.route[10..] == [vec2(1, 85), vec2(5, 85)]
}

test "after a walk or a tap, the keys begin a new route" {
  var steering = Steering.new(), walker = Walker.new()
  steering.draw_by_key(edit walker, up, false)
  if each(true, false) {
    steering.walk_by_key(edit walker, left, false)
  } else {
    steering.press(edit walker, 1, vec2(36, 85))
    steering.release(edit walker, 1)
  }

  expect walker.route == [vec2(36, 85)]
  steering.draw_by_key(edit walker, left, false)
  expect walker.route == [vec2(40, 85), vec2(36, 85)]
}

test "a held arrow keeps the walker walking, and draws from there once Shift is added" {
  var steering = Steering.new(), walker = Walker.new()
  for repeats in 0..4 * 30 {
    steering.walk_by_key(edit walker, left, repeats > 0)
    for _ in 0..2 { walker.step() }
  }

  expect (walker.at - vec2(20, 85)).length() < 0.01
  for _ in 0..4 { steering.draw_by_key(edit walker, left, true) }
  expect walker.route.size == 2 and walker.route[0] == walker.at
}

test "if Shift is let go and taken up again, a held arrow goes on with the same route" {
  var steering = Steering.new(), walker = Walker.new()
  steering.draw_by_key(edit walker, left, false)
  steering.walk_by_key(edit walker, left, true)
  for _ in 0..3 { steering.draw_by_key(edit walker, left, true) }
  expect walker.route == [vec2(40, 85), vec2(36, 85), vec2(33, 85)]
}

test "a drag is drawn in full and then paced, though another finger comes and goes" {
  var steering = Steering.new(), walker = Walker.new()
  steering.press(edit walker, 1, vec2(40, 80))
  steering.press(edit walker, 2, vec2(90, 20))
  steering.move(edit walker, 2, vec2(90, 30))
  steering.release(edit walker, 2)
  steering.move(edit walker, 1, vec2(40, 75))
  steering.release(edit walker, 1)
  expect walker.route == [vec2(40, 80), vec2(40, 75)]

  for _ in 0..3 * 60 { walker.step() }
  expect (walker.at - vec2(40, 80)).length() < 0.5
}

type Way = up | down | left | right
data Arrow { way: Way, has_shift: Bool, is_repeat: Bool }

fn strike(arrow: Arrow, edit steering: Steering, edit walker: Walker) {
  way = [up, -up, left, -left][Int(arrow.way)]
  if arrow.has_shift {
    steering.draw_by_key(edit walker, way, arrow.is_repeat)
  } else {
    steering.walk_by_key(edit walker, way, arrow.is_repeat)
  }
}

test "a drag's route is as it would be with no keys, whatever is pressed in it or repeats after" (
  before: List<Arrow>,
  during: [List<Arrow>; 3],
  after: List<Arrow>,
) {
  places = [vec2(10, 75), vec2(20, 75), vec2(40, 75)]
  var steering = Steering.new(), walker = Walker.new()
  for arrow in before { strike(arrow, edit steering, edit walker) }
  steering.press(edit walker, 1, places[0])
  for k, at in places {
    steering.move(edit walker, 1, at)
    for arrow in during[k] { strike(arrow, edit steering, edit walker) }
  }

  steering.release(edit walker, 1)
  for arrow in after {
    strike(Arrow { ..arrow, is_repeat: true }, edit steering, edit walker)
  }

  expect walker.route == places
}
