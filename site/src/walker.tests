import ./helpers { lay_route }
import ./steering

fn walk_for(edit walker: Walker, seconds: Int) {
  for _ in 0..seconds * 60 { walker.step() }
}

fn is_near(walker: Walker, x: F32, y: F32) -> Bool { (walker.at - vec2(x, y)).length() < 0.5 }

test "the walker goes to a place, and stands there" {
  var walker = Walker.new()
  walker.go_to(vec2(40, 65))
  steering.move(edit walker, 1, vec2(90, 65))  // That pointer isn't down.
  walk_for(edit walker, 2)
  expect is_near(walker, 40, 75) and walker.is_walking

  walk_for(edit walker, 10)
  expect is_near(walker, 40, 65) and not walker.is_walking
}

test "the walker waits at the end of a route until it's finished, and then paces it" {
  var walker = Walker.new()
  lay_route(edit walker, [vec2(40, 75), vec2(60, 75)])
  walker.hand_route_to(:pointer(1))
  walk_for(edit walker, 9)
  expect is_near(walker, 60, 75)

  walker.hand_route_to(:nobody)
  walk_for(edit walker, 4)
  expect is_near(walker, 40, 75)
  walk_for(edit walker, 4)
  expect is_near(walker, 60, 75)
}

test "a walker who is sent into the sky stops at the shore" {
  var walker = Walker.new()
  walker.go_to(vec2(-500, -60))
  walk_for(edit walker, 30)
  expect is_near(walker, 1, 4)
}

fn seconds_to_cross_at(y: F32) -> Text {
  var walker = Walker { at: vec2(56, y), route: [vec2(76, y)] }, ticks = 0
  while walker.at != vec2(76, y) {
    walker.step()
    ticks += 1
  }

  (F64(ticks) / 60).to_fixed(1)
}

test "the walker wades at half speed, so twenty paces take longer through a pool" {
  expect seconds_to_cross_at(70) == "4.0"
  expect seconds_to_cross_at(61) == "5.4"
}
