// How the viewer steers the walker. It knows nothing of the page.
import shading { Vec2 }
import ./walker { Walker, within_bounds }

// A key that's held repeats some 30 times a second, so each repeat draws only a little.
const paces_per_key = 4
const paces_per_repeat = 1

// `drawing` is the number of the pointer that's drawing a route: a finger, a pen or the mouse.
// `drawn_to` is where the keys have got to, if it's they that drew the walker's route.
pub type Steering { pub readonly drawing: Int? = none, drawn_to: Vec2? = none }

pub fn Steering.new() -> Steering { Steering {} }

// While one pointer is drawing a route, no other can restart it, add to it or end it. The same one
// may press again, so a mouse whose release was lost isn't locked out.
fn Steering.is_held_by_another(self, pointer: Int) -> Bool {
  claim result == (@drawing is not none and @drawing != pointer)

  @drawing is some(other) and other != pointer
}

pub fn Steering.press(edit self, edit walker: Walker, pointer: Int, at: Vec2) {
  claim if (old self).is_held_by_another(pointer) {
    identical(walker, old walker) and identical(self, old self)
  } else {
    @drawing == pointer and walker.route.size == 1
  }

  if @is_held_by_another(pointer) { return }
  (@drawing, @drawn_to) = (pointer, none)
  walker.begin_route(at)
}

pub fn Steering.move(self, edit walker: Walker, pointer: Int, at: Vec2) {
  claim if @drawing != pointer { identical(walker, old walker) }

  if @drawing == pointer { walker.extend_route(at) }
}

pub fn Steering.release(edit self, edit walker: Walker, pointer: Int) {
  claim if (old self).is_held_by_another(pointer) {
    identical(walker, old walker) and identical(self, old self)
  } else {
    @drawing is none
  }

  if @is_held_by_another(pointer) { return }
  @drawing = none
  walker.end_route()
}

// Whether the route that there was `before` is all still there. One place alone is only somewhere
// to stand.
spec fn has_kept_route(walker: Walker, before: Walker) -> Bool {
  size = before.route.size
  size == 1 or (walker.route.size >= size and identical(walker.route[..size], before.route[..]))
}

pub fn Steering.walk_by_key(edit self, edit walker: Walker, way: Vec2, is_repeat: Bool) {
  claim if old @drawing is not none { identical(walker, old walker) and identical(self, old self) }
  claim if is_repeat { has_kept_route(walker, old walker) }
  claim if old @drawing is none and (not is_repeat or old walker.route.size == 1) {
    identical(walker.route[..], [within_bounds(old walker.at + way * 4)][..])
  }

  if @drawing is not none or (is_repeat and walker.has_route()) { return }
  @drawn_to = none
  walker.go_to(walker.at + way * paces_per_key)
}

// The route begins where the walker is, and is paced as it grows, so no key has to end it.
pub fn Steering.draw_by_key(edit self, edit walker: Walker, way: Vec2, is_repeat: Bool) {
  claim if old @drawing is not none { identical(walker, old walker) and identical(self, old self) }
  claim if is_repeat { has_kept_route(walker, old walker) }

  if @drawing is not none { return }
  if @drawn_to is none {
    if is_repeat and walker.has_route() { return }
    walker.go_to(walker.at)
  }

  paces: F32 = if is_repeat { paces_per_repeat } else { paces_per_key }
  place = within_bounds((@drawn_to else walker.at) + way * paces)
  @drawn_to = place
  walker.add_to_route(place)
}
