// How the viewer steers the walker. It knows nothing of the page.
import shading { Vec2 }
import ./walker { Walker }

// `drawing` is the number of the pointer that's drawing a route: a finger, a pen or the mouse.
pub type Steering { pub readonly drawing: Int? = none }

pub fn Steering.new() -> Steering { Steering {} }

// While one pointer is drawing a route, no other can restart it, add to it or end it. The same one
// may press again, so a mouse whose release was lost isn't locked out.
fn Steering.is_held_by_another(self, pointer: Int) -> Bool {
  claim result == (@drawing is not none and @drawing != pointer)

  @drawing is some(other) and other != pointer
}

pub fn Steering.press(edit self, edit walker: Walker, pointer: Int, at: Vec2) {
  claim if (old self).is_held_by_another(pointer) {
    identical(walker, old walker) and identical(self, old self)
  } else {
    @drawing == pointer and walker.route.size == 1
  }

  if @is_held_by_another(pointer) { return }
  @drawing = pointer
  walker.begin_route(at)
}

pub fn Steering.move(self, edit walker: Walker, pointer: Int, at: Vec2) {
  claim if @drawing != pointer { identical(walker, old walker) }

  if @drawing == pointer { walker.extend_route(at) }
}

pub fn Steering.release(edit self, edit walker: Walker, pointer: Int) {
  claim if (old self).is_held_by_another(pointer) {
    identical(walker, old walker) and identical(self, old self)
  } else {
    @drawing is none
  }

  if @is_held_by_another(pointer) { return }
  @drawing = none
  walker.end_route()
}
