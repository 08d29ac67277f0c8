// How the viewer steers the walker. It knows nothing of the page.
import shading { Vec2 }
import ./walker { Walker }

// `drawing` is the number of the pointer that's drawing a route: a finger, a pen or the mouse.
pub type Steering { pub readonly drawing: Int? = none }

pub fn Steering.new() -> Steering { Steering {} }

// While one pointer is drawing a route, no other can restart it, add to it or end it.
spec fn Steering.is_held_by_another(self, pointer: Int) -> Bool {
  @drawing is some(other) and other != pointer
}

pub fn Steering.press(edit self, edit walker: Walker, pointer: Int, at: Vec2) {
  claim if (old self).is_held_by_another(pointer) {
    identical(walker, old walker) and identical(self, old self)
  } else {
    @drawing == pointer and walker.route.size == 1
  }

  @drawing = pointer
  walker.begin_route(at)
}

pub fn Steering.move(self, edit walker: Walker, pointer: Int, at: Vec2) {
  claim if @drawing != pointer { identical(walker, old walker) }

  if @drawing is not none { walker.extend_route(at) }
}

pub fn Steering.release(edit self, edit walker: Walker, pointer: Int) {
  claim if (old self).is_held_by_another(pointer) {
    identical(walker, old walker) and identical(self, old self)
  } else {
    @drawing is none
  }

  @drawing = none
  walker.end_route()
}
