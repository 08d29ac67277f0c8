// How the viewer steers the walker. Only this decides when a route is begun, added to or thrown
// away, and it goes by who is drawing the route. It knows nothing of the page.
import shading { Vec2 }
import ./walker { Walker, within_bounds }

// ## By a pointer

// While one pointer is drawing a route, no other can restart it, add to it or end it. The same one
// may press again, so a mouse whose release was lost isn't locked out.
fn is_held_by_another(walker: Walker, pointer: Int) -> Bool {
  claim result == (walker.drawer is :pointer(_) and walker.drawer != :pointer(pointer))

  walker.drawer is :pointer(other) and other != pointer
}

pub fn press(edit walker: Walker, pointer: Int, at: Vec2) {
  claim if is_held_by_another(old walker, pointer) {
    identical(walker, old walker)
  } else {
    walker.drawer == :pointer(pointer) and walker.route.size == 1
  }

  if is_held_by_another(walker, pointer) { return }
  walker.go_to(at)
  walker.hand_route_to(:pointer(pointer))
}

pub fn move(edit walker: Walker, pointer: Int, at: Vec2) {
  claim if old walker.drawer != :pointer(pointer) { identical(walker, old walker) }
  claim identical(walker.drawer, old walker.drawer)

  if walker.drawer == :pointer(pointer) { walker.add_to_route(at) }
}

pub fn release(edit walker: Walker, pointer: Int) {
  claim if is_held_by_another(old walker, pointer) {
    identical(walker, old walker)
  } else {
    walker.drawer is not :pointer(_)
  }

  if walker.drawer == :pointer(pointer) { walker.hand_route_to(:nobody) }
}

// ## By the keys

// A key that's held repeats some 30 times a second, so each repeat draws only a little.
const paces_per_key = 4
const paces_per_repeat = 1

// A press of an arrow key, or a repeat of one that's held.
pub data Arrow { way: Vec2, has_shift: Bool = false, is_repeat: Bool = false }

// Whether the route that there was `before` is all still there. One place alone is only somewhere
// to stand.
spec fn has_kept_route(walker: Walker, before: Walker) -> Bool {
  size = before.route.size
  size == 1 or (walker.route.size >= size and identical(walker.route[..size], before.route[..]))
}

pub fn press_arrow(edit walker: Walker, arrow: Arrow) {
  spec is_dragging = old walker.drawer is :pointer(_)
  claim if is_dragging { identical(walker, old walker) } else { walker.drawer is not :pointer(_) }
  claim if arrow.is_repeat { has_kept_route(walker, old walker) }
  claim if not is_dragging and not arrow.has_shift {
    if not arrow.is_repeat or old walker.route.size == 1 {
      identical(walker.route[..], [within_bounds(old walker.at + arrow.way * 4)][..])
    } else {
      identical(walker, old walker)
    }
  }

  if walker.is_route_being_dragged() { return }
  if arrow.has_shift and walker.drawer is :keys(reached) {
    draw_on_from(reached, edit walker, arrow)
    return
  }

  // Any other arrow throws the route away, which a repeat may not do.
  if arrow.is_repeat and walker.has_route() { return }
  if arrow.has_shift {
    start = walker.at
    walker.go_to(start)
    draw_on_from(start, edit walker, arrow)
  } else {
    walker.go_to(walker.at + arrow.way * paces_per_key)
  }
}

// The keys' route is paced as it grows, so no key has to end it.
fn draw_on_from(from: Vec2, edit walker: Walker, arrow: Arrow) {
  paces: F32 = if arrow.is_repeat { paces_per_repeat } else { paces_per_key }
  reached = within_bounds(from + arrow.way * paces)
  walker.add_to_route(reached)
  walker.hand_route_to(:keys(reached))
}
