// The viewer, who strolls to and fro along a route. A route of one place is somewhere to stand.
import shading { Vec2, clamp, sign, vec2 }
import ./calendar { tick_seconds }
import ./terrain { footpath_y }

const strolling_speed = 5
const wading_speed = 2.5
const route_spacing = 2.5

// Who is drawing the route. A pointer is a finger, a pen or the mouse, and draws for as long as
// it's down. The keys may have `reached` a little beyond the route's last place.
pub type Drawer = nobody | pointer(number: Int) | keys(reached: Vec2)

// The walker is heading for `route[next]`. `stride` is how far they've walked, in paces.
pub type Walker {
  pub readonly at: Vec2,
  pub readonly route: List<Vec2>,
  pub readonly drawer: Drawer = :nobody,
  pub readonly facing: F32 = 1,
  pub readonly stride: F32 = 0,
  pub readonly is_walking: Bool = false,
  next: Size = 0,
  is_returning: Bool = false,
}
  claim @next < @route.size

// Until they're told otherwise, the walker keeps to the sea wall.
pub fn Walker.new() -> Walker {
  Walker { at: vec2(40, footpath_y), route: [vec2(105, footpath_y), vec2(15, footpath_y)] }
}

pub fn within_bounds(at: Vec2) -> Vec2 {
  vec2(clamp(at.x, 1, terrain.width - 1), clamp(at.y, 4, footpath_y))
}

// Throws the route away, and leaves just this place.
pub fn Walker.go_to(edit self, at: Vec2) {
  (@next, @route) = (0, [within_bounds(at)])
  (@is_returning, @drawer) = (false, :nobody)
}

// A place that's too close to the last one is left out.
pub fn Walker.add_to_route(edit self, at: Vec2) {
  place = within_bounds(at)
  if (place - @route[@route.size - 1]).length() >= route_spacing { @route.push(place) }
}

pub fn Walker.hand_route_to(edit self, drawer: Drawer) { @drawer = drawer }

pub fn Walker.is_route_being_dragged(self) -> Bool { @drawer is :pointer(_) }

// Whether there's a route to pace, and not just somewhere to stand.
pub fn Walker.has_route(self) -> Bool { @route.size > 1 }

pub fn Walker.is_wading(self) -> Bool { terrain.dryness(@at) < 0 }

pub fn Walker.step(edit self) {
  claim identical(@route, old @route) and identical(@drawer, old @drawer)

  way = @route[@next] - @at
  speed: F32 = if @is_wading() { wading_speed } else { strolling_speed }
  distance = min(way.length(), speed * tick_seconds)
  @at += way.normalize_or_zero() * distance
  @stride += distance
  @is_walking = distance > 0.0001
  if way.x.abs() > 0.5 { @facing = sign(way.x) }
  if distance == way.length() { @aim_for_next_place() }
}

// At the end of a route that's still being dragged out, the walker waits for more.
fn Walker.aim_for_next_place(edit self) {
  is_at_end = @next == @route.size - 1
  if is_at_end and not @is_route_being_dragged() { @is_returning = true }
  if @next == 0 { @is_returning = false }
  if @is_returning { @next -= 1 } else if not is_at_end { @next += 1 }
}
