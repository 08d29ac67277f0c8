// The lie of the land, which never changes. The geese and the shaders both read it from here.
// A place on the ground is in paces: x runs along the shore, and y from the sea to the sea wall.
import shading { Vec2, abs, clamp, cos, noise, sin, sqrt, vec2 }

pub const width = 120
pub const depth = 80

// The footpath runs along the top of the sea wall, just behind the marsh.
pub const footpath_y = 85

// Water is ringed by this much bare mud.
pub const mud_width = 0.7

// The distance to the nearest water, which is negative in it.
pub fn dryness(at: Vec2) -> F32 {
  shore = 1.5 + sin(at.x * 0.07 + 1) * 2 + sin(at.x * 0.23) * 0.9
  creeks = min(creek(at, 33, -0.22, 40), creek(at, 88, 0.3, 31))
  pools =
    min(pool(at, vec2(66, 61), 2.6), min(pool(at, vec2(9, 66), 1.9), pool(at, vec2(113, 52), 1.6)))
  min((at.y - shore) * 0.5, min(creeks, pools)) + (noise(at * 0.45) - 0.5) * 0.9
}

// A creek winds inland from the shore at x = `mouth`, and narrows to nothing after `length`.
fn creek(at: Vec2, mouth: F32, lean: F32, length: F32) -> F32 {
  bend = at.y * 0.27 + mouth
  middle = mouth + at.y * lean + sin(bend) * 4
  slope = lean + cos(bend) * 4 * 0.27
  half_width = 2.3 * (1 - at.y / length)
  abs(at.x - middle) / sqrt(1 + slope * slope) - half_width + max(at.y - length, 0) * 0.6
}

fn pool(at: Vec2, center: Vec2, radius: F32) -> F32 {
  warp = vec2(sin(at.y * 0.9) * 1.1, sin(at.x * 0.6) * 0.8)
  ((at + warp - center) * vec2(0.7, 1)).length() - radius
}

pub fn is_grassy(at: Vec2) -> Bool { dryness(at) > mud_width }

// The direction that leads away from the nearest water.
pub fn uphill(at: Vec2) -> Vec2 {
  (vec2(dryness(at + vec2(0.5, 0)), dryness(at + vec2(0, 0.5))) - dryness(at)).normalize_or_zero()
}

// The nearest place that's at least `margin` inside the marsh.
pub fn keep_inside(at: Vec2, margin: F32) -> Vec2 {
  vec2(clamp(at.x, margin, width - margin), clamp(at.y, margin, depth - margin))
}
