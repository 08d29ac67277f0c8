// How the marsh is laid out in the window. The picture is flat, like a tapestry: the ground is
// squashed from front to back, and whatever stands on it is drawn upright, from the side.
import shading { Camera2d, Vec2, clamp, smoothstep, vec2 }
import ../terrain

// The sea meets the sky at this y on the ground, and the picture ends at `foreground_y`.
pub const horizon_y = -15
const foreground_y = 93

// `tilt` is how much the ground is squashed, and `pixel` is the size of one in the camera's units.
pub data View { camera: Camera2d, tilt: F32, pixel: F32 }

// Fits the marsh to a window that's `pixels` in size. A narrow window can't show its whole width,
// so it shows the part around `focus_x`.
pub fn View.of_marsh(pixels: Vec2, focus_x: F32) -> View {
  aspect = pixels.x / pixels.y
  height = clamp(terrain.width / aspect, 56, 124)
  size = vec2(height * aspect, height)
  tilt = min(height * 0.77 / (foreground_y - horizon_y), 0.8)
  spare = terrain.width - size.x
  left = if spare > 0 { clamp(focus_x - size.x / 2, 0, spare) } else { spare / 2 }

  // A tall window has room to keep its buttons clear of the footpath.
  bottom = foreground_y * tilt + smoothstep(1, 0.7, aspect) * 6
  camera = Camera2d { top_left: vec2(left, bottom - height), size }
  View { camera, tilt, pixel: height / pixels.y }
}

// A close look at one place in this picture, for a square canvas that's `pixels` across.
pub fn View.close_up(self, place: Vec2, pixels: F32) -> View {
  size = vec2(5.6, 5.6)
  View {
    camera: Camera2d { top_left: place - size / 2, size },
    tilt: @tilt,
    pixel: size.x / pixels,
  }
}

// The place in the picture of something that's `altitude` above the ground.
pub fn View.project(self, at: Vec2, altitude: F32 = 0) -> Vec2 {
  vec2(at.x, at.y * @tilt - altitude)
}

pub fn View.ground_at(self, place: Vec2) -> Vec2 { vec2(place.x, place.y / @tilt) }

// How much of a pixel is covered by a shape whose outline is `distance` away.
pub fn coverage(distance: F32, pixel: F32) -> F32 {
  smoothstep(pixel * 0.7, pixel * -0.7, distance)
}
