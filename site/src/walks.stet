// Where the viewer has spent the winter, for the report in April. It only observes the walker. What
// the geese remember is in habits.stet.
import shading { Vec2 }
import ./calendar { Date }
import ./marsh { Patch, center_of, patch_at, patch_count }
import ./terrain
import ./vigilance { ticks_per_second }

const near_paces = 15
const usual_ticks = 60 * ticks_per_second

// For each patch, `ticks_near` is how long the walker has been near it in that `winter`.
pub type Walks { winter: Int = 1, ticks_near: List<Int> }
  claim @ticks_near.size == patch_count

pub fn Walks.new() -> Walks { Walks { ticks_near: List.filled(patch_count, 0) } }

pub fn Walks.is_usual(self, patch: Patch) -> Bool { @ticks_near[patch] >= usual_ticks }

// Counts a tick that the walker spent at a place.
pub fn Walks.count(edit self, at: Vec2, date: Date) {
  if date.winter != @winter { self = Walks { ..Walks.new(), winter: date.winter } }
  if not date.month.has_geese { return }

  (first, last) = (patch_at(at - near_paces), patch_at(at + near_paces))
  for row in first / terrain.width..=last / terrain.width {
    for column in first % terrain.width..=last % terrain.width {
      patch = row * terrain.width + column
      if (center_of(patch) - at).length() <= near_paces { @ticks_near[patch] += 1 }
    }
  }
}
