// Where the viewer has spent the winter, for the report in April. It only observes the walker. What
// the geese remember is in habits.stet.
import shading { Vec2 }
import ./calendar { Date, ticks_per_second }
import ./marsh { Patch, center_of, patch_count }
import ./terrain { depth, width }

part proofs/walks

const near_paces = 15
const usual_ticks = 60 * ticks_per_second

// For each patch, `ticks_near` is how long the walker has been near it in that `winter`.
pub type Walks { winter: Int = 1, ticks_near: List<Int> }
  claim @ticks_near.size == patch_count

pub fn Walks.new() -> Walks { Walks { ticks_near: List.filled(patch_count, 0) } }

pub spec fn Walks.is_blank(self) -> Bool {
  every ticks in @ticks_near { ticks == 0 }
}

pub fn Walks.is_usual(self, patch: Patch) -> Bool {
  claim result == (@ticks_near[patch] / ticks_per_second >= 60)

  @ticks_near[patch] >= usual_ticks
}

spec fn is_within_15_paces(patch: Patch, at: Vec2) -> Bool {
  (center_of(patch) - at).length() <= 15
}

// Each winter starts from nothing, and each of its ticks adds one to just the ground that's near.
pub spec fn Walks.follows(self, before: Walks, at: Vec2, date: Date) -> Bool {
  is_winter = date.month != :april and date.month != :summer
  @winter == date.winter and every patch in 0..patch_count {
    so_far = if before.winter == date.winter { before.ticks_near[patch] } else { 0 }
    added = if is_winter and is_within_15_paces(patch, at) { 1 } else { 0 }
    @ticks_near[patch] == so_far + added
  }
}

// Counts a tick that the walker spent at a place.
pub fn Walks.count(edit self, at: Vec2, date: Date) {
  claim @follows(old self, at, date)

  if date.winter != @winter { self = Walks { ..Walks.new(), winter: date.winter } }
  if date.month.has_geese { count_around(edit @ticks_near, at) }
}

// This runs at every tick, so it only looks at a square around the walker.
fn count_around(edit ticks_near: List<Int>, at: Vec2) {
  require ticks_near.size == patch_count
  claim is_counted_up_to(patch_count, ticks_near, old ticks_near, at)

  (left, right) = span_near(at.x, width)
  (top, bottom) = span_near(at.y, depth)
  prove every patch in 0..patch_count {
    if is_within_15_paces(patch, at) {
      left <= patch % width < right and top <= patch / width < bottom
    }
  } by {
    square_covers_circle(patch, at)
  }

  for row in top..bottom {
    invariant is_counted_up_to(row * width, ticks_near, old ticks_near, at)

    for column in left..right {
      patch = row * width + column
      if (center_of(patch) - at).length() <= near_paces { ticks_near[patch] += 1 }
    }
  }
}

// The start and the end of the rows or columns, out of `count`, that may be near a place.
fn span_near(place: F32, count: u8) -> (Int, Int) {
  ((place - near_paces).to_int_clamped(0, count), (place + near_paces + 1).to_int_clamped(0, count))
}
