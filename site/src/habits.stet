// What the walker's comings and goings leave behind: a trodden line, and the geese's mistrust.
import shading { Vec2, smoothstep }
import ./calendar { Month, ticks_per_second }
import ./marsh { center_of, patch_at, patch_count }
import ./terrain
import ./walker { Walker }

const unease_range = 17

// Each list has a number from 0.0 to 1.0 for every patch.
pub type Habits { pub readonly unease: List<F32>, pub readonly wear: List<F32> }

pub fn Habits.new() -> Habits {
  Habits { unease: List.filled(patch_count, F32(0)), wear: List.filled(patch_count, F32(0)) }
}

pub fn Habits.unease_at(self, at: Vec2) -> F32 { @unease[patch_at(at)] }

// Wherever the geese are uneasy, they were at least as uneasy `before`.
pub spec fn Habits.is_nowhere_more_feared_than(self, before: Habits) -> Bool {
  @unease.size == before.unease.size and every patch, unease in @unease {
    if unease > 0 { unease <= before.unease[patch] }
  }
}

// One stroll is soon forgiven. It takes a habit to keep the geese away, and one that they're here
// to see.
pub fn Habits.step(edit self, walker: Walker, tick: Size, month: Month) {
  claim if not month.has_geese { @is_nowhere_more_feared_than(old self) }

  if walker.is_walking { deepen(edit @wear, walker.at, 2.4, 0.018) }
  if tick % (ticks_per_second / 2) == 0 {
    if month.has_geese { deepen(edit @unease, walker.at, unease_range, 0.035) }
    for edit unease in @unease { unease *= 0.9975 }
  }
}

// A path heals over the summer.
pub fn Habits.heal(edit self, tick: Size) {
  if tick % (ticks_per_second / 4) != 0 { return }
  for edit wear in @wear { wear = max(wear - 0.01, 0) }
}

// Moves the marks around a place toward 1.0, by `share` of the way at most.
fn deepen(edit marks: List<F32>, around: Vec2, radius: F32, share: F32) {
  (first, last) = (patch_at(around - radius), patch_at(around + radius))
  for row in first / terrain.width..=last / terrain.width {
    for column in first % terrain.width..=last % terrain.width {
      patch = row * terrain.width + column
      nearness = smoothstep(radius, radius * 0.3, (center_of(patch) - around).length())
      marks[patch] += (1 - marks[patch]) * nearness * share
    }
  }
}
