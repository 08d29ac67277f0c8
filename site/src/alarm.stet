// How a fright starts with the one goose that sees the walker, and runs through a flock as a wave.
import ./calendar { ticks_per_second }
import ./vigilance { Fear, Fright, worst_fright }

// A goose that's watching sees twice as far as one with its head in the grass.
const watching_range = 28
const grazing_range = 14

// This is as close as a goose can bear.
pub const flight_distance = 8

// A goose checks on its neighbors this often, so a call that lasts as long is heard just once.
pub const ticks_per_look = 6
const reaction_ticks = 13

const loss_per_retelling = 3
const faintest_alarm = 10

// Someone who stands still is less worrying, as if they were farther off.
pub fn seeming_distance(distance: F32, is_walking: Bool) -> F32 {
  if is_walking { distance } else { distance * 1.6 }
}

pub fn from_walker(distance: F32, is_watching: Bool) -> Fear {
  range: F32 = if is_watching { watching_range } else { grazing_range }
  if distance > range { return 0 }
  (worst_fright - (distance - flight_distance) * 3).to_int_clamped(0, worst_fright)
}

// A moment after its fright, a goose passes on a slightly weaker one.
pub fn call_after(fright: Fright) -> Fear {
  is_calling = reaction_ticks <= fright.age < reaction_ticks + ticks_per_look
  if is_calling { max(fright.strength - loss_per_retelling, 0) } else { 0 }
}

// For a while after one fright, a goose only heeds a much worse one. That keeps a wave from
// washing back over the birds that it has passed.
pub fn is_startling(alarm: Fear, last: Fright) -> Bool {
  alarm >= faintest_alarm and (last.age > 7 * ticks_per_second or alarm > last.strength + 25)
}
