// The proof that counting in a square around the walker misses no ground that's near them.
part of walks

spec fn is_counted_up_to(end: Int, after: [Int], before: [Int], at: Vec2) -> Bool {
  after.size == patch_count and before.size == patch_count and every patch in 0..patch_count {
    added = if patch < end and is_within_15_paces(patch, at) { 1 } else { 0 }
    after[patch] == before[patch] + added
  }
}

spec fn is_in_span(line: Int, place: F32, count: u8) -> Bool {
  (start, end) = span_near(place, count)
  start <= line < end
}

proof fn square_covers_circle(patch: Patch, at: Vec2) {
  claim if is_within_15_paces(patch, at) {
    is_in_span(patch % width, at.x, width) and is_in_span(patch / width, at.y, depth)
  }

  if is_within_15_paces(patch, at) {
    sides_are_short(center_of(patch) - at)
    span_covers(u8(patch % width), at.x, width)
    span_covers(u8(patch / width), at.y, depth)  // The rows go as the columns do.
  }
}

// The extra quarter of a pace leaves room for rounding.
proof fn sides_are_short(way: Vec2) {
  require way.length() <= 15
  claim -15.25 <= way.x <= 15.25 and -15.25 <= way.y <= 15.25
}

proof fn span_covers(line: u8, place: F32, count: u8) {
  require line < count, -15.25 <= F32(line) + 0.5 - place <= 15.25
  claim is_in_span(line, place, count)
}
