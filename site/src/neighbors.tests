import shading { direction, vec2 }

fn square_of_nine() -> List<Sighting> {
  List.filled_by(9, k => Sighting { at: vec2(F32(k % 3), F32(k / 3)) * 4 })
}

test "a goose is covered all around in the middle, less at an edge, and least at a corner" {
  covers = [vec2(4, 4), vec2(4, 0), vec2(0, 0), vec2(40, 0)].map(
    at => Neighbors.around(at, square_of_nine()).cover
  )
  expect covers == [8, 5, 3, 0]
}

test "only a neighbor that's too close crowds a goose away" {
  expect Neighbors.around(vec2(4, 0), square_of_nine()).crowding == Vec2.zero()
  expect Neighbors.around(vec2(9, 4), square_of_nine()).crowding.x > 0.5
}

test "the eight sides are equal slices, and the first is centered on the way along the shore" {
  for degrees in 0..360 {
    way = direction(F32(degrees) / 360 * tau)
    for paces in [0.01, 1, 6] { expect side_of(way * F32(paces)) == (degrees + 22) / 45 % 8 }
  }
}

fn cover_and_call_from(paces: F32) -> (Int, Int) {
  seen = Neighbors.around(Vec2.zero(), [Sighting { at: vec2(0, paces), call: 50 }])
  (seen.cover, seen.call)
}

// A goose isn't its own neighbor, and it's seen from farther off than it's heard.
test cover_and_call_from {
  0    => (0, 0)
  0.01 => (1, 50)
  4.59 => (1, 50)
  4.61 => (1, 0)
  6.19 => (1, 0)
  6.21 => (0, 0)
}

test "neighbors on one side cover it once, and the loudest is heard" (calls: [Fear; 3]) {
  in_a_row = List.filled_by(3, k => Sighting { at: vec2(F32(k + 1), 0), call: calls[k] })
  seen = Neighbors.around(Vec2.zero(), in_a_row)
  expect seen.cover == 1 and seen.call == calls.max()
}
