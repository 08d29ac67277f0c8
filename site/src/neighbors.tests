import shading { vec2 }

fn square_of_nine() -> List<Sighting> {
  List.filled_by(9, k => Sighting { at: vec2(F32(k % 3), F32(k / 3)) * 4 })
}

test "a goose is covered all around in the middle, less at an edge, and least at a corner" {
  covers = [vec2(4, 4), vec2(4, 0), vec2(0, 0), vec2(40, 0)].map(
    at => Neighbors.around(at, square_of_nine()).cover
  )
  expect covers == [8, 5, 3, 0]
}

test "only a neighbor that's too close crowds a goose away" {
  expect Neighbors.around(vec2(4, 0), square_of_nine()).crowding == Vec2.zero()
  expect Neighbors.around(vec2(9, 4), square_of_nine()).crowding.x > 0.5
}
