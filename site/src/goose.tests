import shading { vec2 }

const rough_grass = vec2(12.5, 16.5)
const pool = vec2(66, 61)

// Its head is down, and a bite is due.
fn hungry_goose(at: Vec2) -> Goose {
  Goose { grazer: Grazer.new(Head.new(1000)), at, clock: 0, patience: 1000, facing: 1 }
}

fn gain_from_grazing(take goose: Goose) -> Int {
  var marsh = Marsh.new(), rng = random.new(1)
  for patch in 0..marsh.sward.patches.size { marsh.sward.grow(patch, 1000) }
  goose.graze(edit marsh, Company { center: goose.at, radius: 10, drift: Vec2.zero() }, edit rng)
  goose.grazer.eaten
}

test "a goose gets a bite unless it's watching, pushing or afloat" {
  var goose = hungry_goose(rough_grass)
  expect gain_from_grazing(goose) == 20
  expect gain_from_grazing(Goose { ..goose, push_left: 100, neighbors: Neighbors { cover: 3 } })
    == 0
  expect gain_from_grazing(Goose { ..goose, at: pool }) == 0

  goose.take_fright()
  for _ in 0..=vigilance.full_lift {
    expect gain_from_grazing(goose) == 0
    goose.grazer.tick(0, 100)
  }
}
