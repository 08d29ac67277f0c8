import shading { vec2 }
import ./helpers { goose_about_to_bite, pool, tall_grass }

fn gain_from_grazing(take goose: Goose) -> Int {
  var marsh = Marsh.new(), rng = random.new(1)
  for patch in 0..marsh.sward.patches.size { marsh.sward.grow(patch, 1000) }
  company = Company { center: goose.at, radius: 10, drift: Vec2.zero() }
  goose.graze(edit marsh, company, :october, edit rng)
  goose.grazer.eaten
}

test "a goose gets a bite unless it's watching, pushing or afloat" {
  var goose = goose_about_to_bite(tall_grass)
  expect gain_from_grazing(goose) == 20
  expect gain_from_grazing(Goose { ..goose, push_left: 100, neighbors: Neighbors { cover: 3 } })
    == 0
  expect gain_from_grazing(Goose { ..goose, at: pool }) == 0

  goose.take_fright()
  for _ in 0..=vigilance.full_lift {
    expect gain_from_grazing(goose) == 0
    goose.grazer.tick(0, 100)
  }
}

// The fright that a goose gets in a tenth of a second, from the walker and from a neighbor's call.
fn fright_from(paces: F32, is_walking: Bool, is_watching: Bool, call: vigilance.Fear) -> Int {
  var walker = Walker.new(), rng = random.new(1)
  if is_walking { walker.step() }
  var goose = goose_about_to_bite(walker.at - vec2(0, paces))
  if is_watching { goose.grazer.look_up(0) }
  neighbor = Sighting { at: goose.at + vec2(2, 0), call }
  for _ in 0..6 { goose.keep_watch([neighbor], walker, edit rng) }
  goose.grazer.head.last_fright.strength
}

test fright_from {
  // A goose sees farther with its head up.
  20, true, true, 0   => 64
  20, true, false, 0  => 0
  10, true, false, 0  => 94

  // Standing still worries it less.
  20, false, true, 0  => 0
  10, false, true, 0  => 76

  // It heeds the worse of what it sees and what it hears.
  60, true, false, 50 => 50
  20, true, true, 50  => 64
  20, true, true, 80  => 80
}
