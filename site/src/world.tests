import shading { Vec2 }
import ./vigilance { ticks_per_second }

fn run_for(edit world: World, seconds: Int) {
  for _ in 0..seconds * ticks_per_second { world.step() }
}

fn percent_lawn_around(world: World, at: Vec2) -> Int {
  near = world.marsh.grassy.filter(patch => (marsh.center_of(patch) - at).length() < 9)
  100 * near.count(patch => world.marsh.is_lawn(patch)) / near.size
}

data Tally { ticks: F64 = 0, watched: F64 = 0, eaten: F64 = 0 }

// Tallies what the geese do while they're at the edge, and while they're in the middle.
fn edge_and_middle(edit world: World, seconds: Int) -> (Tally, Tally) {
  var edge = Tally {}, middle = Tally {}
  for _ in 0..seconds * ticks_per_second {
    before = world.geese()
    world.step()
    for index, goose in world.geese() {
      edit tally = if goose.is_at_edge() { edge } else { middle }
      tally.ticks += 1
      if goose.is_watching() { tally.watched += 1 }
      tally.eaten += F64(goose.grazer.eaten - before[index].grazer.eaten)
    }
  }

  (edge, middle)
}

test "geese at the edge watch more and eat less than those in the middle" {
  set_time_limit(2m)
  var world = World.new(each(1, 2))
  (edge, middle) = edge_and_middle(edit world, 30)
  expect edge.watched / edge.ticks > 1.5 * middle.watched / middle.ticks
  expect edge.eaten / edge.ticks < 0.85 * middle.eaten / middle.ticks
}

test "most geese at the edge get a turn in the middle" {
  set_time_limit(2m)
  var world = World.new(1)
  run_for(edit world, 1)
  var waiting = world.geese().map(goose => goose.neighbors.cover <= 5)
  at_first = waiting.count(is_waiting => is_waiting)
  for _ in 0..30 {
    run_for(edit world, 1)
    for index, goose in world.geese() {
      if goose.neighbors.cover == 8 { waiting[index] = false }
    }
  }

  expect waiting.count(is_waiting => is_waiting) < at_first / 5
}

test "a flock mows a lawn where it stands, and leaves the far corner rough" {
  set_time_limit(2m)
  var world = World.new(1)
  run_for(edit world, 40)

  // Geese leave the toughest tufts for last, so a young lawn isn't all short.
  expect percent_lawn_around(world, vec2(52, 42)) > 75
  expect percent_lawn_around(world, vec2(10, 74)) == 0
}
