import random
import shading { vec2 }

test "a portrait gives a goose's reasons for the length of its watch" {
  var rng = random.new(1)
  var goose = Goose.new(vec2(60, 40), edit rng)
  goose.neighbors.cover = 5
  expect Portrait.of(goose, 6, Marsh.new()) == Portrait {
    ring: "Goose 7",
    doing: "tugging at tall grass",
    is_flying: false,
    neighbors: "Neighbors on 5 of 8 sides",
    fright: "No recent fright",
    watch: "So it watches for 2.3 s",
    eaten: "0 blades eaten",
  }

  goose.take_fright()
  for _ in 0..180 { goose.grazer.tick(5, 100) }
  shaken = Portrait.of(goose, 6, Marsh.new())
  expect shaken.doing == "keeping watch" and shaken.fright == "Frightened 3 s ago"
  expect shaken.watch == "So it watches for 5.3 s"
}
