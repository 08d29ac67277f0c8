// What the tests of several modules share.
import random
import shading { Vec2, direction, vec2 }
import ./calendar { Date }
import ./goose { Goose }
import ./grazing { Grazer, Sward }
import ./marsh { Marsh, patch_at }
import ./picture/goose_figure { GooseFigure }
import ./picture/light { Light }
import ./picture/view { View }
import ./vigilance { Head }
import ./walker { Walker }
import ./world { World }

pub fn numbers_from(first: Int, last: Int) -> List<Int> {
  List.filled_by(last - first + 1, k => first + k)
}

// ## Places

pub const lawn = vec2(52.5, 42.5)
pub const tall_grass = vec2(12.5, 16.5)
pub const mud = vec2(69.5, 62.5)
pub const pool = vec2(66, 61)

// A new marsh is rough all over. In this one, the patch at `lawn` is just short enough to count.
pub fn marsh_with_a_lawn() -> Marsh {
  var marsh = Marsh.new(), mower = grazer_with(0)
  while marsh.leaf_at(lawn) > 550 { mower.bite(edit marsh.sward, patch_at(lawn), :october) }
  marsh
}

// With 42 seconds for each of these, no ground has the walker near it for a minute.
pub const roaming_places: List<Vec2> = [
  vec2(1, 85), vec2(40, 85), vec2(80, 85), vec2(119, 85), vec2(119, 47), vec2(80, 47),
  vec2(40, 47), vec2(1, 47), vec2(1, 9), vec2(40, 9), vec2(80, 9), vec2(119, 9),
]

// ## Geese

// Reserves only come from grass, so this one eats until it has enough, and burns what's over.
pub fn grazer_with(reserves: Int) -> Grazer {
  var grazer = Grazer.new(Head.new(1000)), sward = Sward.new(1)
  while grazer.reserves < reserves {
    sward.grow(0, 1000)
    grazer.bite(edit sward, 0, :october)
  }

  while grazer.reserves > reserves { grazer.burn_a_blade() }
  grazer
}

pub fn goose_with(number: Int, reserves: Int) -> Goose {
  var rng = random.new(1)
  Goose { ..Goose.new(number, vec2(60, 40), edit rng), grazer: grazer_with(reserves) }
}

// Its head is down, and its clock is at a bite.
pub fn goose_about_to_bite(at: Vec2) -> Goose {
  Goose { number: 1, grazer: grazer_with(0), at, clock: 0, patience: 1000, facing: 1 }
}

// ## The world

pub fn lay_route(edit walker: Walker, places: [Vec2]) {
  walker.go_to(places[0])
  for at in places[1..] { walker.add_to_route(at) }
}

pub fn run_for(edit world: World, time: Duration) {
  for _ in 0..time * 60 / 1s { world.step() }
}

pub fn percent_lawn(world: World) -> Int {
  100 * world.marsh.grassy.count(patch => world.marsh.is_lawn(patch)) / world.marsh.grassy.size
}

// ## Pictures

pub const noon = Light.new(0, Date { ticks: 60 * 60 }, Vec2.zero())

// A window of an ordinary size, a large one, a very wide one and a phone.
pub const views: List<View> = [
  vec2(960, 600), vec2(2560, 1440), vec2(1200, 300), vec2(360, 740),
].map(pixels => View.of_marsh(pixels, 60))

// A point of a figure is measured forward and up from the feet, as if the goose were full-grown.
// This gives the ground that the point is over, and its altitude.
pub fn locate(goose: GooseFigure, point: Vec2) -> (Vec2, F32) {
  scaled = point * goose.size()
  (goose.at + vec2(scaled.x * goose.facing, 0), goose.altitude + scaled.y)
}

// Where a view shows that point.
pub fn place_on(goose: GooseFigure, point: Vec2, view: View) -> Vec2 {
  (ground, altitude) = locate(goose, point)
  view.project(ground, altitude: altitude)
}

// The point that's in the middle of the white face, or `aside` from there as the head is held.
pub fn face_of(goose: GooseFigure, aside: Vec2 = Vec2.zero()) -> Vec2 {
  goose.pose.head + (vec2(0.08, -0.025) + aside).rotate(direction(goose.pose.bill_angle))
}

// The geese as they graze, take off, fly, roost, grow fat, and come back with their young.
pub fn crowds_of_a_year() -> List<List<Goose>> {
  var world = World.opening(1), crowds = List<List<Goose>>()
  for tick in 0..620 * 60 {
    world.step()
    is_taking_off = world.flocks[0].geese.any(goose => goose.footing == :leaving(0))
    if tick % (35 * 60) == 0 or (is_taking_off and tick % 40 == 0) { crowds.push(world.geese()) }
  }

  crowds
}
