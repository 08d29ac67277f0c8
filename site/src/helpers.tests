import random
import shading { Vec2, vec2 }
import ./calendar { Date }
import ./goose { Goose }
import ./grazing { Grazer, Sward }
import ./picture/light { Light }
import ./picture/view { View }
import ./vigilance { Head }
import ./world { World }

// Reserves only come from grass, so this one eats until it has enough, and burns what's over.
pub fn grazer_with(reserves: Int) -> Grazer {
  var grazer = Grazer.new(Head.new(1000)), sward = Sward.new(1)
  while grazer.reserves < reserves {
    sward.grow(0, 1000)
    grazer.bite(edit sward, 0, :october)
  }

  while grazer.reserves > reserves { grazer.burn_a_blade() }
  grazer
}

pub fn goose_with(number: Int, reserves: Int) -> Goose {
  var rng = random.new(1)
  Goose { ..Goose.new(number, vec2(60, 40), edit rng), grazer: grazer_with(reserves) }
}

pub fn numbers_from(first: Int, last: Int) -> List<Int> {
  List.filled_by(last - first + 1, k => first + k)
}

pub const noon = Light.new(0, Date { ticks: 60 * 60 }, Vec2.zero())

// The ticket's window, a large one, a very wide one and a phone.
pub const views: List<View> = [
  vec2(960, 600), vec2(2560, 1440), vec2(1200, 300), vec2(360, 740),
].map(pixels => View.of_marsh(pixels, 60))

// The geese as they graze, take off, fly, roost, grow fat, and come back with their young.
pub fn crowds_of_a_year() -> List<List<Goose>> {
  var world = World.opening(1), crowds = List<List<Goose>>()
  for tick in 0..620 * 60 {
    world.step()
    is_taking_off = world.flocks[0].geese.any(goose => goose.footing == :leaving(0))
    if tick % (35 * 60) == 0 or (is_taking_off and tick % 40 == 0) { crowds.push(world.geese()) }
  }

  crowds
}
