import random
import shading { vec2 }
import ./goose { Goose }
import ./grazing { Grazer, Sward }
import ./vigilance { Head }

// Reserves only come from grass, so this one eats until it has enough, and burns what's over.
pub fn grazer_with(reserves: Int) -> Grazer {
  var grazer = Grazer.new(Head.new(1000)), sward = Sward.new(1)
  while grazer.reserves < reserves {
    sward.grow(0, 1000)
    grazer.bite(edit sward, 0, :october)
  }

  while grazer.reserves > reserves { grazer.burn_a_blade() }
  grazer
}

pub fn goose_with(number: Int, reserves: Int) -> Goose {
  var rng = random.new(1)
  Goose { ..Goose.new(number, vec2(60, 40), edit rng), grazer: grazer_with(reserves) }
}

pub fn numbers_from(first: Int, last: Int) -> List<Int> {
  List.filled_by(last - first + 1, k => first + k)
}
