import ./grazing { Grazer, Sward }
import ./vigilance { Head }

// Reserves only come from grass, so this one eats until it has enough, and burns what's over.
pub fn grazer_with(reserves: Int) -> Grazer {
  var grazer = Grazer.new(Head.new(1000)), sward = Sward.new(1)
  while grazer.reserves < reserves {
    sward.grow(0, 1000)
    grazer.bite(edit sward, 0)
  }

  while grazer.reserves > reserves { grazer.burn_a_blade() }
  grazer
}
