// A running count of how geese spend their time at the edge of a flock, and in its middle. It only
// observes them, and nothing that they do depends on it.
import ./calendar { ticks_per_second }
import ./flock { Flock }

pub const ticks_per_count = 15

// Each count weighs this much less than the next, so the figures are for the last half minute.
const fading = 0.99

pub data Tally { counted: F64 = 0, watching: F64 = 0, eaten: F64 = 0 }

pub fn Tally.percent_watching(self) -> Int { rounded(100 * @watching / max(@counted, 1)) }

pub fn Tally.eaten_per_second(self) -> Int {
  rounded(@eaten / max(@counted, 1) * ticks_per_second / ticks_per_count)
}

fn rounded(amount: F64) -> Int { amount.round().to_int_clamped() }

fn Tally.faded(self) -> Tally {
  Tally { counted: @counted * fading, watching: @watching * fading, eaten: @eaten * fading }
}

// `eaten_before` has what each goose had eaten at the last count, by its number.
pub type Census {
  pub readonly edge: Tally = Tally {},
  pub readonly middle: Tally = Tally {},
  eaten_before: Map<Int, Int> = Map(),
}

pub fn Census.new() -> Census { Census {} }

// Flocks that are flying or resting are left out.
pub fn Census.count(edit self, flocks: [Flock]) {
  if flocks.any(flock => flock.activity == :grazing) {
    (@edge, @middle) = (@edge.faded(), @middle.faded())
  }

  for flock in flocks {
    if flock.activity != :grazing { continue }
    for goose in flock.geese {
      before = @eaten_before.get(goose.number) else 0
      @eaten_before[goose.number] = goose.grazer.eaten
      edit tally = if goose.is_at_edge() { @edge } else { @middle }
      tally.counted += 1
      tally.eaten += F64(goose.grazer.eaten - before)
      if goose.is_watching() { tally.watching += 1 }
    }
  }
}
